# The Data Stands on End

This command charts a CSV table as a strip of silent film, in SVG, so that you can compare the shapes of its
groups. Each group is a child who has just come off a plastic slide. Each row is one hair, and the height of
its tip is its value. A steady group wears a flat top, and a divided one gets two tiers. Each outlier is a wavy
strand with a halo, in front of all the other hair. The top of each head, its *crown*, stands for zero unless
you choose another value, and any value below it droops. Title cards gasp at the findings, and the credits
count the unreadable rows.

## Charting a table
Name the table, a column of numbers and a column to group by. From the top of this project, these commands
build the program and chart the sample table:

    stet build
    tmp/main samples/slide.csv --value kilovolts --group day --out tmp/week.svg

Open tmp/week.svg in a browser, and point at a hair to see its line and its value. The sample is made up, and
four of its rows are unreadable on purpose, so the program mentions them on standard error.

| Option | Meaning |
|-|-|
| `FILE` | The table, with a header row, in UTF-8. `-` is standard input. |
| `-v`, `--value COLUMN` | The column of numbers. |
| `-g`, `--group COLUMN` | The column to group by. |
| `-o`, `--out FILE` | Where to save the film. Without it, the film is printed. |
| `--across N` | The most frames in one length of film, 5 by default. A large N gives one long strip. |
| `--crown VALUE` | What the top of each head stands for, 0 by default. A number as a cell would write it, or `auto`. |
| `--decimals N` | Rounds the readings that the findings' cards quote to N decimals, from 0 to 9. Without it, they're quoted as written. |

| Exit code | Meaning |
|-|-|
| 0 | The film was made. |
| 1 | The table has no usable header, or lacks a column. |
| 2 | An option is wrong, the crown needs too many digits, a file can't be read, or `--out` could be the table. |
| 3 | The film couldn't be written. |

### Moving the crown
If your readings are all far from zero, move the crown. With `--crown 500`, a bottle of 506 ml stands 6
above it and one of 494 droops, while the ruler and the cards stay in your table's units. `--crown auto`
picks a round number at or just below the lowest reading, so that all the hair stands. With no two different
readings, it picks zero, so if they're all the same negative number, that hair droops.

    tmp/main samples/slide.csv -v kilovolts -g day --crown auto --out tmp/standing.svg

### Shortening the cards
If your column is computed, round the readings that the cards quote. With `--decimals 2`, a lone reading of
16.333333333333332 "soars to about 16.33". The same children get the same cards, and the hair, ruler, tooltips,
placards and crown don't change. NOTES.md has the finer points of rounding.

    tmp/main samples/slide.csv -v kilovolts -g day --decimals 0 --out tmp/rounded.svg

## Limits
- **`--out` is last checked just before the save.** A table that's moved or linked there during the save itself
  can still be overwritten. Nor does the check cover the shell's own `>` and `>>`.
- **A ruler's labels have at most twelve significant digits,** the crown's included, even if no row is
  readable. With `--crown 1e7` or `auto`, readings of 10000000.000001 and 10000000.000004 would need more, so
  nothing is written and the exit code is 2. A crown of zero is never refused.
- **Stray quotes can pair up.** A quoted cell may span lines, so two stray quotes, such as ditto marks, make
  one row of all the lines from the first to the second. The credits count the rows that run over several
  lines, and give the first one's first and last lines. Standard error mentions them too.
- **A damaged row's later lines are read as rows.** If a row of several lines has a stray quote, its first
  line is unreadable, and the others count as rows and can become hairs.
- **A film opens with up to 200,000 hairs and 2,000 heads,** which takes Chromium some 20 seconds. With more
  of either, every row is still drawn and the exit code is 0, but standard error warns that a browser may
  not open it. A million rows take about 3 seconds and 550 MB to chart, and make a file of some 140 MB.
- **A tier of only a few hairs may not bulge** beyond the longer hair that passes it. Such hair is thin enough
  to see through, so each tip's dot still shows.
- **Not all look-alike names are namesakes.** Children are namesakes if their names match under Unicode's
  compatibility equivalence, as the micro sign and Greek mu do, with U+2010 and U+2011 as plain hyphens. Each
  one's placard then adds the line of its first hair, as in "2 hairs, from line 2". Other look-alikes may read
  the same and add no line: a Latin and a Cyrillic "a", say, or right-to-left names that differ only in order.

## What's proved
The proofs begin with a row's cells, and end with the places of the tips and the choice of findings. They're
about *levels*: a reading's level is its number minus the crown, rounded to the twelfth digit of the largest
distance from the crown. So readings that differ only beyond that digit can tie.

All the rules below rely on these steps, which are only tested:
- Splitting the file into rows and cells, and handing each row on.
- Reading, comparing, subtracting and rounding the table's numbers.
- Putting each child's scene and each finding's card into the film, once and in the right place.
- Painting the hair, halos, heads, placards and ruler, and wording the cards, including which readings they quote.

The rules:
- **Rows.** A row with the right number of cells and a readable number joins its own group, and any other row
  is set aside as unreadable. Together they add up to the rows that were read. Each group becomes one child,
  with its name and exactly its rows, and each reading gets one tip.
- **Sides of the crown.** A reading's level is negative just when its number is below the crown, however
  slightly, and positive just when it's above.
- **Heights.** A tip's height above the crown is in proportion to its level, to a hundredth of a pixel,
  however it was shoved. A greater level is never lower, and a negative one is never above the crown. All
  the heads share one scale, and every tip is between the bunting, the floor and the sides of its frame.
- **Strands.** Every outlier, high or low, is picked to be drawn as a strand, and no other hair is.
- **True findings.** Each finding is true of the child that it's about.
  - A clear lead: most of the child's readings reach its median, and no other child has most of its readings
    that high.
  - A record beats every reading of every other child.
  - An outlier is beyond all the rest of its group.
  - Tiers hold just the readings that they count, which are at least 95% of the group.
  - A flat top fits in a sixteenth of the scale.
  - A droop's count of readings below the crown is exact.
- **Which findings.** A clear lead, an outlier, tiers, a flat top and a droop are each chosen once if some
  child meets their thresholds in NOTES.md, and otherwise not at all. A record is chosen if there is one
  and there's nothing else. That findings are judged against the film's own scale is only tested.
- **Who gets them.** The widest gap gets the card for an outlier, and for tiers. The smallest range gets
  it for a flat top. On a tie it's the earlier child. No child droops deeper than the one who gets the
  droop card: however far down a quarter of any child's readings go, so do a quarter of that one's. Who
  gets the droop card on a tie is only tested.
- **Quotes.** A quoted reading is marked as exact just when rounding left its value alone. If no rounding is
  asked for, it's the cell as written. That a card stays true when its quotes are rounded is only tested.
- **Your table.** No file is written unless, after the film was made, its path passed a check that it isn't the
  table. That the check recognizes the table is only tested.
- **The same film.** Making the film uses no clock, file or outside source of chance.

## What's only tested
Besides the steps named above: the bulges, the strand and its halo, the faces, the placards, the credits,
the crown that `auto` picks, the ruler's marks and its limit, that adding one amount to every value and to
the crown moves no tip, and that a film opens and no cell can run as markup.

test/read_back.py tries the whole program on some 2,000 made-up tables, about 700 of them with `--crown`.
It works out what a viewer would paint, through every reference, transform and inherited style, and refuses
any attribute that it doesn't know.
- In each scene, every row has one visible hair with its own tooltip and a dot on its tip. The tip is
  measured against that scene's ruler, whose solid line has to be the crown and the top of the head, and
  whose labels have to share one style. A model in exact fractions says which marks there should be, and
  which crowns are refused. The placard is read.
- Each outlier has a visible halo, with nothing but its own strand painted over it, even with two on one
  head. That strand stands out from longer hair without hiding a tip.
- Each sentence on the findings' cards is checked in exact fractions, as are the credits and who gets the
  droop card. On 300 of the tables, a plain model of NOTES.md says just which cards there should be.
- Another 360 are only filmed with and without `--decimals`, and compared. Just the findings' cards may differ,
  and not in their kind, child or place. Each has to quote the same readings, rightly rounded, and be true.
- On a few more, it measures the bulges, rising and drooping, and tries names that look like markup.

test/tiers.py measures the painted hair of some 130 divided groups of 60 to 5,000 readings, standing and
drooping. Each tier has to be at least one and a half times as thick as the waist between them. It also checks
that drooping hair clears the face.

test/browser.py opens four films in Chromium, reads the pixels at their tips and halos, and points at the
halos. It's skipped if there's no Chromium, and no other browser is tried. slow/opens.sh, which is run by
hand, opens the largest films that get no warning. test/large.sh checks the warning on both sides of each
limit, and that films of up to a million hairs are well-formed.

The other tests cover the hairdos' shapes, both sides of the thresholds, the lengths of film, damaged and
huge tables, and that `--out` doesn't overwrite the table, whether it's named, linked, redirected, piped,
filtered, or moved during the run. On drawn tables, the credits have to own up to every line that vanishes into
a row, a fuller pile may never be narrower, and namesakes' placards may not read the same. Overflow and indexes
are checked at run time wherever they aren't proved.

## The code
In src/, a table passes through `sheet` (rows), `cast` (levels), `scale` (heights) and `hairdo` (tips).
`crown` settles what `--crown` asks for, and `ruler` chooses the marks around it.
`shape` and `findings` decide what's remarkable, and `wording` says it. `film` puts the frames in
order, and the other modules draw them, with the fixed drawings in src/art/.
