# The Data Stands on End

This command charts a CSV table as a strip of silent film, in SVG, so that you can compare the shapes of its
groups. Each group is a child who has just come off a plastic slide. Each row is one hair, and the height of
its tip is its value. A steady group wears a flat top, and a divided one gets two tiers. Each outlier is a wavy
strand with a halo, in front of all the other hair. The top of each head, its *crown*, stands for zero unless
you choose another value, and any value below it droops. Title cards gasp at the findings, and the credits
count the unreadable rows.

## Charting a table
Name the table, a column of numbers and a column to group by. From the top of this project, these commands
build the program and chart the sample table:

    stet build
    tmp/main samples/slide.csv --value kilovolts --group day --out tmp/week.svg

Open tmp/week.svg in a browser, and point at a hair to see its line and its value. The sample is made up, and
four of its rows are unreadable on purpose, so the program mentions them on standard error.

| Option | Meaning |
|-|-|
| `FILE` | The table, with a header row, in UTF-8. `-` is standard input. |
| `-v`, `--value COLUMN` | The column of numbers. |
| `-g`, `--group COLUMN` | The column to group by. |
| `-o`, `--out FILE` | Where to save the film. Without it, the film is printed. |
| `--across N` | The most frames in one length of film, 5 by default. A large N gives one long strip. |
| `--crown VALUE` | What the top of each head stands for, 0 by default. A number as a cell would write it, or `auto`. |
| `--decimals N` | Rounds the readings that the findings' cards quote to N decimals, from 0 to 9. Without it, they're quoted as written. |

The exit code says whether it worked:

| Exit code | Meaning |
|-|-|
| 0 | The film was made. |
| 1 | The table has no usable header, or lacks a column. |
| 2 | An option is wrong, the crown needs too many digits, a file can't be read, or `--out` could be the table. |
| 3 | The film couldn't be written. |

### Moving the crown
If your readings are all far from zero, move the crown. With `--crown 500`, a bottle of 506 ml stands 6
above it and one of 494 droops, while the ruler and the cards stay in your table's units. `--crown auto`
picks a round number at or just below the lowest reading, so that all the hair stands. With no two different
readings, it picks zero, so if they're all the same negative number, that hair droops.

    tmp/main samples/slide.csv -v kilovolts -g day --crown auto --out tmp/standing.svg

### Shortening the cards
If your column is computed, round the readings that the cards quote. With `--decimals 2`, a lone reading of
16.333333333333332 "soars to about 16.33". The same children get the same cards, and the hair, ruler, tooltips,
placards and crown don't change. NOTES.md has the finer points of rounding.

    tmp/main samples/slide.csv -v kilovolts -g day --decimals 0 --out tmp/rounded.svg

## Limits
- **`--out` is last checked just before the save.** A table that's moved or linked there during the save itself
  can still be overwritten. Nor does the check cover the shell's own `>` and `>>`.
- **A ruler's labels have at most twelve significant digits,** the crown's included, even if no row is
  readable. With `--crown 1e7` or `auto`, readings of 10000000.000001 and 10000000.000004 would need more, so
  nothing is written and the exit code is 2. A crown of zero is never refused.
- **Stray quotes can pair up.** A quoted cell may span lines, so two stray quotes, such as ditto marks, make
  one row of all the lines from the first to the second. The credits count the rows that run over several
  lines, and give the first one's first and last lines. Standard error mentions them too.
- **A damaged row's later lines are read as rows.** If a row of several lines has a stray quote, its first
  line is unreadable, and the others count as rows and can become hairs.
- **A film opens with up to 200,000 hairs and 2,000 heads,** which takes Chromium some 20 seconds. With more
  of either, every row is still drawn and the exit code is 0, but standard error warns that a browser may
  not open it. A million rows take about 3 seconds and 550 MB to chart, and make a file of some 140 MB.
- **A tier of only a few hairs may not bulge** beyond the longer hair that passes it. Such hair is thin enough
  to see through, so each tip's dot still shows.
- **Not all look-alike names are namesakes.** Children are namesakes if their names match under Unicode's
  compatibility equivalence, as the micro sign and Greek mu do, with U+2010 and U+2011 as plain hyphens. Each
  one's placard then adds the line of its first hair, as in "2 hairs, from line 2". Other look-alikes may read
  the same and add no line: a Latin and a Cyrillic "a", say, or right-to-left names that differ only in order.

## What's proved
The proofs begin with a row's cells, and end with the places of the tips and the choice of findings. They're
about *levels*: a reading's level is its number minus the crown, rounded to the twelfth digit of the largest
distance from the crown. So readings that differ only beyond that digit can tie. Every rule here also
relies on the steps before and after the proofs, which are only tested and are listed in the next section.

- **Rows.** A row with the right number of cells and a readable number joins its own group, and any other row
  is set aside as unreadable. Together they add up to the rows that were read. Each group becomes one child,
  with its name and exactly its rows, and each reading gets one tip.
- **Sides of the crown.** A reading's level is negative just when its number is below the crown, however
  slightly, and positive just when it's above.
- **Heights.** A tip's height above the crown is in proportion to its level, to a hundredth of a pixel,
  however it was shoved. A greater level is never lower, and a negative one is never above the crown. All
  the heads share one scale, and every tip is between the bunting, the floor and the sides of its frame.
- **Strands.** Every outlier, high or low, is picked to be drawn as a strand, and no other hair is.
- **True findings.** Each finding is true of the child that it's about.
  - A clear lead: most of the child's readings reach its median, and no other child has most of its readings
    that high.
  - A record beats every reading of every other child.
  - An outlier is above all the rest of its group, or below them all, as the finding says.
  - Tiers hold just the readings that they count, which are at least 95% of the group.
  - A flat top fits in a sixteenth of the scale.
  - A droop's count of readings below the crown is exact.
- **Which findings.** A clear lead, an outlier, tiers, a flat top and a droop are each chosen once if some
  child meets their thresholds in NOTES.md, and otherwise not at all. A record is chosen if there is one
  and there's nothing else. That findings are judged against the film's own scale is only tested.
- **Who gets them.** The widest gap gets the card for an outlier, and for tiers. The smallest range gets
  it for a flat top. On a tie it's the earlier child. No child droops deeper than the one who gets the
  droop card: however far down a quarter of any child's readings go, so do a quarter of that one's. Who
  gets the droop card on a tie is only tested.
- **Quotes.** A quoted reading is marked as exact just when rounding left its value alone. If no rounding is
  asked for, it's the cell as written. That a card stays true when its quotes are rounded is only tested.
- **Your table.** No file is written unless, after the film was made, its path passed a check that it isn't the
  table. That the check recognizes the table is only tested.
- **The same film.** Making the film uses no clock, file or outside source of chance.

## What's only tested
The steps on either side of the proofs are only tested. Before them, the program splits the file into rows and
cells, hands each row on, and reads, compares, subtracts and rounds the table's numbers. After them, it paints
the hair, halos, heads, placards and ruler, and words the cards, including which readings they quote. It then
puts each scene and card into the film, once and in the right place.

These rules are only tested too:
- **The hairdos.** Hair bulges where values crowd, a fuller pile is never narrower, and drooping hair clears the
  face. In the divided groups that are tried, of 60 to 5,000 readings, each tier is at least one and a half times
  as thick as the waist between them.
- **The scenes.** Every hair can be seen and pointed at, and nothing hides an outlier's halo. Each face suits its
  hairdo, and namesakes' placards don't read the same.
- **The crown and the ruler.** `auto` picks the right crown, and the ruler has the right marks and keeps to its
  limit on digits. Adding one amount to every value and to the crown moves no tip, and a crown of zero gives
  the same film as no `--crown`.
- **The cards.** Each sentence is true of the table, with or without `--decimals`, and that option changes
  nothing else. The credits count the unreadable rows, and own up to every line that vanishes into a row.
- **The file.** The film is well-formed, and no cell can run as markup. It opens in Chromium, and no other browser
  is tried.
- **Your table.** The check on `--out` recognizes the table whether it's named, linked, redirected, piped,
  filtered, or moved during the run.

Most of this is tested by charting made-up tables, working out what a viewer would paint, and comparing that
with a separate model in exact fractions. Overflow and indexes are checked at run time wherever they aren't
proved.

## Working on the code
A change has to pass `stet prove --thorough` and `stet test --thorough --scripts`. The test in a browser is
skipped if there's no Chromium. slow/opens.sh opens the largest films that get no warning, and is run by hand.

In src/, a table passes through `sheet` (rows), `cast` (children), `scale` (heights) and `hairdo` (tips).
`shape` and `findings` decide what's remarkable, and `wording` says it. `crown` settles what `--crown` asks for,
`ruler` chooses the marks around it, and `notation` writes their labels. `film` puts the frames in order, and
`guard` keeps the film from being saved over the table. `number` does exact arithmetic, `levels` turns
numbers into levels, and `cell` and `quote` round readings for the cards. The other modules draw, with the fixed
drawings in src/art/.

A few words have one meaning throughout. An *outlier* is a reading, and a *strand* is the hair that's drawn for
it. Hair either *stands* or *droops*. `crown` is the value that the top of a head stands for, and `crown_y` is
where that's drawn.

Each module's tests are beside it, and share the helpers in helpers.tests, scrape.tests and command.tests. The
scripts in test/ try the built program, and share those in test/support/.
