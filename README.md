# The Data Stands on End

Charts a CSV table as an SVG strip of silent film. Each group is a child who has just come off a
plastic slide. Each row is one hair, and the height of its tip is its value. A steady group wears a
flat top, a divided one gets two tiers, an outlier is one wavy strand with a halo, in front of all the
rest, and negative values droop below the crown. Title cards gasp at the findings, and the credits count
the unreadable rows.

    stet build
    tmp/main samples/slide.csv --value kilovolts --group day --out tmp/week.svg

Open tmp/week.svg in a browser, and point at a hair to see its line and its value. The sample is made
up, and four of its rows are unreadable on purpose.

| Option | Meaning |
|-|-|
| `FILE` | The table, with a header row, in UTF-8. `-` is standard input. |
| `-v`, `--value COLUMN` | The column of numbers. |
| `-g`, `--group COLUMN` | The column to group by. |
| `-o`, `--out FILE` | Where to save the film. Without it, the film is printed. |
| `--across N` | The most frames in one length of film, 5 by default. A large N gives one long strip. |

    tmp/main - -v kilovolts -g trousers --across 99 < samples/slide.csv > tmp/trousers.svg

It exits with 0 if it made a film, 1 if the table has no usable header or lacks a column, 2 for a wrong
option or a file that can't be read, and 3 if the film couldn't be written. A million rows take about
3 seconds and 550 MB, and make a file of some 140 MB.

## What's proved
The proofs are about *levels*: the table's numbers, rounded to the twelfth digit of the largest one.

- The children's readings and the unreadable rows add up to the count of rows that were read, and each
  reading gets one tip.
- A tip's height above the crown is in proportion to its level, to a hundredth of a pixel, however it
  was shoved. A greater level is never lower, a negative one is never above the crown, and the scale
  has room for every reading of every child between the bunting and the floor.
- Whatever finding is made is true of the levels. Most of the towering child's readings reach its
  median, and that's so of no other child. A record beats every other child's readings. An outlier is
  beyond all the rest of its group. The tiers hold just the readings that they count, which are at
  least 95% of the group. A flat top fits in a sixteenth of the scale. A droop's count is exact.
- No child droops deeper than the one who gets the droop card: however far down a quarter of any
  child's readings go, so do a quarter of that one's. Who gets it when depths share a level is only
  tested.

## What's only tested
Splitting the file into rows and groups, reading numbers and rounding them to levels, which findings
are noticed and who gets the other cards, the bulges, giving every scene the same scale, and
everything that turns tips and findings into SVG and words.

test/read_back.py tries the whole program on 700 made-up tables. It parses each film, measures
every tip against the drawn ruler, checks the credits, and checks each sentence on the findings' cards
in exact fractions, as well as who gets the droop card. It checks that each outlier has its halo and
its tooltip, that nothing is painted over them, and that its strand stands out from longer hair without
hiding a tip. It also tries names that look like markup.

The other tests cover the hairdos' shapes, damaged and huge tables, and that `--out` never overwrites
the table. Overflow and indexes are checked at run time wherever they aren't proved.

## The code
In src/, a table passes through `sheet` (rows), `cast` (levels), `scale` (heights) and `hairdo` (tips).
`shape` and `findings` decide what's remarkable, and `wording` says it. `film` puts the frames in
order, and the other modules draw them, with the fixed drawings in src/art/.
