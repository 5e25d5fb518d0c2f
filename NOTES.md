# Notes

## Open questions
None.

## Rules that must always hold
1. Every row of my table is either one hair on its own group's head, or is counted in the credits. None is
   lost or counted twice, and no line vanishes into another row without the credits saying that rows ran over
   several lines.
2. Every tip is at the true height of its value, on one scale for all the heads, however far it was shoved
   sideways. That height is its value minus the crown. So a hair droops, and is counted as below the crown,
   exactly when its value is below it, however slightly, and adding one amount to every value and to the crown
   that I give moves no tip.
3. No hair leaves its frame, and the hair that I see bulges where its values crowd together. Its width is
   judged on each side of the crown separately: above it, and below it. Where one side's readings pile up at
   values a twelfth of the scale or more apart, a fuller pile is never narrower, between its outermost tips, to
   within one unit, whatever is on the other side.
4. A card never says anything that my table doesn't show. A tie is never called a win, and no child droops
   deeper than the one who gets the droop card.
5. Whatever is in my table, I get a well-formed picture, and nothing in a cell can run as markup. It opens
   if it has at most 200,000 hairs and at most 2,000 heads.
6. My table is never overwritten, unless it becomes `--out` during the save itself, or by the shell's `>` or
   `>>`. The same table always gives the same film.
7. Every outlier's tip and halo can be seen, even with two on one head. No other hair hides them, and
   pointing at them shows its own row.
8. No two children's placards read the same, unless their names are look-alikes that aren't namesakes.

## Other rules that a user would notice
- Cells are split at commas, semicolons, tabs or bars: the first that gives the header both columns.
- Spaces around names and values are ignored. A column's case is ignored unless one matches exactly.
  A group's case matters.
- A value is a plain decimal, such as `12`, `-.5` or `1.2e-7`. `1,200`, `1,5`, `$5` and `NaN` are
  unreadable, and aren't guessed at. So is an exponent of 2^56 or more.
- A row is also unreadable if it has more or fewer cells than the header, has a stray quote or a lone CR,
  or isn't UTF-8. A space outside a cell's quotes makes them stray. An unclosed quote costs only its own
  line, unless a later stray one closes it. An empty line isn't a row.
- Each row that's read as one though it takes several lines is counted, readable or not, and so is such a
  header. A line ends at an LF, so a lone CR doesn't start one.
- A row with a number but no group is readable, and is a hair on an unnamed child.
- Unreadable rows also get one line on standard error, and then rows of several lines get one. A warning
  that the film may not open comes last.
- A table with no readable row still gets its titles and credits.
- `--out` is refused if it's the table's own file, by any name, once the table is read or once the film is
  ready. Standard input and pipes don't say which file fed them, so then `--out` replaces only an empty file,
  or any file that begins as a film does. The same goes if a named table and `--out` have both changed during
  the run, since the table may have been moved there from another disk.
- The film is cut into lengths that lie one under another, and differ by one frame at most.
- Children appear in the order that their groups first do.
- A group's or a column's name of over 48 columns keeps up to its first 24 and last 23, with "…" between.
  No character is split, and a placard's tooltip has the whole name.
- Namesakes' names may match whole or as shown. A run of whitespace counts as one space, invisible characters
  are ignored, and an empty name counts as "(unnamed)". Namesakes are shown as written, and never merged.
- `--crown` ignores spaces around its number.
- `auto` takes the largest power of ten that's at most half the distance from the lowest reading to the
  highest. The crown is its greatest multiple at or below the lowest reading.
- The scale is linear and always includes the crown, but needn't include zero. If drooping hair would reach
  the floor, every child sits on the same pile of cushions.
- The ruler is in the table's units. Its step is the least 1, 2 or 5 times a power of ten that's at least a
  ninth of the range of the readings and the crown, rounded to levels. It marks the step's multiples
  in that range. The crown's solid line has its own label, and replaces any mark less than half a step away.
- A ruler's labels are all plain if none then has over nine digits, or twelve if the crown isn't zero,
  counting every zero, even the one before a point. Otherwise, all but 0 have exponents.
- The legend and the droop card write the crown as the ruler does, or as "zero". If it isn't zero, a placard
  counts any drooping hairs, as in "6 hairs, 3 below 500", before any "from line".
- Drooping hair is parted to clear the face, so its bulge shows in how thick the two bunches are. Each
  bulges at each tier, with a waist between.
- A busier head is wider, but not in proportion, so that a small group still shows its shape. The same goes
  for the two sides of one head's crown. A reading on the crown counts with those above it.
- A finding's card comes just before its child. A child's face reacts to its shape, with or without a card.
- Beside a filler such as `9.97e36`, ordinary readings on one side of the crown all share a level, so a lead
  among them gets no card.
- "And then came…" needs a median that leads all the others by over a quarter of its own group's
  interquartile range. Of two middle readings, the one that makes the lead smaller counts. If there's no
  other card, the single highest reading gets one, unless another group ties with it. A table's only group
  gets no such record card.
- An interquartile range is what's left when a quarter of the readings, rounded down, go from each end.
- An outlier is one reading, of five or more, whose gap from the rest is over twice the interquartile
  range and at least a twelfth of the scale. Each end of a head is judged by itself, so it can have two.
  The card and the face go by the one with the wider gap, or the upper on a tie.
- An outlier's strand is bold, and has a pale edge if it's the shortest hair on its head. One that ends at the
  crown, or just above it, curls in from the temple. Of two on one head, the shorter is in front.
- Tiers each have a fifth of the group or more, rounded down, and at least three readings. Their gap is
  at least a twelfth of the scale, one and a half times either tier's interquartile range, and twice any
  gap inside a tier. If no empty gap will do, one reading in twenty may stray into it, and the widest such
  gap that will do is the one that counts.
- A flat top has five or more readings, which fit in a sixteenth of the scale, and are all zero or
  differ by under a quarter of the smallest one's size. Size is measured from zero, whatever the crown.
  A flat-topped child with a reading at or above the crown looks smug, even if it droops.
- A group droops if at least a quarter of its readings are below the crown. Its depth is the lowest value
  that at least a quarter of its readings are at or below. The droop card goes to the lowest depth, compared
  exactly, then to the larger share of readings below the crown, and then to the earlier child.
- With `--decimals N`, a finding's card quotes a cell of N decimals or fewer as it's written. It rounds any
  other to the nearest, with a half going away from zero. An exponent stays as written, and only the part
  before it is counted and rounded.
- If the part before an exponent is smaller than 1 in size but isn't zero, its N decimals are counted from after
  its first nonzero digit. So with N of 0, `0.4321E+03` is "about 0.4E+03", and `0.9600E+03` is "about 1.0E+03".
- A rounded number has just the decimals that were kept, and no point if there are none. It has a digit before
  its point, and no plus sign or needless leading zero. If it's zero, it has no minus sign.
- If rounding changes a reading's value, the card says "about", and says which reading that is. Such a number
  is never called exact, and nothing is counted or compared against it, since that could break rule 4.
- The one exception to both "nearest" and "about" is a droop's lowest reading, if the nearest isn't below the
  crown. It's rounded down, and the card says that the reading is above that: "below zero, but above -0.01".
- If a card quotes two different readings, and the lower no longer looks lower, it adds "Rounding hides the
  difference."
