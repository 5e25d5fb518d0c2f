# Reviews

## 2027-01-06, at c5adf4e
Two bugs, both in how the film looks. I saw no false card, misplaced tip, uncounted row or panic.

### What I tried
- 3,000 made-up tables, mixing `--crown` and `--decimals`, against a model of my own in exact fractions. Every
  tip and ruler mark was on one scale, and all 4,821 cards quoted the right readings, rightly rounded. One table
  was refused for its ruler's digits.
- Zero in many spellings, the largest exponents, a cell of two million digits, and the edges of each option.
- Byte order marks, odd line ends, UTF-16, Latin-1, markup, ditto marks, a repeated header, a file cut short,
  200,000 lines of stray quotes, and a film piped back in.
- `--out` as the table, by links, `..`, pipes and /dev/stdin, and as a path that can't be written.
- A million rows with `--crown auto --decimals 2` (4.7 s), and 100,000 heads (0.9 s).
- Looking at films in Chromium, of up to 90,000 hairs.

### Bugs
Each table has the header `g,v`, and is run as `tmp/main t.csv -v v -g g`. A width is the distance between the
outermost tips, in the SVG's units.

**1. A hairdo isn't always widest where its values crowd.**
- Input: 100 rows of `A,-1`, 4 of `A,1` and 20 of `A,50`.
- Right answer: above the crown, the hair is widest at 50, where 20 of that side's 24 readings are. Rule 3 in
  NOTES.md says that width is judged on each side of the crown separately.
- What it did: the four hairs at 1 are 204 wide, and the twenty at 50 only 138. Without the rows at -1, they're
  109 and 338. It's the same for 499, 501 and 550 with `--crown 500`.
- A milder case needs no droop. For `A` at 10, 10, 20, 20, 20, 20, 30, 30, 30, 30, 30, the four hairs at 20 are
  136 wide, and the five at 30 are 112.

**2. Two children's placards can read the same.**
- Input: `printf 'g,v\nA-1,1\nA\xe2\x80\x911,1\n'`. The second name has a non-breaking hyphen, U+2011, as text
  pasted from a word processor may.
- Right answer: "1 hair, from line 2" and "1 hair, from line 3". Rule 10 says that no two placards read the same,
  and excepts only letters of different alphabets. A non-breaking space is already treated that way.
- What it did: in Chromium, both placards read "A-1" and "1 hair".
- It also happens with `10 µg` (U+00B5) and `10 μg` (U+03BC), with `office` and `oﬃce` (U+FB03), and with a Hebrew
  word that has "1" before it in one name and after it in the other.

### For the owner to decide
I saw each of these, and don't count them as bugs.
- **Should `--decimals` round away a large number with an exponent?** With `--decimals 0`, `0.4321E+03`, which is
  how Fortran writes 432.1, is "about 0E+03" on the card that calls it the winner. That's what the ticket asks for.
- **Should `--out` be checked again just before it's written?** It's checked before the film is made. One second
  into a run of a million rows, I made `--out` a link to the table. The table was overwritten, with exit code 0.
- **Should sparks keep clear of the ruler?** With 200 rows of `A,294000`, one of `B,400000` and 200 of `C,-203000`,
  a spark in C's scene partly covers the last digits of "-200,000".
- **Should `--crown auto` fall back to zero where it now refuses?** A computed column of just 0.3 and
  0.30000000000000004 gets no film, and nor do the timestamps 1700000000001, 1700000000004 and 1700000000009.
- **Are these stated limits still acceptable?** Each can change the story that the film tells.
  - Decimal commas are unreadable even between semicolons. For `A;1,5`, `A;2`, `B;9,5` and `B;1`, the card is
    "And then came A!" The credits do count the two rows.
  - A damaged row's later lines become hairs. The lines `A,1,"x`, `B,99,y` and `z" `, under `g,v,n`, make a child B.
  - The ditto marks in the lines `",2` and `",3` make one child called ",2". The credits mention the joined lines.
  - With a filler of 9.97e36 among A's 1, 2, 3 and 4, B's clear lead at 50 to 54 gets no card.

## 2027-01-07, at 5dd6349
One new bug, again in how the film looks. The code hasn't changed since the review above, so its two bugs stand.

### What I tried
- 20,000 scrambled tables, with all four separators, against a CSV reader of my own. The two differed only where
  there was a lone CR. Also 3,905 kinds of damaged line, each repeated 30,000 times, and none was slow.
- 3,000 tables, each shifted along with its crown, scaled by a power of ten, and reordered. No tip moved, though six
  shifted ones were refused for their rulers' digits. All 3,000 gave the same bytes as e37d24f, before `--decimals`.
- Every Unicode character in a name, 300,000 columns, a name of 20 MB, 200,000 accents on one letter, three million
  unreadable rows, and a million readings that are sorted, tied or in tiers. None took over 4 seconds.
- A full disk, a write cut short, closed streams, eight runs saving to one file, a repeated `--out`, and file names
  that aren't UTF-8. A failed save left the earlier film whole.
- Whether a busier head is wider, from 2 to 50,000 hairs. In Chromium, large heads with ties and tiers, rising and
  drooping, and the widths of Cyrillic, Greek and Georgian names.

### Bugs
**1. A large divided group that droops doesn't show its two tiers.**
- Input: 1,000 readings from -25 to -35 and 4,000 from -60 to -70.

      awk 'BEGIN { print "g,v"; for (i = 0; i < 5000; i++) print "A," (i < 1000 ? -25 : -60) - i % 101 / 10 }' > t.csv
      tmp/main t.csv -v v -g g -o t.svg

- Right answer: two tiers, as the card "In two minds, are we, A?" announces. SPEC.md says that a divided group gets
  two tiers, and that the hairdo bulges wherever values crowd. NOTES.md says that a droop's bulge shows in how thick
  its bunches are. Without the minus signs, the same readings make two plain tiers.
- What it did: in Chromium, the hair is one smooth black curtain on each side, which hides the upper tier's 1,000 tips.
  Only a few sparks mark the place. A bunch is 76 units thick at -30, in the middle of that tier, and 88 at -50, where
  there's no reading. Both are the same when all 5,000 readings are from -60 to -70, and so is the look of the hair.
- It's the same with tiers of 1,500 and 3,500, or 4,000 and 16,000. With 200 and 800, the upper tips are faintly
  visible, but there's no bulge. Tiers of 2,500 each do show.

### For the owner to decide
I saw each of these, and don't count them as bugs.
- **Should a piped table's film replace an SVG that isn't a film?** NOTES.md says that only an earlier film or an empty
  file is replaced. But `cat t.csv | tmp/main - -v v -g g -o logo.svg` replaced a drawing that began with
  `<svg xmlns="http://www.w3.org/2000/svg">`. With a named table, `--out` would replace it anyway.
- **Should bad bytes in a column that isn't charted cost the row?** Under `g,v,n`, take `A,90,café` and `A,95,café` in
  Latin-1, and then `A,1,x` and `B,5,x`. The card is "And then came B!" The credits do count the two rows.
- **Should a repeated extreme still be a strand?** With 10 to 19 and one 100, there's a strand and a card. With the row
  of 100 entered twice, there's neither.
- **Should a table's only group get a record card?** NOTES.md gives the single highest reading one "unless another group
  ties with it". A lone group of 1, 2 and 9 gets none.
- **Should wide capitals be set smaller?** "ШИШКИНО!" is 414 units wide on its card, whose dotted borders are 400 apart.
  "ЮЖНО-САХАЛИНСКИЙ МЯСОКОМБИНАТ №1" runs into both ends of its placard.
- **Should printing onto the table be refused?** `tmp/main t.csv -v v -g g >> t.csv` appends the film to the table, with
  exit code 0. README.md names this gap.
