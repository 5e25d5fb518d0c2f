# Reviews

## 2027-01-06, at c5adf4e
Two bugs, both in how the film looks. I saw no false card, misplaced tip, uncounted row or panic.

### What I tried
- 3,000 made-up tables, mixing `--crown` and `--decimals`, against a model of my own in exact fractions. Every
  tip and ruler mark was on one scale, and all 4,821 cards quoted the right readings, rightly rounded. One table
  was refused for its ruler's digits.
- Zero in many spellings, the largest exponents, a cell of two million digits, and the edges of each option.
- Byte order marks, odd line ends, UTF-16, Latin-1, markup, ditto marks, a repeated header, a file cut short,
  200,000 lines of stray quotes, and a film piped back in.
- `--out` as the table, by links, `..`, pipes and /dev/stdin, and as a path that can't be written.
- A million rows with `--crown auto --decimals 2` (4.7 s), and 100,000 heads (0.9 s).
- Looking at films in Chromium, of up to 90,000 hairs.

### Bugs
Each table has the header `g,v`, and is run as `tmp/main t.csv -v v -g g`. A width is the distance between the
outermost tips, in the SVG's units.

**1. A hairdo isn't always widest where its values crowd.**
- Input: 100 rows of `A,-1`, 4 of `A,1` and 20 of `A,50`.
- Right answer: above the crown, the hair is widest at 50, where 20 of that side's 24 readings are. Rule 3 in
  NOTES.md says that width is judged on each side of the crown separately.
- What it did: the four hairs at 1 are 204 wide, and the twenty at 50 only 138. Without the rows at -1, they're
  109 and 338. It's the same for 499, 501 and 550 with `--crown 500`.
- A milder case needs no droop. For `A` at 10, 10, 20, 20, 20, 20, 30, 30, 30, 30, 30, the four hairs at 20 are
  136 wide, and the five at 30 are 112.

**2. Two children's placards can read the same.**
- Input: `printf 'g,v\nA-1,1\nA\xe2\x80\x911,1\n'`. The second name has a non-breaking hyphen, U+2011, as text
  pasted from a word processor may.
- Right answer: "1 hair, from line 2" and "1 hair, from line 3". Rule 10 says that no two placards read the same,
  and excepts only letters of different alphabets. A non-breaking space is already treated that way.
- What it did: in Chromium, both placards read "A-1" and "1 hair".
- It also happens with `10 µg` (U+00B5) and `10 μg` (U+03BC), with `office` and `oﬃce` (U+FB03), and with a Hebrew
  word that has "1" before it in one name and after it in the other.

### For the owner to decide
I saw each of these, and don't count them as bugs.
- **Should `--decimals` round away a large number with an exponent?** With `--decimals 0`, `0.4321E+03`, which is
  how Fortran writes 432.1, is "about 0E+03" on the card that calls it the winner. That's what the ticket asks for.
- **Should `--out` be checked again just before it's written?** It's checked before the film is made. One second
  into a run of a million rows, I made `--out` a link to the table. The table was overwritten, with exit code 0.
- **Should sparks keep clear of the ruler?** With 200 rows of `A,294000`, one of `B,400000` and 200 of `C,-203000`,
  a spark in C's scene partly covers the last digits of "-200,000".
- **Should `--crown auto` fall back to zero where it now refuses?** A computed column of just 0.3 and
  0.30000000000000004 gets no film, and nor do the timestamps 1700000000001, 1700000000004 and 1700000000009.
- **Are these stated limits still acceptable?** Each can change the story that the film tells.
  - Decimal commas are unreadable even between semicolons. For `A;1,5`, `A;2`, `B;9,5` and `B;1`, the card is
    "And then came A!" The credits do count the two rows.
  - A damaged row's later lines become hairs. The lines `A,1,"x`, `B,99,y` and `z" `, under `g,v,n`, make a child B.
  - The ditto marks in the lines `",2` and `",3` make one child called ",2". The credits mention the joined lines.
  - With a filler of 9.97e36 among A's 1, 2, 3 and 4, B's clear lead at 50 to 54 gets no card.
