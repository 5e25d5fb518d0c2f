#!/bin/sh
# At any size, every hair is drawn in a well-formed film. Just those beyond the limits get a warning.
set -eu
crown= fraction= decimals=

# Makes a film of $1 hairs on $2 heads, from a table that ends with the lines in $3. Standard error
# has to have just the lines that follow.
expect_film() {
  hairs=$1 heads=$2 ending=$3
  shift 3
  awk -v hairs="$hairs" -v heads="$heads" -v ending="$ending" -v fraction="$fraction" 'BEGIN {
    print "g,v"
    for (i = 0; i < hairs; i++) print i % heads "," (i % 1009 - 200) fraction
    print ending
  }' | "$PROGRAM" - --value v --group g ${crown:+--crown "$crown"} ${decimals:+--decimals "$decimals"} \
    > film.svg 2> err

  drawn=$(grep -c '<title>line ' film.svg)
  [ "$drawn" = "$hairs" ] || { echo "expected $hairs hairs, but got $drawn"; exit 1; }
  python3 -c 'import pyexpat, sys; pyexpat.ParserCreate().ParseFile(sys.stdin.buffer)' < film.svg
  for line in "$@"; do echo "stand-on-end: $line"; done | diff - err
}

too_large='a browser may not open a film of'
expect_film 200000 2000 ''
expect_film 200001 1 '' "$too_large 200,001 hairs on 1 head"
expect_film 2001 2001 '' "$too_large 2,001 hairs on 2,001 heads"
expect_film 1000000 7 '' "$too_large 1,000,000 hairs on 7 heads"
expect_film 100000 100000 '' "$too_large 100,000 hairs on 100,000 heads"

# An unreadable row is neither a hair nor a head, and the warning comes last.
expect_film 200000 2000 'new,' "1 of 200,001 rows couldn't be read, starting at line 200002"
expect_film 3000 2001 '"two\nlines",' \
  "1 of 3,001 rows couldn't be read, starting at line 3002" \
  '1 row runs over several lines, starting at line 3002' \
  "$too_large 3,000 hairs on 2,001 heads"

# A chosen crown is as quick, even one whose exact difference from a reading would never end.
crown=auto
expect_film 1000000 7 '' "$too_large 1,000,000 hairs on 7 heads"
crown=1e-72057594037927935
expect_film 200000 2000 ''

# So is a table of computed readings, whose cards are rounded.
crown=500 fraction=.666666666666668 decimals=2
expect_film 200000 1 ''
grep -qF 'The lowest is about -200.67.' film.svg || { echo "the droop card isn't rounded"; exit 1; }
