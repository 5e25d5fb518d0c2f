#!/bin/sh
# A million rows, and then a hundred thousand groups: every hair still has to be drawn.
set -eu

expect_hairs() {
  hairs=$("$PROGRAM" - --value v --group g | grep -c '<title>line ')
  [ "$hairs" = "$1" ] || { echo "expected $1 hairs, but got $hairs"; exit 1; }
}

awk 'BEGIN { print "g,v"; for (i = 0; i < 1000000; i++) print i % 7 "," i % 1009 - 200 }' |
  expect_hairs 1000000
awk 'BEGIN { print "g,v"; for (i = 0; i < 100000; i++) print i "," i % 13 }' | expect_hairs 100000
