#!/bin/sh
# The largest films that get no warning have to open in Chromium. This takes over a minute, so run it
# by hand, as in: stet build && PROGRAM=tmp/main slow/opens.sh
set -eu

work=$(mktemp -d)
trap 'rm -rf "$work"' EXIT

# Chromium can't have a sandbox as root, and opens only these films.
sandbox=$([ "$(id -u)" != 0 ] || echo --no-sandbox)

# Opens a film of 200,000 hairs on $1 heads, with $2 frames across.
expect_to_open() {
  awk -v heads="$1" 'BEGIN { print "g,v"; for (i = 0; i < 200000; i++) print i % heads "," i % 1009 - 200 }' |
    "$PROGRAM" - --value v --group g --across "$2" --out "$work/film.svg"
  rm -f "$work/window.png"
  timeout 120 chromium --headless $sandbox --disable-background-networking --user-data-dir="$work/profile" \
    --window-size=1600,1000 --screenshot="$work/window.png" "file://$work/film.svg" > /dev/null 2>&1

  # A picture of a blank window takes a few kilobytes, and one of grainy film takes hundreds.
  [ "$(wc -c < "$work/window.png")" -gt 200000 ] || { echo "a film of $1 heads is blank"; exit 1; }
}

expect_to_open 1 5
expect_to_open 2000 5
expect_to_open 2000 9999
