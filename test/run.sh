#!/bin/sh
# Tests the output and exit codes of the built program, $PROGRAM. It runs in an empty folder.
set -eu

# Runs a command, saves what it prints in the files out and err, and checks its exit code.
expect_exit() {
  expected_code=$1
  shift
  code=0
  "$@" > out 2> err || code=$?
  if [ "$code" != "$expected_code" ]; then
    echo "$*: expected exit code $expected_code, but got $code: $(cat err)"
    exit 1
  fi
}

expect_text() {
  grep -qF -- "$2" "$1" || { echo "expected '$2' in $1, but got: $(cat "$1")"; exit 1; }
}

printf 'day,volts\nMon,1\nTue,2\n' > in.csv
expect_exit 0 "$PROGRAM" in.csv --value volts --group day --out film.svg
expect_text film.svg 'line 3: 2'

expect_exit 0 "$PROGRAM" - --value volts --group day < in.csv
cmp out film.svg

ln -s in.csv link.csv
expect_exit 2 "$PROGRAM" in.csv --value volts --group day --out link.csv
expect_exit 2 "$PROGRAM" - --value volts --group day --out in.csv < in.csv
ln in.csv twin.csv
expect_exit 2 "$PROGRAM" in.csv --value volts --group day --out twin.csv

# In each of these, the program can't ask which file its input is.
cat in.csv | expect_exit 2 "$PROGRAM" - --value volts --group day --out in.csv
cat in.csv | expect_exit 2 "$PROGRAM" /dev/stdin --value volts --group day --out in.csv
expect_text err 'may be where the table came from'
expect_exit 2 "$PROGRAM" - --value volts --group day --out in.csv <> in.csv
tr , ';' < in.csv | expect_exit 2 "$PROGRAM" - --value volts --group day --out in.csv

# A shell may keep a long here-document in a file that it has removed, and that's only a copy.
cp in.csv here-document
expect_exit 2 "$PROGRAM" - --value volts --group day --out in.csv < here-document
{ rm here-document; expect_exit 2 "$PROGRAM" /dev/stdin -v volts -g day -o in.csv; } < here-document
expect_text in.csv 'Tue,2'

{ echo 'Week 1'; cat in.csv; } > titled.csv
{ read -r _; expect_exit 2 "$PROGRAM" - --value volts --group day --out titled.csv; } < titled.csv
expect_text titled.csv 'Tue,2'

# An output that's a pipe is written to, and never read. An earlier film is replaced.
cat in.csv | "$PROGRAM" - --value volts --group day --out /dev/stdout | cmp - film.svg
cat in.csv | expect_exit 0 "$PROGRAM" - --value day --group day --out film.svg
expect_text film.svg '0 hairs'

expect_exit 2 "$PROGRAM" missing --value volts --group day
expect_text err 'no such file or folder'

expect_exit 0 "$PROGRAM" --help
expect_text out usage
