#!/bin/sh
# Tests the output and exit codes of the built program, $PROGRAM. It runs in an empty folder.
set -eu

# Runs a command, saves what it prints in the files out and err, and checks its exit code.
expect_exit() {
  expected_code=$1
  shift
  code=0
  "$@" > out 2> err || code=$?
  if [ "$code" != "$expected_code" ]; then
    echo "$*: expected exit code $expected_code, but got $code: $(cat err)"
    exit 1
  fi
}

expect_text() {
  grep -qF -- "$2" "$1" || { echo "expected '$2' in $1, but got: $(cat "$1")"; exit 1; }
}

# README.md's example has to end as it's shown there.
project="$(dirname "$0")/.."
cp "$project/examples/farms.csv" .
expect_exit 0 "$PROGRAM" farms.csv --trim 10 --pairs pairs.csv
expect_text out 'Trimmed 6 of 60 pairs.'
expect_text out 'Over 54 pairs'
sed -n '/^    Difference in/,/^    An estimate/p' "$project/README.md" | sed 's/^    //' > shown
sed -n '/^Difference in/,$p' out | diff shown -

# It also says that the example needs --trim, or else closer pairs.
expect_exit 1 "$PROGRAM" farms.csv
expect_text out 'No estimate: the groups remain too different.'
expect_exit 0 "$PROGRAM" farms.csv --reuse 2 --max-distance 1 --pairs pairs.csv
expect_text out 'Over 52 pairs'
expect_text pairs.csv 'F382,Juaboso,,,tree_age is blank'

ln -s farms.csv link.csv
expect_exit 2 "$PROGRAM" --pairs link.csv farms.csv
expect_text err 'would overwrite the farms'

expect_exit 2 "$PROGRAM" missing
expect_text err 'no such file or folder'

expect_exit 0 "$PROGRAM" --help
expect_text out usage

# The pairs can't be saved over the report.
expect_exit 2 "$PROGRAM" farms.csv --pairs out
expect_text err '--pairs would overwrite the report'
[ ! -s out ] || { echo "expected nothing to be written, but got: $(cat out)"; exit 1; }
