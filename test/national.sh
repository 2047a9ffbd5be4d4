#!/bin/sh
# Runs the built program on the national survey. A faster version has to give the same report and
# pairs, byte for byte.
set -eu

expect_checksum() {
  found=$(cksum < "$1")
  [ "$found" = "$2" ] || { echo "expected $1 to have the checksum $2, but got $found"; exit 1; }
}

awk -v farms=800000 -v pull=1.2 -f "$(dirname "$0")/make_national.awk" > farms.csv
expect_checksum farms.csv '912386846 42145182'
"$PROGRAM" farms.csv --reuse 2 --pairs pairs.csv > report
expect_checksum report '14134391 326490'
expect_checksum pairs.csv '3695222113 10790783'
