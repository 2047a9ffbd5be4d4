#!/bin/sh
# Runs the built program on the national survey. A faster version has to give the same report and
# pairs, byte for byte.
set -eu

tests=$(dirname "$0")
. "$tests/helpers.sh"

awk -v farms=800000 -v pull=1.2 -f "$tests/make_national.awk" > farms.csv
expect_checksum farms.csv '912386846 42145182'
start=$(date +%s)
"$PROGRAM" farms.csv --reuse 2 --pairs pairs.csv > report
untrimmed_seconds=$(($(date +%s) - start))
expect_checksum report '14134391 326490'
expect_checksum pairs.csv '3695222113 10790783'

"$PROGRAM" farms.csv --reuse 2 --pairs pairs.csv --harvests > report
expect_checksum report '14134391 326490'
expect_checksum pairs.csv '700588557 14185797'

# This standard takes 74,238 of the 150,586 pairs, and blank harvests then leave the rest just short
# of it. Trimming adds about half a second, where going over the kept pairs for each one would take
# minutes. The time limit goes by the first run, since a development build's matching is slow.
code=0
timeout $((10 + 3 * untrimmed_seconds)) "$PROGRAM" farms.csv --reuse 2 --max-variance-ratio 1.01 \
  --trim 50 --pairs pairs.csv > report || code=$?
[ "$code" = 1 ] || { echo "expected exit code 1 from trimming, but got $code"; exit 1; }
expect_checksum report '1392288847 4208622'
expect_checksum pairs.csv '3062274521 12451677'

# With many yields, one district's pairs take many rounds. slow/one_district.sh has the full size.
awk -v farms=20000 -v pull=1.2 -v yields=12 -f "$tests/make_national.awk" |
  awk -f "$tests/merge_districts.awk" > farms.csv
"$PROGRAM" farms.csv --max-distance 4 --pairs pairs.csv > report || [ $? = 1 ]
expect_checksum report '29391345 32400'
expect_checksum pairs.csv '1623025233 188947'
