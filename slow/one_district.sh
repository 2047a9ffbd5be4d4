#!/bin/sh
# 800,000 farms with 12 yields may take five times as long in one district as in 60, and have to get
# the answers that they always did. It needs the machine to itself, and an empty folder to run in.
set -eu

tests="$(dirname "$0")/../test"
. "$tests/helpers.sh"

awk -v farms=800000 -v pull=1.2 -v yields=12 -f "$tests/make_national.awk" > sixty.csv
expect_checksum sixty.csv '3475363128 70881299'
awk -f "$tests/merge_districts.awk" sixty.csv > one.csv

start=$(date +%s)
"$PROGRAM" sixty.csv --max-distance 4 --pairs pairs.csv > report || [ $? = 1 ]
allowed=$((5 * ($(date +%s) - start)))

code=0
timeout "$allowed" "$PROGRAM" one.csv --max-distance 4 --pairs pairs.csv > report || code=$?
[ "$code" = 1 ] || { echo "expected exit code 1 within $allowed s, but got $code"; exit 1; }
expect_checksum report '1030820190 620637'
expect_checksum pairs.csv '999860248 7231647'
