#!/bin/sh
# Runs the built program on large surveys, and counts the pairs that it saves.
set -eu

# Checks the number of rows in pairs.csv, and the most times that a comparison is used.
expect_pairs() {
  found=$(awk -F, 'NR > 1 && $3 != "" && ++uses[$3] > most { most = uses[$3] }
    END { print NR - 1, most }' pairs.csv)
  [ "$found" = "$1 $2" ] || { echo "expected rows and uses of $1 $2, but got $found"; exit 1; }
}

awk -v farms=150000 -v districts=10 -f "$(dirname "$0")/make_farms.awk" > farms.csv
"$PROGRAM" farms.csv --reuse 3 --max-distance 0.3 --pairs pairs.csv > report
expect_pairs "$(grep -c ,yes, farms.csv)" 3
awk '/Estimated difference/ { gain = $3 } END { exit !(39 < gain && gain < 41) }' report

# These pairs are looser, so the interval misses unless their remaining differences are allowed for.
"$PROGRAM" farms.csv > report
awk '/confidence interval/ { low = $4; high = $6 } END { exit !(low < 40 && 40 < high) }' report

# Identical farms all want the same comparison, which mustn't set off a search for each rival.
awk 'BEGIN {
  print "farm,district,enrolled,earlier_yield,tree_age,acreage"
  for (farm = 0; farm < 50000; farm++) print farm ",East," (farm % 5 < 4) ",300,10,2"
}' > farms.csv
"$PROGRAM" farms.csv --reuse 2 --pairs pairs.csv > report
expect_pairs 40000 2
grep -q 'Matched 20,000 of 40,000' report

# So do farms in a narrow band, though each comparison ranks them differently.
awk -v farms=90000 -v districts=1 -f "$(dirname "$0")/make_farms.awk" |
  awk -F, -v OFS=, 'NR > 1 { $3 = NR % 3 == 0 } $3 == 1 { $4 = $5 = 240; $6 = 20 } { print }' \
  > farms.csv
timeout 20 "$PROGRAM" farms.csv --pairs pairs.csv > report || [ $? = 1 ]
expect_pairs 30000 1
