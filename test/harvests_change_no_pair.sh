#!/bin/sh
# Changes only the harvests of a file that's read in many pieces, in ways that send it to each of
# the readers. The pairs, and the report up to its estimates, have to stay the same.
set -eu

# Reads farms.csv, or whatever is named, and saves the matching under the name $1.
save_matching() {
  "$PROGRAM" "${2:-farms.csv}" --reuse 2 --pairs "$1" > report || [ $? = 1 ]
  grep -q 'Balance after matching' report
  sed '/^Difference in/,$d' report >> "$1"
}

expect_same_matching() {
  save_matching found "${2:-farms.csv}"
  cmp expected found || { echo "the matching changed with $1"; exit 1; }
}

# Runs some awk on each farm, whose harvests are $9 and $10.
edit_harvests() {
  awk -F, -v OFS=, "NR > 1 { $1 } { print }" original.csv > farms.csv
}

# Coarse yields make many ties, which any change in the order of the farms would break differently.
awk -v farms=60000 -v pull=1.2 -f "$(dirname "$0")/make_national.awk" |
  awk -F, -v OFS=, 'NR > 1 { for (i = 4; i <= 6; i++) if ($i != "") $i -= $i % 100 } { print }' \
  > original.csv
save_matching expected original.csv

edit_harvests '$9 = $10 = ""'
expect_same_matching 'blank harvests'

edit_harvests '$9 = NR / 7; $10 = "1e100"'
expect_same_matching 'longer harvests, which move the cuts'

edit_harvests 'if (NR % 20000 == 0) $9 = "\"" $9 "\""'
expect_same_matching 'quotes in some of the pieces'

# The cell is longer than a piece, so one is sure to be cut inside it.
edit_harvests 'if (NR == 30000) {
  for (gap = "\n"; length(gap) < 300000;) gap = gap gap
  $9 = "\"" gap "\""
}'
expect_same_matching 'line breaks in a harvest'

{ head -n 1 original.csv; tail -n +2 original.csv | sort -t, -k9,9n; } > farms.csv
expect_same_matching 'rows that are sorted by harvest'
cat farms.csv | expect_same_matching 'those rows through a pipe' /dev/stdin
