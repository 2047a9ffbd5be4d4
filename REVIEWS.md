# Reviews

## 2027-01-09, at 512842e
Two small bugs, both against NOTES.md. Neither shows a wrong figure. The first item under "For the
owner to decide" follows the written rules, but can do more harm than either.

### What was tried
- About 19,000 drawn surveys against a separate model in exact fractions: the pairs, their distances,
  the balance check, the estimate and each `--harvests` cell. They had ties, reuse, blanks, trimming,
  redundant columns, wild values and extreme units. Three showed bug 2. Ten paired differently, each
  at distances closer than README.md's precision. Which pairs are trimmed wasn't modeled again.
- About 2,500 files of 16,000 rows with odd cells, quotes and line ends, each read by name and through
  a pipe. The output was always the same. A file replaced or rewritten while it was read gave the old
  file's report or the new one's, and never a mix.
- Odd ids, column names and numbers, the edges of the options, a full or closed output, the program
  piped into itself, and `--pairs` naming the farms or the report through links.
- Simulated surveys with a known gain, some small and some with heavy reuse or unequal noise. In each
  setting, 94% or more of the intervals held the truth.
- The national survey with `--harvests` (0.3 s), and 15 variations, such as coarse units and 40,000
  districts. The slowest took 8 s, with all 800,000 farms identical.

### Bugs
**1. Some wholly blank rows refuse the whole file.**

    (cat examples/farms.csv; echo ' ') > tmp/blank.csv
    tmp/main tmp/blank.csv

It should give the example's usual report, since NOTES.md says that "a wholly blank row is skipped".
It exits with 2: "a row has a different number of cells than the header, on line 602". A line with just
a tab or `,,` is refused too. A row of `,,,,,,,` is skipped below the header, but above it gives "there
is no farm column".

**2. A variance ratio that's exactly at its limit can fail.** This was only seen where a measurement is
about a million times its spread, which few surveys will have.

    farm,district,enrolled,earlier_yield,tree_age,acreage,later_harvest
    E1,A,yes,200000.1,10,2,5
    E2,A,yes,200000.2,10,2,6
    E3,A,yes,200000.3,10,2,9
    C1,A,no,200000.0,10,2,3
    C2,A,no,200000.2,10,2,5
    C3,A,no,200000.4,10,2,4

Run it with `--max-variance-ratio 4 --max-distance 9`. The variances are 0.01 and 0.04, and NOTES.md
says that a figure "exactly at a limit passes", so it should give an estimate and exit with 0. It does
with 20000 in place of 200000. Here it prints "0.250  spreads differ", gives no estimate and exits with 1.

### For the owner to decide
1. **Should one pair of wild values be able to pass the balance check for all the rest?** If an
   enrolled and an outside farm both have a value such as 9999 for "unknown", they pair with each
   other. That swells the standard deviation, so every other gap in that measurement looks small.

       cut -d, -f1-3,5- examples/farms.csv |
         awk -F, -v OFS=, '$1 == "F048" || $1 == "F281" { $4 = 9999 } 1' > tmp/wild.csv
       tmp/main tmp/wild.csv

   It says that the pairs meet the standard, estimates +64.45 (+49.81 to +79.09) for a true gain of 40,
   and exits with 0. The other 59 pairs differ by 0.61 standard deviations in earlier yield, where the
   limit is 0.1. Without those two cells changed, it gives no estimate, or +43.95 with `--trim 20`.
   This is the standard as NOTES.md defines it, but nothing warns the officer.
2. **Should a district of `NA` count as blank?** `NA` is a blank number, so a file that uses it will
   likely have it for unknown districts too. Those farms are paired with each other in a district
   called NA, wherever they are. The only sign is its row in the report.
3. **Should a file with no last line break get a warning?** One that's cut inside its last number is
   read as whole. With the example's F281 last and its 297 cut to 29, `--trim 10` estimates +43.68 in
   place of +37.77, and `--harvests` shows F048 as 351 ahead in place of 83.
4. **Should the program say why the harvest columns are empty?** NOTES.md's first open question shows
   on the example with the default options: `--pairs FILE --harvests` leaves all 61 rows' harvest cells
   empty, just as blank harvests would. The report only says that there's no estimate.
