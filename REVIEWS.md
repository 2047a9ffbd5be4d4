# Reviews

## 2027-01-09, at 512842e
Two small bugs, both against NOTES.md. Neither shows a wrong figure. The first item under "For the
owner to decide" follows the written rules, but can do more harm than either.

### What was tried
- About 19,000 drawn surveys against a separate model in exact fractions: the pairs, their distances,
  the balance check, the estimate and each `--harvests` cell. They had ties, reuse, blanks, trimming,
  redundant columns, wild values and extreme units. Three showed bug 2. Ten paired differently, each
  at distances closer than README.md's precision. Which pairs are trimmed wasn't modeled again.
- About 2,500 files of 16,000 rows with odd cells, quotes and line ends, each read by name and through
  a pipe. The output was always the same. A file replaced or rewritten while it was read gave the old
  file's report or the new one's, and never a mix.
- Odd ids, column names and numbers, the edges of the options, a full or closed output, the program
  piped into itself, and `--pairs` naming the farms or the report through links.
- Simulated surveys with a known gain, some small and some with heavy reuse or unequal noise. In each
  setting, 94% or more of the intervals held the truth.
- The national survey with `--harvests` (0.3 s), and 15 variations, such as coarse units and 40,000
  districts. The slowest took 8 s, with all 800,000 farms identical.

### Bugs
**1. Some wholly blank rows refuse the whole file.**

    (cat examples/farms.csv; echo ' ') > tmp/blank.csv
    tmp/main tmp/blank.csv

It should give the example's usual report, since NOTES.md says that "a wholly blank row is skipped".
It exits with 2: "a row has a different number of cells than the header, on line 602". A line with just
a tab or `,,` is refused too. A row of `,,,,,,,` is skipped below the header, but above it gives "there
is no farm column".

**2. A variance ratio that's exactly at its limit can fail.** This was only seen where a measurement is
about a million times its spread, which few surveys will have.

    farm,district,enrolled,earlier_yield,tree_age,acreage,later_harvest
    E1,A,yes,200000.1,10,2,5
    E2,A,yes,200000.2,10,2,6
    E3,A,yes,200000.3,10,2,9
    C1,A,no,200000.0,10,2,3
    C2,A,no,200000.2,10,2,5
    C3,A,no,200000.4,10,2,4

Run it with `--max-variance-ratio 4 --max-distance 9`. The variances are 0.01 and 0.04, and NOTES.md
says that a figure "exactly at a limit passes", so it should give an estimate and exit with 0. It does
with 20000 in place of 200000. Here it prints "0.250  spreads differ", gives no estimate and exits with 1.

### For the owner to decide
1. **Should one pair of wild values be able to pass the balance check for all the rest?** If an
   enrolled and an outside farm both have a value such as 9999 for "unknown", they pair with each
   other. That swells the standard deviation, so every other gap in that measurement looks small.

       cut -d, -f1-3,5- examples/farms.csv |
         awk -F, -v OFS=, '$1 == "F048" || $1 == "F281" { $4 = 9999 } 1' > tmp/wild.csv
       tmp/main tmp/wild.csv

   It says that the pairs meet the standard, estimates +64.45 (+49.81 to +79.09) for a true gain of 40,
   and exits with 0. The other 59 pairs differ by 0.61 standard deviations in earlier yield, where the
   limit is 0.1. Without those two cells changed, it gives no estimate, or +43.95 with `--trim 20`.
   This is the standard as NOTES.md defines it, but nothing warns the officer.
2. **Should a district of `NA` count as blank?** `NA` is a blank number, so a file that uses it will
   likely have it for unknown districts too. Those farms are paired with each other in a district
   called NA, wherever they are. The only sign is its row in the report.
3. **Should a file with no last line break get a warning?** One that's cut inside its last number is
   read as whole. With the example's F281 last and its 297 cut to 29, `--trim 10` estimates +43.68 in
   place of +37.77, and `--harvests` shows F048 as 351 ahead in place of 83.
4. **Should the program say why the harvest columns are empty?** NOTES.md's first open question shows
   on the example with the default options: `--pairs FILE --harvests` leaves all 61 rows' harvest cells
   empty, just as blank harvests would. The report only says that there's no estimate.

## 2027-01-09, second review, at 638a67b
Three more bugs, each on input that few surveys will have. The code hasn't changed since the review
above, so its bugs and questions still stand.

### What was tried
- 3,000 drawn surveys against a separate model in exact fractions, for what the last review left out:
  which pairs are trimmed and why, the district table, the balance before matching, the average farms
  and `nearest_anywhere`. They had up to 13 yields, ties, zeros, columns that repeat others in other
  units or as their mean, and wild rows. All agreed, but for 137 that showed bug 1.
- Intervals in 14 more settings of 2,000 surveys each, such as fewer comparisons than measurements,
  skewed harvests, copied yields and trimming. In each, 95% or more of those given held the truth.
- 800,000 farms with up to 24 yields, in one district, and with the groups in different units.
- The national survey on one to four cores, and with its rows sorted. The output was always the same.
- Runs that were killed, cut off by a file size limit, or saving the same pairs file at once. It was
  always the old file or the whole new one. One interrupted run left a hidden `.saving~` file behind.
- Spreadsheet exports (byte-order mark, other encodings and separators, spare columns, odd headings),
  the same file twice, and `--pairs` naming standard error, another descriptor or the next option.

### Bugs
**1. One wild row can drop real measurements from the distance.** It takes a huge value, such as a
code for "unknown", in two or more measurements of one farm, which needn't be paired. On the example,
999999999 in both yields is enough to lose one of them, but 99999999 in all four loses none.

    (cat examples/farms.csv
     echo X1,Tafo,no,9999999999,9999999999,9999999999,9999999999,) > tmp/wild.csv
    tmp/main tmp/wild.csv --trim 10 --pairs tmp/pairs.csv

No measurement is constant or follows from the others, so by NOTES.md all four count, and README.md
promises six digits. In exact fractions, F396 (yields 273 and 304, trees of 11) is 4.216 from F118 (273
and 213, trees of 23), which is past the limit of 2. The program pairs them at a distance of 0.0000.
It prints "Constant or redundant: earlier_yield_2024, tree_age, acreage", and says that the pairs are
"0.000 at most" apart, when 27 of the 60 are past the limit. It gives an estimate and exits with 0.
The balance check still covers all four measurements.

**2. A heading with a no-break space loses its column,** which can turn no estimate into one.

    sed '1s/earlier_yield_2024/Earlier\xc2\xa0yield 2024/' examples/farms.csv > tmp/heading.csv
    tmp/main tmp/heading.csv

NOTES.md says that in a column's name "a space counts as `_`", and cells are trimmed of "any kind of
space". So it should give no estimate and exit with 1, as it does with an ordinary space, which looks
the same. It neither matches on that yield nor checks its balance, estimates +42.58 and exits with 0.
The only sign is "Ignored columns: earlier yield_2024". A heading that's wrapped onto two lines in its
cell is lost too.

**3. One large district with many yields takes minutes.**

    sed -e 's/year < 3/year < 12/' \
      -e 's/printf "farm,.*/printf "farm,district,enrolled,"; for (y = 0; y < 12; y++) printf "earlier_yield_%d,", y/' \
      test/make_national.awk > tmp/wide.awk
    awk -v farms=800000 -v pull=1.2 -f tmp/wide.awk > tmp/wide.csv
    awk -F, -v OFS=, 'NR > 1 { $2 = "A" } 1' tmp/wide.csv > tmp/one.csv
    tmp/main tmp/one.csv --max-distance 4

It took 210 s, mostly on one of four cores. Seconds should do: tmp/wide.csv has the same farms and
the same all-against-all search, and takes 16 s. README.md gives 0.43 s for a million farms in one
district, and "a few times as long" if they crowd together. Even the usual national survey takes 5 s
with its districts made one. Merging them is the only way to pair across districts.

### For the owner to decide
1. **Should README.md say that its times only hold for a few yields?** With 800,000 farms in 60
   districts, 6 yields took 1.2 s, 12 took 9 s and 24 took 60 s, on all four cores.
2. **Should the report say when the distance limit is too tight for so many measurements?** The default
   of 2 matched 88% of those enrolled farms with 6 yields, 29% with 12, and 0.1% with 24. When the
   groups are too different, its advice for the limit is only to make it smaller.
3. **Should a rounded copy of a column count as redundant?** Add the example's 2024 yield again in whole
   pounds, and its rounding error counts as much as a real measurement. The pairs go from 0.737 apart
   to 1.005, and `--trim 10` estimates +41.38 in place of +37.77. That's Mahalanobis distance as it's
   defined, but nothing warns the officer.
