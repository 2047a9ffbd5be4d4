# farm-match

Did the pruning lessons help? Cocoa farms that enrolled were different to begin with, so comparing
them with all the rest would mislead. `farm-match` pairs each enrolled farm with a similar farm
outside the program, in the same district. It reports how alike the two groups are and who went
unmatched, and it estimates the difference in harvest only if the groups are alike enough.

## Running it
Build it, and try it on the example. Those farms are made up, and their lessons add 40 kg an acre.

    stet build -o tmp/farm-match
    tmp/farm-match examples/farms.csv --trim 10 --pairs tmp/pairs.csv

The report ends with the estimate:

    Difference in later_harvest_2026
      Over 54 pairs, enrolled farms averaged 324.44 and their comparisons 283.74.
      The pairs' remaining differences explain +2.94 of that gap.
      Estimated difference: +37.77 (standard error 4.75)
      95% confidence interval: +28.24 to +47.29

    An estimate is for the kept farms, and allows only for what was measured.

Without `--trim 10`, this survey gets no estimate, because its pairs are too different. That option
lets up to a tenth of the pairs go, and here six do. A larger `--reuse` or a smaller
`--max-distance` can help too. The file tmp/pairs.csv lists each enrolled farm's comparison, or why
it has none.

### Your survey
Save it as a UTF-8 CSV file with a row for each farm. Use any units, and leave an unknown number or
district blank, or write `NA`.

| Column | What it holds |
|-|-|
| `farm` | An id that no other farm has |
| `district` | The district's name |
| `enrolled` | `yes` or `no` |
| `earlier_yield…` | A yield from before the lessons, in one column or more, such as `earlier_yield_2024` |
| `tree_age`, `acreage` | The trees' age and the farm's size before the lessons |
| `later_harvest…` | A harvest from after them. Each such column gets its own estimate |

Other columns are ignored. Without a `later_harvest` column, the report stops before the estimate,
so you can settle on the options before anyone has seen a result.

The earlier yields, tree age and acreage are a farm's *measurements*. Each has a *ceiling* of ten
times its median, to catch a code for "unknown" such as 9999. A farm is *set aside* if its district
or a measurement is blank, or if a measurement is over its ceiling. The other farms are *usable*.

### Options
The *standard* says how alike the two groups have to be, in every measurement. The pairs that aren't
trimmed are the *kept* pairs.

| Option | Default | What it sets |
|-|-|-|
| `--reuse N` | 1 | The most pairs that one outside farm may be in |
| `--max-distance N` | 2 | The greatest distance between a pair's measurements |
| `--max-difference N` | 0.1 | The standard for means: the greatest gap, in standard deviations |
| `--max-variance-ratio N` | 2 | The standard for variances: the greatest ratio, either way |
| `--trim N` | 0 | The greatest percentage of the pairs that may be trimmed to meet the standard, up to 50 |
| `--pairs FILE` | | Where to save the pairs, as CSV. With `/dev/stdout`, they're printed before the report |
| `--harvests` | | Adds each pair's later harvests and their difference to that file. It needs `--pairs` |

The harvest columns are empty for a trimmed pair or one with a blank harvest, and for every pair if
the groups are too different.

The program exits with 0 if all went well, 1 if the kept pairs fail the standard or an estimate is
withheld, 2 for bad input or options, and 3 if its output couldn't be written.

## How it works
1. It measures every usable enrolled farm against every usable outside farm, with SIMD on all cores.
   It uses Mahalanobis distance, so two yields that mostly agree don't count twice.
2. It makes each district's pairs, closest first. Ties go by a draw on the ids that anyone can
   repeat.
3. If the pairs fail the standard and `--trim` allows, it trims those that are most to blame. If the
   allowance isn't enough, it trims none.
4. It takes the mean difference in harvest within the kept pairs, less what a regression puts down
   to their remaining differences.

[NOTES.md](NOTES.md) has the exact rules.

## Limits
**The estimate**
- It speaks only for the kept farms, and there may be fewer of those than the most possible.
- It can't allow for what wasn't measured, such as a farmer's keenness, or a farm's being better
  than a few years' yields show. For that last reason, the made-up survey from
  test/make_national.awk gets an interval of about 49.7 to 51.1 for a true gain of 40.
- Its interval errs on the wide side if two or three comparisons are in most of the pairs.

**The survey**
- A ceiling misses a smaller code, such as a yield of 999, and one that makes up half of its
  column's values above 0. A real farm that's over a ceiling is set aside too. Later harvests have
  no ceiling.
- A file that's cut inside its last number is read as whole.
- A rounded copy of a column, such as a yield in other units, counts as another measurement.
- With many yields, the default `--max-distance` matches few farms.

**Precision**
- Distances are good to six significant digits, or nine decimal places if that's coarser. Two that
  differ by less may tie, and a pair that's over `--max-distance` by less may count as within it.
- For distances, a measurement is rounded at the fifteenth digit of the largest in its column.
  Trimming and ceilings are exact for any number of up to 15 digits.
- Equal or opposite gaps are sure to tie for up to a million farms and six measurements, if each
  standard deviation is under 50,000 of its column's last decimal place. Past that, a few in a
  million miss their tie at a tenth of a standard deviation, and more at smaller gaps.
- Other distances that are equal on paper miss their tie a few times in a million if measurements
  have three or four digits, and ten times as often for each further digit.
- A variance ratio that's exactly at its limit can fail, where values are about a million times
  their spread.

**Speed.** These times are for 800,000 farms, on four 2.6 GHz cores with AVX-512.

| Survey | Time | Memory |
|-|-|-|
| 3 yields in 60 districts | 0.3 s | 113 MB |
| 12 yields in 60 districts, with `--max-distance 4` | 4.5 s | 240 MB |
| The same in one district | 10.5 s | 355 MB |
| 24 yields in 60 districts | 23 s | 386 MB |

- A run takes a few times as long if half the pairs are trimmed, if a district's farms are nearly
  identical, or if the file comes through a pipe, or has a line break inside a cell or a blank row
  above its header. With only AVX2, it takes about two thirds longer.
- Merging districts can take over five times as long when most farms are enrolled or many tie.

## What's proved, and what's only tested
The proofs run from the rows that were read to the answers that are to be printed. They cover every
run that finishes, and don't rule out a crash.

**These rules are proved.**
- Later harvests don't change who is set aside, paired or trimmed.
- A farm is set aside exactly when it has a blank district or measurement, or is over a ceiling.
  It's then in neither group, and is listed with a true reason if it's enrolled. Every other farm
  keeps its own id, district and measurements.
- Every enrolled farm is accounted for once, with its comparison or its reason. Each gets a line of
  the pairs file, and each unmatched or trimmed one gets a row of the report.
- A harvest is estimated exactly when the kept pairs meet the standard, those that have the harvest
  do too, and they have at least two different outside farms. The estimate uses just those pairs,
  and counts the ones that share an outside farm as one group.
- The balance figures follow from the groups' means and variances by the textbook's formulas, to
  nine places, for means up to 1e12 and variances from 1e-18 to 1e18.
- `--harvests` looks up a pair's own two harvests exactly when the pair is kept and has both, and the
  kept pairs and those with that harvest meet the standard. It changes no other cell of the line.
- Every `--trim` gives the same estimate or none, and trims no more than it allows. Nothing is
  trimmed from pairs that already meet the standard.
- A run can't succeed unless its write to standard output did, and the pairs are only saved after a
  check that they won't overwrite the report.

**These are proved if the program's checks of its working data pass.** It stops if one fails. They
hold for distances as the program measures them.
- The quick search finds the same nearest farm as measuring every pair in full would.
- A farm gets the nearest outside farm in its district that's within the distance limit, unless
  farms that are at least as near have used it up. Ties there go by the draw.
- Each reason for going unmatched is true.

**These are checked on every run,** by checks that are proved never to be skipped.
- No outside farm exceeds the reuse limit, and each pair is in one district and within the distance
  limit.
- Each reason for trimming belongs to one pair, and a farm that's called higher or lower than its
  comparison is so. Nothing is trimmed unless the rest then meet the standard.

**Everything else is only tested,** mostly against slow models, exact fractions and simulated
surveys.
- That covers reading the file and the options, including which columns are earlier and which are
  later.
- It covers the arithmetic: the ceilings, the distances and their precision, the means and
  variances, the estimate, whether its interval allows enough for reuse, and the subtraction for
  `--harvests`.
- It covers when trimming is done and which pairs go, that no outside farm is entered twice, and the
  counts of outside farms that are set aside.
- It covers all that's printed, the exit code, whether the check on overwriting is right, that the
  program's own checks pass, and that a run finishes soon.

## Working on it
`stet prove --thorough` proves the claims, and `stet test --thorough --scripts` runs the tests.

- To see what's claimed, start with `run` in src/study.stet, and then read src/faults.stet,
  src/filing.stet, src/fairness.stet, src/draw.stet, src/trimming.stet and src/roll_call.stet. The
  files in src/proofs/ and proofs/ only guide the prover.
- The tests in src/main.tests and src/end_to_end/ run the whole command, and the scripts in test/
  run the built program.
- The scripts in slow/ time merged districts. Run each by its whole path from an empty folder, on an
  idle machine, with the built program's path in `PROGRAM`.
