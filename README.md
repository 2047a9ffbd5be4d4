# farm-match

Did the pruning lessons help? `farm-match` pairs each enrolled cocoa farm with a similar farm outside
the program, reports how alike the two groups are and who went unmatched, and estimates the
difference in harvest only if the groups are alike enough.

    stet build -o tmp/farm-match
    tmp/farm-match examples/farms.csv
    tmp/farm-match examples/farms.csv --reuse 2 --max-distance 1 --pairs tmp/pairs.csv

The example's farms are made up, and their lessons add 40 kg an acre. The first run gives no
estimate, since its pairs are too different. The second asks for closer pairs, and its report ends:

    Balance after matching
      mean of             enrolled  outside  difference  variance ratio
      earlier_yield_2023     271.0    267.3      +0.094           1.106  alike
      earlier_yield_2024     273.3    270.4      +0.076           1.055  alike
      tree_age               17.85    18.10      -0.068           1.048  alike
      acreage                4.227    4.225      +0.001           0.906  alike
      The standard: means within 0.1 standard deviations, variances within a factor of 2.
      The pairs meet it.

    Difference in later_harvest_2026
      Over 52 pairs, enrolled farms averaged 323.19 and their comparisons 283.06.
      The pairs' remaining differences explain +3.48 of that gap.
      Estimated difference: +36.65 (standard error 5.35)
      95% confidence interval: +25.79 to +47.51

    An estimate is for the matched farms, and allows only for what was measured.

Often only a few pairs are to blame, and `--trim` lets those go:

    tmp/farm-match examples/farms.csv --trim 10

That gets an estimate from 54 pairs. The report lists the others, and then shows the kept pairs'
balance, and how the kept farms compare with the trimmed and the unmatched:

    Trimming (at most 10% of the pairs, goal for means 0.08)
      Trimmed 6 of 60 pairs.
      F276  Juaboso  lower tree_age than its comparison
      F587  Juaboso  higher earlier_yield_2024 than its comparison
      F176  Tafo     higher earlier_yield_2024 than its comparison
      …

To find the farms that did much better or worse than their comparisons, add `--harvests`:

    tmp/farm-match examples/farms.csv --trim 10 --pairs tmp/pairs.csv --harvests

The pairs file then ends with three columns for each later harvest. They hold the enrolled farm's
harvest, its comparison's, and the first less the second, with no adjustment and up to six places:

    farm,…,later_harvest_2026,comparison_later_harvest_2026,difference_later_harvest_2026
    F048,…,380,297,83
    F276,…,,,
    F536,…,270,301,-31

All three are empty for an unmatched farm, a pair with a blank harvest, or a trimmed pair such as
F276's. The balance comes first here too: they're empty in every row unless the kept pairs meet the
standard, and those that have the harvest do as well.

## Input
A UTF-8 CSV file with a row for each farm. Use any units, and leave an unknown number or district
blank, or write `NA`.

| Column | Holds |
|-|-|
| `farm` | An id that no other farm has |
| `district` | Its district's name |
| `enrolled` | `yes` or `no` |
| `earlier_yield…` | A yield from before the lessons. One column or more, such as `earlier_yield_2024` |
| `tree_age`, `acreage` | As they were before the lessons |
| `later_harvest…` | A harvest from after them. Each such column gets its own estimate |

Other columns are ignored. Without a `later_harvest` column, the report stops at the balance, which
lets you settle on the options before anyone has seen a result.

A farm is *set aside* if its district or a measurement is blank, or if a measurement is over ten times
the median, as a code for "unknown" such as 9999 would be. It takes no part, and is listed if it's
enrolled, or else counted. The median is of that measurement's values above 0, among all the farms
with no blank district or measurement, and is the higher of two middle values. It's worked out once,
before any farm is set aside. Exactly ten times passes, and later harvests aren't screened.

The rule has limits. A smaller code, such as a yield of 999, isn't caught, and nor is one that makes up
half of those values. A real farm that's over ten times the median is set aside too.

| Option | Default | Meaning |
|-|-|-|
| `--reuse N` | 1 | The most pairs that one outside farm may be in |
| `--max-distance N` | 2 | The greatest distance between the farms of a pair |
| `--max-difference N` | 0.1 | The standard for means: the greatest gap, in standard deviations |
| `--max-variance-ratio N` | 2 | The standard for variances: the greatest ratio, either way |
| `--trim N` | 0 | The greatest percentage of the pairs that may be trimmed, from 0 to 50, rounded down to whole pairs |
| `--pairs FILE` | | Saves a CSV of each enrolled farm's comparison or reason, and its nearest outside farm in any district. With `--trim` above 0, it gains the column `trimmed_reason` |
| `--harvests` | | Adds each pair's later harvests and their difference to the pairs file, after its other columns. Needs `--pairs` |

It exits with 0 if all went well, 1 if the kept pairs don't meet the standard or an estimate was
withheld, 2 for bad input or options, and 3 if output couldn't be written. `--pairs` is refused if it
would overwrite the farms or the report. To print the pairs ahead of the report, use
`--pairs /dev/stdout`.

## Method
- **Distance** is Mahalanobis distance, so two yields that mostly agree don't count twice. Every
  enrolled farm is measured against every outside farm, 64 at a time with SIMD, on all cores. Each
  distance is first worked out roughly, in one byte that's rounded down. Any that could be the
  nearest is then measured in full, so the rounding never changes an answer.
- **Pairs** are made within each district, closest first. That needn't give the most pairs possible.
  A farm's first choice comes from measuring it against its whole district in that way. The same
  search then says whether a rival is closer to that one, and gives the next choice if it's used up, in
  rounds for all the waiting farms. Trees take over for the last few, or if the farms crowd together.
- **Ties** are settled by a draw that anyone can repeat, and that no option changes. A farm's lot is
  the SHA-256 digest of its trimmed id in UTF-8, as `printf %s F4 | sha256sum` prints it. The lower
  digest comes first, byte by byte, so F4 (015b79…) comes before F1 (deae2d…). Of equally close pairs,
  the one whose enrolled farm comes first is made first, and then the one whose outside farm does. For
  the pairs file's `nearest_anywhere`, the district that sorts first wins, and then the draw.
- **Trimming** only starts if the pairs fail the standard. They then go one at a time, until the rest
  reach a goal: the standard with four fifths of its limit on means, which leaves room for a few blank
  harvests. While a difference is past the goal, the pair whose gap adds most to the largest one goes.
  Otherwise it's the pair with the most unusual farm, in the measurement whose variances are furthest
  apart and the group that varies more. Of pairs that are equally to blame, the last in the draw goes.
  If the allowance runs out first, or fewer than two pairs are left, nothing is trimmed. This needn't
  keep the most pairs possible. An estimate then rests on the kept pairs, and speaks only for them.
- **The estimate** is the mean difference within pairs, less what a regression on the comparison farms
  puts down to their remaining differences. Its interval allows for that regression's own error, and
  treats pairs that share a comparison as one cluster. It errs on the wide side if two or three
  comparisons are in most of the pairs. It can't allow for what wasn't measured, such as a farmer's
  keenness, or for a farm's being better than a few years' yields show. For that last reason, the
  made-up national survey reports about 50 for a true gain of 40. Its better farms are likelier to
  enroll, and a year's yield is partly luck. So of two farms with the same earlier yields, the enrolled
  one tends to be the better, and would have harvested more without any lessons. The interval doesn't
  cover this bias: it runs from about 49.7 to 51.1.

## Precision
- Distances are good to six significant digits, or to nine decimal places if that's coarser. Two that
  are closer together than that may tie.
- A pair exactly at `--max-distance` is within it. One that's over by less than that precision may
  count as within it too.
- A measurement is taken as the decimal that was written, down to the fifteenth digit of the largest
  in its column. Any digits past that are rounded off before distances are measured.
- Equal, or equal and opposite, gaps tie exactly. That's sure for up to a million farms and six
  measurements, if each one's standard deviation is under 50,000 of its column's last decimal place
  (5,000 acres, in tenths). Smaller surveys can go much further, and a wild typo usually does no harm.
- Other equal distances tie because they're worked out to more digits than are compared. So two can
  fall either side of a rounding, which happens a few times in a million:
  - for unlike gaps that come to the same distance, where measurements have three or four digits. Each
    further digit makes it ten times as likely.
  - for equal gaps of a tenth of a standard deviation, in a column that's past the limit above. It's
    likelier in proportion for smaller gaps.
- Trimming and the rule of ten times the median have none of these limits. They take each measurement
  as the shortest decimal that reads as the same 64-bit float. That's the one that was written, if it
  has up to 15 digits.

## Speed
These times are for a few yields, which is two or three. They're the best measured on four 3.2 GHz
cores with AVX-512:

| Survey | Time | Memory |
|-|-|-|
| The example's 600 farms | 0.002 s | 4 MB |
| 800,000 farms in 60 districts, with `--reuse 2 --pairs`, which make 95 billion distances | 0.23 s | 108 MB |
| The same with only AVX2 | 0.38 s | 109 MB |
| The 800,000 with `--harvests` too | 0.28 s | 110 MB |
| The 800,000 with `--max-variance-ratio 1.01 --trim 50` too, which trims 74,238 of 150,586 pairs | 0.8 s | 120 MB |
| A million farms in one district, a tenth of them enrolled | 0.43 s | 153 MB |

test/make_national.awk makes the second. A file takes a few times as long if it comes through a pipe,
or has a line break inside a cell or a blank row above its header. So does a district whose farms crowd
together: 30,000 nearly identical enrolled farms, which all want the same few of 60,000 comparisons,
take up to 0.5 s.

Many yields take much longer. These are for 800,000 farms, on four 2.6 GHz cores with AVX-512:

| Survey | Time | Memory |
|-|-|-|
| 3 yields in 60 districts, which is the second above | 0.29 s | 113 MB |
| 12 yields in 60 districts, with `--max-distance 4` | 4.5 s | 240 MB |
| The same in one district | 10.5 s | 355 MB |
| 24 yields in 60 districts | 23 s | 386 MB |

The scripts in slow/ compare one district's time with that of 60. Run each by its whole path from an
empty folder, on an idle machine, with the built program's path in `PROGRAM`.

## What's proved, and what isn't
The proofs start from the rows as they've been read, and stop at the answers that are to be printed.
Reading the file, passing on the options and printing the answers are only tested. The proofs cover
every run that finishes, and don't rule out a crash.

**Proved**
- **Harvests don't choose the pairs.** Later harvests don't change who is set aside, paired or trimmed.
- **Who is set aside.** A row is set aside exactly when it has a blank district or measurement, or a
  measurement that's over its ceiling. It's then in neither of the groups that are measured and paired.
  If it's enrolled, it's listed with a column that is blank, or else with its first that's over. That a
  ceiling is ten times the median, and the counts of outside farms, are only tested.
- **No farm is lost.** Each other row becomes a farm, with its own id, district and measurements.
  That no outside farm is entered twice, which would get round the reuse limit, is only tested.
- **Every enrolled farm is accounted for,** once, with its comparison or the reason that it has none.
  Each gets a line of the pairs file, and each unmatched or trimmed one a row of the report.
- **Balance comes first.** A pair is *usable* for a harvest if it isn't trimmed and neither farm left
  that harvest blank. A harvest *passes* if the kept pairs meet the standard on every measurement, and
  so do its usable pairs. It gets an estimate exactly when it passes and its usable pairs have at
  least two different outside farms. The estimate is made from just those pairs.
- **The balance figures** follow from the groups' means and variances by the textbook's formulas, to
  nine places, for means up to 1e12 and variances from 1e-18 to 1e18. Working out those means and
  variances is only tested.
- **A pair's harvests.** `--harvests` looks up a pair's harvests exactly when the pair is usable and
  the harvest passes. They're those two farms' own, and adding them changes no other cell of the line.
  Subtracting them is only tested.
- **Trimming keeps to its allowance.** Every `--trim` gives the same estimate or none, and trims no
  more than it allows. Nothing is trimmed if the pairs already meet the standard. That it trims when
  it should, and that the right pairs go, is only tested.
- **Reuse is counted.** For the interval, the pairs that share an outside farm are counted as one
  group. That the interval then allows enough for the reuse is only tested.
- **Lost output isn't ignored.** A run can't succeed unless its write to standard output did, and the
  pairs are only saved after a check that they won't overwrite the report. That the check is right,
  and that the whole report is what's written, is only tested.

**Proved, given checks on every run.** These rely on the program's checks of its own working data,
which stop it if they fail. That they pass is only tested. The rules hold for distances as the program
measures them, and it's only tested that those are the farms' Mahalanobis distances.
- **The quick search** finds the same nearest farm as measuring every pair in full would, ties included.
- **Closest first.** A farm gets the nearest outside farm in its district that's within the distance
  limit. It only misses one that has reached the reuse limit, with farms that are at least as near to it.
- **The draw.** Within a district, a tie in distance goes to the lower lot.
- **Each reason for going unmatched is true:** the district has no usable outside farm, the
  nearest is too far, or the close ones are all used up.

**Checked on every run,** by checks that are proved never to be skipped:
- No outside farm exceeds the reuse limit.
- Each pair is in one district, and within the distance limit to the precision given above.
- Each reason for trimming belongs to one pair, and a farm that's called higher or lower than its
  comparison is so.
- Nothing is trimmed unless the rest then meet the standard.

**Only tested**
- Reading the file. That includes telling earlier columns from later ones, spaces in headings, `NA`,
  blank rows, refusing a repeated id, and that a harvest cell changes no other cell as it's read. The
  quick readers for large files are compared with the CSV library.
- The distances, and all that's under Precision, against exact fractions. That includes a pair that's
  exactly at the limit, and ties between distances that are equal on paper.
- The estimate and its interval, against a textbook case and simulated surveys with a known effect.
  For drawn patterns of reuse and gaps between the groups, the standard error is compared with the
  estimate's exact one, where harvests are equally noisy.
- The headings and figures that `--harvests` prints, against exact decimals that are looked up by each
  row's ids, and that it changes neither the report nor the exit code (test/harvest_columns.py).
- Which pairs are trimmed and in what order, ties included, that an unusual farm is the furthest from
  its group's mean, and that trimming stops at the goal. These are compared with slow, exact models
  (src/blame.tests, test/trimming.py).
- That the pairing finishes, and soon, however the farms crowd together or the districts are merged.
- What's printed in the report and the pairs file: the ids, wording, numbers, order and layout.
- The exit code.
- The whole program. src/audit.tests checks each pair, tie, reason and balance table against the
  rows of generated files, with none of the program's code. The built program is compared with
  separate ones in Python (test/reference.py, test/draw.py, test/ties.py), and on the 800,000 farms
  with its earlier answers.

To see what's claimed, start with src/filing.stet, src/draw.stet, src/fairness.stet, src/trimming.stet,
src/roll_call.stet and `run` in src/study.stet. The lemmas in src/proofs/ and the searches in proofs/
only guide the prover.
