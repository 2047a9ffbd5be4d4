# farm-match

Did the pruning lessons help? `farm-match` pairs each enrolled cocoa farm with a similar farm outside
the program, reports how alike the two groups are and who went unmatched, and estimates the
difference in harvest only if the groups are alike enough.

    stet build -o tmp/farm-match
    tmp/farm-match examples/farms.csv
    tmp/farm-match examples/farms.csv --reuse 2 --max-distance 1 --pairs tmp/pairs.csv

The example's farms are made up, and their lessons add 40 kg an acre. The first run gives no
estimate, since its pairs are too different. The second asks for closer pairs, and its report ends:

    Balance after matching
      mean of             enrolled  outside  difference  variance ratio
      earlier_yield_2023     271.0    267.3      +0.094           1.106  alike
      earlier_yield_2024     273.3    270.4      +0.076           1.055  alike
      tree_age               17.85    18.10      -0.068           1.048  alike
      acreage                4.227    4.225      +0.001           0.906  alike
      The standard: means within 0.1 standard deviations, variances within a factor of 2.
      The pairs meet it.

    Difference in later_harvest_2026
      Over 52 pairs, enrolled farms averaged 323.19 and their comparisons 283.06.
      The pairs' remaining differences explain +3.48 of that gap.
      Estimated difference: +36.65 (standard error 5.35)
      95% confidence interval: +25.89 to +47.41

    An estimate is for the matched farms, and allows only for what was measured.

## Input
A UTF-8 CSV file with a row for each farm. Use any units, and leave an unknown value blank.

| Column | Holds |
|-|-|
| `farm` | An id that no other farm has |
| `district` | Its district's name |
| `enrolled` | `yes` or `no` |
| `earlier_yield…` | A yield from before the lessons. One column or more, such as `earlier_yield_2024` |
| `tree_age`, `acreage` | As they were before the lessons |
| `later_harvest…` | A harvest from after them. Each such column gets its own estimate |

Other columns are ignored. Without a `later_harvest` column, the report stops at the balance, which
lets you settle on the options before anyone has seen a result.

| Option | Default | Meaning |
|-|-|-|
| `--reuse N` | 1 | The most pairs that one outside farm may be in |
| `--max-distance N` | 2 | The greatest distance between the farms of a pair |
| `--max-difference N` | 0.1 | The standard for means: the greatest gap, in standard deviations |
| `--max-variance-ratio N` | 2 | The standard for variances: the greatest ratio, either way |
| `--pairs FILE` | | Saves a CSV of each enrolled farm's comparison or reason, and its nearest outside farm in any district |

It exits with 0 if all went well, 1 if the standard wasn't met or an estimate was withheld, 2 for bad
input or options, and 3 if output couldn't be written.

## Method
- **Distance** is Mahalanobis distance, so two yields that mostly agree don't count twice. Every
  enrolled farm is measured against every outside farm, 64 at a time with SIMD, on all cores. Each
  distance is first worked out roughly, in one byte that's rounded down. Any that could be the
  nearest is then measured in full, so the rounding never changes an answer.
- **Pairs** are made within each district, closest first. That needn't give the most pairs possible.
  A farm's first choice comes from measuring it against its whole district in that way. If that one
  goes to closer rivals, its next choice is looked up in a tree.
- **The estimate** is the mean difference within pairs, less what a regression on the comparison farms
  puts down to their remaining differences. Its interval treats pairs that share a comparison as one
  cluster. It can't allow for what wasn't measured, such as a farmer's keenness.

## Speed
On four 3.2 GHz cores with AVX-512:

| Survey | Time | Memory |
|-|-|-|
| The example's 600 farms | 0.002 s | 3 MB |
| 800,000 farms in 60 districts, with `--reuse 2 --pairs`, which make 95 billion distances | 0.15 s | 79 MB |
| The same with only AVX2 | 0.24 s | 79 MB |
| A million farms in one district, a tenth of them enrolled | 0.22 s | 97 MB |

test/make_national.awk makes the second. A file takes a few times as long if it comes through a pipe
or has a line break inside a cell. The slowest case that's known is a district whose enrolled farms
are nearly, but not exactly, the same, and all want the same few comparisons: 30,000 of them take 2 s.

## What's proved, and what isn't
**Proved**
- There's no estimate unless the balance figures meet the chosen standard, both for all the pairs
  and for those that have the harvest. Working out those figures is only tested.
- The matching is the one that the farms get without their harvests. That reading the file keeps the
  harvests apart, even when it's sorted by them, is only tested.
- The list of enrolled farms has exactly one entry for each that was read, with its id and a
  comparison or a reason. That those are the right ones, and that each entry is printed, is only tested.

**Checked on every run,** by a check that's proved sufficient and can't be skipped: no outside farm
exceeds the reuse limit, and each pair is in one district, with a measured distance within the limit.
Looking up a farm's district for that check is only tested.

**Only tested**
- The distances, the SIMD search and its rounding, the tree and the closest-first order, each against
  a plain version. The built program is also compared with a separate one in Python
  (test/reference.py), and on the 800,000 farms with its answers from before it was tuned.
- The estimate and its interval, against a textbook case and simulated surveys with a known effect.
- Reading, the report and the pairs file. The quick ways to read and write CSV are compared with the
  CSV library.
