# Notes

## Rules that must always hold
1. Later harvests, even blank ones, never decide who is set aside, who is paired with whom, or which
   pairs are trimmed.
2. No comparison farm is used more often than the reuse limit allows.
3. Every farm that's left out has a true reason. An enrolled one that's unmatched, trimmed or set
   aside is listed with it, and an outside one that's set aside is counted under it.
4. A farm that's set aside is never paired, and enters no distance or balance figure.
5. An effect is only shown, in the report or the pairs file, for kept pairs that meet the standard.
6. A farm is only paired with a close one in its own district, and is never passed over for a pair
   that is further apart. A pair at or within the distance limit is never called too far.
7. Among equally close farms only the draw chooses, and never the order of their ids, or rounding.
   Distances that are equal on paper tie, to the precision that README.md gives.
8. Reusing a comparison farm doesn't pass for fresh evidence in the uncertainty.
9. Every `--trim` gives the same estimate or none, and never trims more than it allows.
10. `--harvests` only adds columns to the pairs file. Each figure belongs to the farms that its row
    names, and a row has all three figures for a harvest, or none.
11. The order of the rows, blank rows, and the kind or number of spaces in a heading change no
    answer.
12. A run that exits with 0 or 1 has written its whole report.

## Other rules that a user would notice
### Reading the file
- A column is earlier or later by its name. The program can't tell that a later harvest was typed
  into an `earlier_yield` column.
- Column names ignore case. Inside one, any run of spaces of any kind, with any underscores that
  touch it, counts as one `_`. Other underscores stay. Two columns can't have the same name, even if
  they're ignored.
- Cells are trimmed of any kind of space, which means Unicode's white space and not its zero-width
  characters. Ids and districts are otherwise compared exactly, so a misspelled district shows up as
  its own row in the report.
- `enrolled` may also be `true`, `false`, `1` or `0`.
- `NA` is only a blank in capitals, and it's still an id. `Na` is a district.
- A row whose cells are all empty once trimmed is skipped, however many it has, even above the
  header. So is one that also has zero-width characters. Line numbers in messages still count it.
- A number has to be 0, or from 1e-100 to 1e100. But one that's too near 0 for a 64-bit float, such
  as 1e-400, is read as 0.
- A cell that can't be read, even a harvest, or a repeated id refuses the whole file.

### Setting farms aside
- A measurement's median is of its values above 0, among all the farms with no blank district or
  measurement, and is the higher of two middle values. It's worked out once, before any farm is set
  aside. Exactly ten times passes. A measurement with no value above 0 sets nobody aside.
- A farm is blamed for its first blank, the district before the measurements. With no blank, it's
  blamed for its first measurement in the balance table that's over ten times the median.
- The report counts the outside farms' blanks first, in the order that they're met by district and
  then by id. The counts for over ten times the median follow, in the balance table's order.

### Matching
- SPEC.md's "every other farm" means every farm outside the program, in any district. The farms
  elsewhere only tell the officer what staying within a district costs. Enrolled farms aren't
  measured against each other.
- Distance uses the variances and correlations of all the farms that take part. A measurement that's
  constant, or follows from the others, is left out of it, but still has to meet the standard.
- The draw goes by each farm's lot, which is the SHA-256 digest of its trimmed id in UTF-8, as
  `printf %s F4 | sha256sum` prints it. The lower digest comes first, byte by byte, and no option
  changes that. Of equally close pairs, the one whose enrolled farm comes first is made first, and
  then the one whose outside farm does. For `nearest_anywhere`, the district that sorts first wins,
  and then the draw.

### Balance and trimming
- A balance table's standard deviation is pooled from the two groups that it compares, and a reused
  farm counts once for each pair. Its figures are judged to nine decimal places, so one that's
  exactly at a limit passes, unless the values are about a million times their spread. Then a
  variance ratio that's exactly at its limit can fail.
- `--trim` is a whole percentage, and its allowance is rounded down to whole pairs.
- Pairs are trimmed one at a time, until the rest reach a goal: the standard with four fifths of its
  limit on means. While a difference is past the goal, the pair whose gap adds most to the largest
  one goes. Otherwise it's the pair with the most unusual farm, in the measurement whose variances
  are furthest apart and the group that varies more. If fewer than two pairs would be left, none is
  trimmed.
- Trimming compares differences, variance ratios and its goal to nine places, and the goal is never
  rounded up past the standard. Of tied measurements, it takes the first in the balance table.
- Trimming's goal leaves no extra room on variances, so a few blank harvests can still cost the
  estimate when it stops on a variance ratio.
- Gaps, and distances from a mean, are compared exactly. There and for ceilings, a number is the
  shortest decimal that reads as the same 64-bit float.
- Of the pairs that are equally to blame, the one whose enrolled farm has the highest lot is
  trimmed, in whichever district. That also settles which pair of a reused comparison goes.
- A trimmed pair still counts as matched, and towards the reuse limit. Nobody is paired again.
- With fewer than two pairs, the report says that trimming doesn't reach the goal. So it does if the
  kept pairs would reach it on paper, but rounding in their balance table would fail the standard.
- The kept pairs that have a harvest needn't reach trimming's goal, so long as they meet the
  standard. A lone pair can't meet it.

### The report and the pairs file
- Enrolled farms are listed by district and then by id as text, with those set aside last.
- "The average enrolled farm" counts no farm that's set aside, even among the unmatched.
- An estimate's regression is fitted to the comparison farms, and its interval allows for that fit's
  own error. It's printed to no finer than about a billionth of the average harvest.
- A row of the report with a cell of over 120 bytes isn't lined up with the others.
- The pairs file also names each usable enrolled farm's nearest outside farm in any district. With
  `--trim` above 0, it gains the column `trimmed_reason`.
- `--harvests` adds three last columns for each later harvest: the enrolled farm's, its
  comparison's, and the first less the second, with no adjustment. They have up to six places, and
  are exact in the decimals that were written if those have up to 15 digits. Half a millionth rounds
  away from zero.
- Pairs that meet the standard but all share one comparison have their harvest figures, though no
  estimate.
- A cell that a spreadsheet would run as a formula gets a `'` in front.
- The pairs file is saved even if the estimate is withheld. It can't be the input, or the regular
  file that the report is going to, by any name: then neither is written, and the exit code is 2.
  But `/dev/stdout`, `/dev/fd/1`, `/proc/self/fd/1` or a link straight to one of them prints the
  pairs and then the report, wherever the output goes.
