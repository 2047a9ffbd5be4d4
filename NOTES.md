# Notes

## Open questions
None.

## Rules that must always hold
1. Later harvests never influence who is paired with whom.
2. No comparison farm is used more often than the reuse limit allows.
3. Every enrolled farm is either matched or listed with a true reason.
4. If the groups remain too different by the chosen standard, no effect is shown, in the report or
   in the pairs file.
5. A farm is only paired with a close one in its own district, and is never passed over for a
   pair that is further apart.
6. Reusing a comparison farm doesn't pass for fresh evidence in the uncertainty.
7. Among equally close farms only the draw chooses, and never the order of their ids or rows, their
   harvests, or rounding. Distances that are equal on paper tie, to the precision that README.md gives.
8. A pair at or within the distance limit is never called too far.
9. A run that exits with 0 or 1 has written its whole report.
10. Every `--trim` gives the same estimate or none, and never trims more than it allows.
11. Later harvests, even blank ones, never influence which pairs are trimmed.
12. An estimate rests only on kept pairs that meet the standard, and every trimmed farm is listed
    with a true reason.
13. Each harvest figure in the pairs file belongs to the farms that its row names. A row has all three
    figures for a harvest, or none.
14. Adding `--harvests` to a run with `--pairs` changes no other cell, no line of the report and no
    exit code.
15. A farm that's set aside is never paired, enters no distance or balance figure, and is listed or
    counted with a true reason.
16. Later harvests never decide who is set aside.
17. Blank rows, and the kind or number of spaces in a heading, change no answer.

## Other rules that a user would notice
- "Every other farm" means every farm outside the program, in any district. Pairs stay within a
  district, so the farms elsewhere only tell the officer what that restriction costs. Enrolled farms
  aren't measured against each other.
- Every pair gets a distance with SIMD, and none is skipped. It's a rough one that's rounded down,
  unless the pair could be the nearest. The answers are those of measuring them all in full.
- An enrolled farm gets one comparison.
- "The chosen standard" is a pair of limits on how far the groups' means and variances may differ,
  which the officer can set. The defaults are the usual ones in published matching studies.
- A column is earlier or later by its name. The program can't tell that a later harvest was typed
  into an `earlier_yield` column.
- Column names ignore case. Inside one, any run of spaces of any kind, with any underscores that touch
  it, counts as one `_`. Other underscores stay. Two columns can't have the same name, even if they're
  ignored.
- Cells are trimmed of any kind of space, which means Unicode's white space and not its zero-width
  characters. Ids and districts are otherwise compared exactly, so a misspelled district shows up as
  its own row in the report.
- `enrolled` may also be `true`, `false`, `1` or `0`.
- `NA`, in capitals, counts as a blank number or district. It's still an id, and `Na` is a district.
- A row whose cells are all empty once trimmed is skipped, however many it has, even above the header.
  So is one that also has zero-width characters. Line numbers in messages still count it.
- A number has to be 0, or from 1e-100 to 1e100. A cell that can't be read, even a harvest, or a
  repeated id refuses the whole file.
- A farm that's set aside is blamed for its first blank, the district before the measurements. With
  no blank, it's blamed for its first measurement in the balance table that's over ten times the median.
  The counts of outside farms for those follow the counts for blanks, in the balance table's order.
- A measurement with no value above 0 has no median, and sets nobody aside.
- A blank harvest doesn't change the matching or the trimming. Its pair is left out of that estimate,
  and the remaining kept pairs have to meet the standard too, though not the trimming's goal.
- The order of the rows changes nothing.
- Enrolled farms are listed by district and then by id as text, with those set aside last.
- Distance uses the variances and correlations of all the farms that take part. A measurement
  that's constant, or follows from the others, is left out of it, but still has to meet the standard.
- A balance table's standard deviation is pooled from the two groups that it compares, and a reused
  farm counts once for each pair. Its figures are judged to nine decimal places, so one that's
  exactly at a limit passes.
- Trimming compares differences, variance ratios and its goal to nine places, and the goal is never
  rounded up past the standard. Of tied measurements, it takes the first in the balance table.
- Trimming's goal leaves no extra room on variances, so a few blank harvests can still cost the
  estimate when it stops on a variance ratio.
- Gaps, and distances from a mean, are compared exactly, as the decimals that were written. Of the
  pairs that are equally to blame, the one whose enrolled farm has the highest lot is trimmed, in
  whichever district. That also settles which pair of a reused comparison goes.
- A trimmed pair still counts as matched, and towards the reuse limit. Nobody is paired again.
- With fewer than two pairs, the report says that trimming doesn't reach the goal. So it does if the
  kept pairs would reach it on paper, but rounding in their balance table would fail the standard.
- The exit code goes by the kept pairs.
- "The average enrolled farm" counts no farm that's set aside, even among the unmatched.
- An estimate needs pairs with at least two different outside farms. It's printed to no finer than
  about a billionth of the average harvest.
- A row of the report with a cell of over 120 bytes isn't lined up with the others.
- `--harvests` subtracts and rounds exactly, in the decimals that were written if they have up to 15
  digits. Half a millionth rounds away from zero.
- A harvest's columns are there but empty unless the kept pairs meet the standard, and those that have
  the harvest do too, since the average of a difference column is an effect. A lone pair can't meet it.
- A trimmed pair has no harvest figures, since a column with all the pairs would show the effect that
  was withheld.
- Pairs that meet the standard but all share one comparison have their figures, though no estimate.
- The pairs file is saved even if the estimate is withheld, and can't be the input.
  Nor can it be the regular file that the report is going to, by any name: then neither is written,
  and the exit code is 2. But `/dev/stdout`, `/dev/fd/1`, `/proc/self/fd/1` or a link straight to one
  of them prints the pairs and then the report, wherever the output goes.
  A cell that a spreadsheet would run as a formula gets a `'` in front.
