# Notes

## Open questions about the spec
- **Does "every other farm" reach past the district?** Taken to mean every farm outside the
  program, in any district. Pairs stay within a district, so the farms elsewhere only tell the
  officer what that restriction costs. Enrolled farms aren't measured against each other.
- **How many comparisons does an enrolled farm get?** One, since the spec says "pairs".
- **What is "the chosen standard"?** Limits on how far the groups' means and variances may differ,
  which the officer can set. The defaults are the usual ones in published matching studies.
- **Which columns are earlier, and which later?** The program goes by their names. It can't tell
  that a later harvest was typed into an `earlier_yield` column.

## Rules that must always hold
1. Later harvests never influence who is paired with whom.
2. No comparison farm is used more often than the reuse limit allows.
3. Every enrolled farm is either matched or listed with a true reason.
4. If the groups remain too different by the chosen standard, no effect is shown.
5. A farm is only paired with a close one in its own district, and is never passed over for a
   pair that is further apart.
6. Reusing a comparison farm doesn't pass for fresh evidence in the uncertainty.
