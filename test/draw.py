#!/usr/bin/env python3
"""Pairs a large district of identical farms, where the draw alone decides."""
from helpers import lot, run_with_pairs

enrolled = [f"E{number}" for number in range(2_000)]
outside = [f"GH-ASH-{number}" for number in range(2_000)]

# These two lots start with the same 32 bits, and their order isn't that of the ids.
assert lot("F106084")[:4] == lot("F25914")[:4] and lot("F106084") > lot("F25914")
outside += ["F106084", "F25914"]
enrolled += ["Koné", "x" * 100]

with open("farms.csv", "w", encoding="utf-8") as out:
    out.write("farm,district,enrolled,earlier_yield,tree_age,acreage\n")
    out.writelines(f"{farm},East,yes,300,10,2\n" for farm in enrolled)
    out.writelines(f"{farm},East,no,300,10,2\n" for farm in outside)

done = run_with_pairs()
assert done.exit_code == 0, done.report
expected = zip(sorted(enrolled, key=lot), sorted(outside, key=lot))
assert [(row["farm"], row["comparison"]) for row in done.pairs] == sorted(expected)
assert {row["nearest_anywhere"] for row in done.pairs} == {min(outside, key=lot)}
