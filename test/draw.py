#!/usr/bin/env python3
"""Pairs a large district of identical farms, where the draw alone decides."""
import csv
import hashlib
import os
import subprocess


def lot(farm):
    return hashlib.sha256(farm.encode()).digest()


enrolled = [f"E{number}" for number in range(2_000)]
outside = [f"GH-ASH-{number}" for number in range(2_000)]

# These two lots start with the same 32 bits, and their order isn't that of the ids.
assert lot("F106084")[:4] == lot("F25914")[:4] and lot("F106084") > lot("F25914")
outside += ["F106084", "F25914"]
enrolled += ["Koné", "x" * 100]

with open("farms.csv", "w", encoding="utf-8") as out:
    out.write("farm,district,enrolled,earlier_yield,tree_age,acreage\n")
    out.writelines(f"{farm},East,yes,300,10,2\n" for farm in enrolled)
    out.writelines(f"{farm},East,no,300,10,2\n" for farm in outside)

subprocess.check_output([os.environ["PROGRAM"], "farms.csv", "--pairs", "pairs.csv"])
rows = list(csv.DictReader(open("pairs.csv", encoding="utf-8")))
expected = zip(sorted(enrolled, key=lot), sorted(outside, key=lot))
assert [(row["farm"], row["comparison"]) for row in rows] == sorted(expected)
assert {row["nearest_anywhere"] for row in rows} == {min(outside, key=lot)}
