#!/usr/bin/env python3
"""Compares the built program, with its real vector instructions, against the textbook method."""
import math
import statistics

from helpers import lot, rows_of, run_awk, run_with_pairs

REUSE, MAX_DISTANCE = 2, 0.6
MEASUREMENTS = ["earlier_yield_2023", "earlier_yield_2024", "tree_age", "acreage"]


def inverse(matrix):
    size = len(matrix)
    rows = [row + [float(i == j) for j in range(size)] for i, row in enumerate(matrix)]
    for i in range(size):
        rows[i] = [x / rows[i][i] for x in rows[i]]
        for j in range(size):
            if j != i:
                rows[j] = [x - rows[j][i] * y for x, y in zip(rows[j], rows[i])]
    return [row[size:] for row in rows]


def distance(first, second):
    gaps = [float(first[name]) - float(second[name]) for name in MEASUREMENTS]
    return math.sqrt(sum(a * w * b for a, row in zip(gaps, weights) for b, w in zip(gaps, row)))


run_awk("make_farms.awk", farms=2000, districts=3)
exit_code, report, rows = run_with_pairs("--reuse", str(REUSE), "--max-distance", str(MAX_DISTANCE))
assert exit_code == 0, report
listed = {row["farm"]: row for row in rows}

everyone = rows_of("farms.csv")
farms = {farm["farm"]: farm for farm in everyone if farm["tree_age"]}
columns = [[float(farm[name]) for farm in farms.values()] for name in MEASUREMENTS]
weights = inverse([[statistics.covariance(a, b) for b in columns] for a in columns])
enrolled = [name for name in farms if farms[name]["enrolled"] == "yes"]
outside = [name for name in farms if farms[name]["enrolled"] == "no"]

lots = {name: lot(name) for name in farms}
pairs = [(distance(farms[a], farms[b]), lots[a], lots[b], a, b) for a in enrolled for b in outside]
partners, nearest = {}, {}
for apart, _, _, a, b in sorted(pairs):
    nearest.setdefault(a, apart)
    is_close = apart <= MAX_DISTANCE and farms[a]["district"] == farms[b]["district"]
    if is_close and a not in partners and list(partners.values()).count(b) < REUSE:
        partners[a] = b

assert set(listed) == {farm["farm"] for farm in everyone if farm["enrolled"] == "yes"}
for name, row in listed.items():
    assert row["comparison"] == partners.get(name, ""), row
    assert bool(row["comparison"]) != bool(row["unmatched_reason"]), row
    assert (f"\n  {name} " in report) == (name not in partners), row
    if name in nearest:
        assert abs(float(row["nearest_distance"]) - nearest[name]) < 1e-4, row

harvest = {name: float(farm["later_harvest_2026"]) for name, farm in farms.items()}
used = [[float(farms[b][name]) for b in partners.values()] for name in MEASUREMENTS]
links = [statistics.covariance(column, [harvest[b] for b in partners.values()]) for column in used]
slopes = [
    sum(w * link for w, link in zip(row, links))
    for row in inverse([[statistics.covariance(a, b) for b in used] for a in used])
]


def residual(farm):
    return harvest[farm] - sum(s * float(farms[farm][name]) for s, name in zip(slopes, MEASUREMENTS))


gain = statistics.mean(residual(a) - residual(b) for a, b in partners.items())
assert f"Estimated difference: {gain:+.2f} " in report, (gain, report)
