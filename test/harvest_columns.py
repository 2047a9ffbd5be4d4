#!/usr/bin/env python3
"""Looks up and subtracts each pair's harvests in exact decimals, as a check on --harvests."""
import decimal
import random
from collections import Counter
from decimal import Decimal

from helpers import rows_of, run_awk, run_with_pairs

HARVESTS = ["later_harvest_2025", "later_harvest_2026"]

decimal.getcontext().prec = 300
rng = random.Random(2027)
seen = Counter()


def figure(amount):
    rounded = amount.quantize(Decimal("1e-6"), decimal.ROUND_HALF_UP)
    return f"{rounded.normalize():f}" if rounded else "0"


def check(options):
    farms = {row["farm"]: row for row in rows_of("farms.csv")}
    exit_code, report, expected = run_with_pairs(*options)
    assert exit_code == int("No estimate" in report), report
    for name in HARVESTS:
        finding = report.split(f"Difference in {name}\n")[1].split("\n\n")[0]
        for row in expected:
            amounts = [farms[farm][name] for farm in (row["farm"], row["comparison"]) if farm]
            cells = ["", "", ""]
            if not row["comparison"]:
                seen["unmatched"] += 1
            elif "" in amounts:
                seen["blank"] += 1
            elif "too different" in finding:
                seen["too different"] += 1
            elif row.get("trimmed_reason"):
                seen["trimmed"] += 1
            else:
                seen["given"] += 1
                own, other = map(Decimal, amounts)
                cells = [figure(own), figure(other), figure(own - other)]
            row.update(zip([name, f"comparison_{name}", f"difference_{name}"], cells))

    found = run_with_pairs(*options, "--harvests")
    assert (found.exit_code, found.report, len(found.pairs)) == (exit_code, report, len(expected)), options
    for row, wanted in zip(found.pairs, expected):
        assert list(row.items()) == list(wanted.items()), (options, row, wanted)


def any_harvest(digits, exponents):
    if rng.random() < 0.03:
        return ""
    amount = Decimal(rng.randrange(10 ** rng.randint(1, digits))).scaleb(rng.choice(exponents))
    return format(amount, rng.choice("fe"))


def write_small_survey():
    digits, exponents = rng.choice([(3, [0, -1]), (9, [-7]), (15, range(-9, 3)), (15, [-100, -7, 85])])
    with open("farms.csv", "w") as out:
        print("farm,district,enrolled,earlier_yield,tree_age,acreage", *HARVESTS, sep=",", file=out)
        for number in rng.sample(range(120), 120):
            farm = rng.choice(["F", "ID", "a farm;"]) + str(number)
            known = [rng.randint(200, 400), rng.randint(5, 30), rng.choice([""] + 9 * [2, 3, 4])]
            harvests = [any_harvest(digits, exponents) for _ in HARVESTS]
            print(farm, rng.choice("AB"), number < 40, *known, *harvests, sep=",", file=out)


for _ in range(100):
    write_small_survey()
    check(["--reuse", rng.choice("13"), "--trim", rng.choice(["0", "30"])])
print(dict(seen), flush=True)
assert len(seen) == 5

# This one is read in many pieces, and its pairs are written in many parts. It needs trimming.
run_awk("make_national.awk", farms=60000, pull=1.2)
seen.clear()
check(["--reuse", "2"])
check(["--reuse", "2", "--trim", "20"])
assert len(seen) == 5, seen
