#!/usr/bin/env python3
"""Compares the trimming of awkward surveys with a slow model that uses exact fractions."""
import math
import random
from collections import Counter
from decimal import Decimal
from fractions import Fraction

from helpers import lot, run_with_pairs

MEASUREMENTS = ["earlier_yield", "tree_age", "acreage"]

rng = random.Random(2027)


def coarse(lean):
    return [64 * rng.randint(3, 7 + lean), 5 * rng.randint(2, 5), Decimal(rng.randint(30, 36)) / 10]


def with_long_decimals(lean):
    acres = rng.choice([0.3, 0.1 + 0.2, 0.4])
    return [rng.uniform(200, 400 + 50 * lean), rng.randint(5, 30), acres]


def with_rare_codes(lean):
    """These farms are set aside, and have to count in no figure."""
    return [10 ** rng.choice([6, 20, 100]) if rng.random() < 0.02 else x for x in coarse(lean)]


def with_common_codes(lean):
    """The median is a code, so no farm is set aside, and the trimming gets huge amounts."""
    amount, age, acres = coarse(lean)
    return [10**100 if rng.random() < 0.75 else amount, age, acres]


def with_typos(lean):
    """They're far from the other amounts, but under ten times the median."""
    return [5 * x if rng.random() < 0.02 else x for x in coarse(lean)]


def with_tiny_typos(lean):
    return [Decimal(10) ** -rng.choice([6, 20, 100]) if rng.random() < 0.02 else x for x in coarse(lean)]


def in_two_units(lean):
    """The first two measurements always tie."""
    amount, _, acres = coarse(lean)
    return [amount, amount * Decimal("2.2e-90"), acres]


def mean(amounts):
    return sum(amounts) / len(amounts)


def variance(amounts):
    center = mean(amounts)
    return sum((amount - center) ** 2 for amount in amounts) / (len(amounts) - 1)


def nine_places(figure):
    return figure if figure == math.inf else round(Fraction(figure), 9)


def quotient(above, below, if_both_zero):
    return above / below if below else math.inf if above else if_both_zero


def difference(own, other):
    square = quotient(2 * (mean(own) - mean(other)) ** 2, variance(own) + variance(other), 0)
    return nine_places(math.sqrt(square))


def next_to_go(pairs, max_difference, max_ratio):
    """Each pair has its enrolled farm's id, and then the two farms' amounts."""
    sides = [[[pair[side][at] for pair in pairs] for side in (1, 2)] for at in range(3)]

    def worst(blame):
        lots = [lot(pair[0]) for pair in pairs]
        return max(zip(blame, lots, pairs))[2]

    differences = [difference(own, other) for own, other in sides]
    if max(differences) > max_difference:
        at = differences.index(max(differences))
        own, other = sides[at]
        way, word = (1, "higher") if mean(own) > mean(other) else (-1, "lower")
        pair = worst(way * (a - b) for a, b in zip(own, other))
        return pair, f"{word} {MEASUREMENTS[at]} than its comparison"

    variances = [sorted(map(variance, side)) for side in sides]
    ratios = [nine_places(quotient(larger, smaller, 1)) for smaller, larger in variances]
    if max(ratios) > max_ratio:
        at = ratios.index(max(ratios))
        own, other = sides[at]
        wider = max(own, other, key=variance)
        whose = "" if wider is own else " in its comparison"
        center = mean(wider)
        return worst(abs(amount - center) for amount in wider), f"unusual {MEASUREMENTS[at]}{whose}"


def expected_reasons(pairs, percent, max_difference, max_ratio):
    if not next_to_go(pairs, max_difference, max_ratio):
        return {}

    kept, reasons = list(pairs), {}
    while len(reasons) <= percent * len(pairs) // 100 and len(kept) >= 2:
        found = next_to_go(kept, max_difference * 4 / 5, max_ratio)
        if not found:
            return reasons
        kept.remove(found[0])
        reasons[found[0][0]] = found[1]
    return {}


def check(make):
    farms = {f"F{number}": make(number < 30) for number in range(70)}
    with open("farms.csv", "w") as out:
        print("farm,district,enrolled", *MEASUREMENTS, "later_harvest", sep=",", file=out)
        for number, (farm, amounts) in enumerate(farms.items()):
            print(farm, rng.choice("AB"), number < 30, *amounts, number, sep=",", file=out)

    percent = rng.choice([10, 25, 50, 50])
    limit, ratio = rng.choice(["0.05", "0.1", "0.35"]), rng.choice(["1.2", "1.5", "2"])
    options = ["--max-distance", "99", "--reuse", rng.choice("13"), "--trim", str(percent)]
    options += ["--max-difference", limit, "--max-variance-ratio", ratio]
    run = run_with_pairs(*options)

    written = {farm: [Fraction(str(amount)) for amount in farms[farm]] for farm in farms}
    rows = [row for row in run.pairs if row["comparison"]]
    pairs = [(row["farm"], written[row["farm"]], written[row["comparison"]]) for row in rows]
    standard = Fraction(limit), Fraction(ratio)
    reasons = expected_reasons(pairs, percent, *standard)
    trimmed = [row for row in rows if row["trimmed_reason"]]
    assert {row["farm"]: row["trimmed_reason"] for row in trimmed} == reasons, (options, reasons)

    lines = [" ".join(line.split()) for line in run.report.splitlines()]
    listed = [line for line in lines if "its comparison" in line or "unusual" in line]
    assert listed == ["{farm} {district} {trimmed_reason}".format(**row) for row in trimmed], run

    kept = [pair for pair in pairs if pair[0] not in reasons]
    is_balanced = not next_to_go(kept, *standard)
    assert run.exit_code == (0 if is_balanced else 1), run
    assert (f"Over {len(kept)} pairs" in run.report) == is_balanced, run
    set_aside = ["set aside" for row in run.pairs if "over ten times" in row["unmatched_reason"]]
    return [reason.split()[0] for reason in reasons.values()] + set_aside


KINDS = [
    coarse,
    with_long_decimals,
    with_rare_codes,
    in_two_units,
    with_tiny_typos,
    with_typos,
    with_common_codes,
]

for make in KINDS:
    seen = Counter(word for _ in range(50) for word in check(make))
    print(make.__name__, dict(seen), flush=True)
    assert set(seen) - {"set aside"} == {"higher", "lower", "unusual"}
    assert ("set aside" in seen) == (make is with_rare_codes)
