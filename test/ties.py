#!/usr/bin/env python3
"""Compares the pairs of awkward surveys with those that exact fractions give."""
import itertools
import math
import random
import statistics
from decimal import Decimal
from fractions import Fraction

from helpers import lot, run_with_pairs

rng = random.Random(2027)


def coarse(count):
    return [
        [64 * rng.randint(3, 7), 5 * rng.randint(2, 5), Decimal(rng.randint(30, 36)) / 10]
        for _ in range(count)
    ]


def with_a_rare_code():
    """Its farm is set aside, and has to count in no distance."""
    farms = coarse(90)
    farms[0][rng.randrange(3)] = 10 ** rng.randint(4, 12) + 1
    return farms


def with_a_common_code():
    """The code is the median, so its farms aren't set aside, and it dwarfs the others' gaps."""
    farms, column, code = coarse(90), rng.randrange(3), 10 ** rng.randint(4, 12) + 1
    for farm in farms[:45]:
        farm[column] = code
    return farms


def with_a_typo():
    """It's as large as a lone amount can be without setting its farm aside."""
    farms, column = coarse(90), rng.randrange(3)
    farms[0][column] = 10 * statistics.median_high(farm[column] for farm in farms[1:])
    return farms


def with_a_long_decimal():
    farms = coarse(90)
    farms[0][rng.randrange(3)] += round(Decimal(1) / 3, rng.randint(3, 12))
    return farms


def in_tight_clumps():
    return [[a, b, c + Decimal(rng.randrange(5)) / 10**7] for a, b, c in coarse(6) * 15]


def nearly_redundant():
    yields = [rng.randint(300, 320) for _ in range(90)]
    return [[kg, round(kg * Decimal("2.20462"), 2), rng.randint(1, 3)] for kg in yields]


def interchangeable():
    """Gaps in different measurements count the same."""
    farms = [rng.sample(range(9), 3) for _ in range(12)]
    return [list(order) for farm in farms for order in itertools.permutations(farm)]


def too_few_to_differ():
    """Four farms with three measurements are all equally far apart."""
    return [[Decimal(rng.randrange(9999)) / 10 for _ in range(3)] for _ in range(4)]


def squared_distances(farms):
    """Takes each measurement in turn out of the later ones, and adds up what's left of its gaps."""
    axes = []
    for column in zip(*farms):
        mean = sum(map(Fraction, column)) / len(column)
        rest = [Fraction(amount) - mean for amount in column]
        for axis, scatter in axes:
            slope = sum(a * b for a, b in zip(rest, axis)) / scatter
            rest = [a - slope * b for a, b in zip(rest, axis)]
        axes.append((rest, sum(a * a for a in rest)))
    n = len(farms)
    return lambda i, j: (n - 1) * sum((axis[i] - axis[j]) ** 2 / scatter for axis, scatter in axes)


def rows_within(max_distance):
    return {int(row["farm"]): row for row in run_with_pairs("--max-distance", repr(max_distance)).pairs}


def check(everyone, set_aside_count):
    ceilings = [10 * statistics.median_high(x for x in column if x) for column in zip(*everyone)]
    farms = [farm for farm in everyone if all(x <= most for x, most in zip(farm, ceilings))]
    set_aside = dict(enumerate((farm for farm in everyone if farm not in farms), 10**6))
    assert len(set_aside) == set_aside_count, set_aside
    names = rng.sample(range(10**6), len(farms))
    row_of = {name: row for row, name in enumerate(names)}
    enrolled, outside = names[: len(names) // 2], names[len(names) // 2 :]
    with open("farms.csv", "w") as out:
        out.write("farm,district,enrolled,earlier_yield,tree_age,acreage\n")
        for name, farm in zip(names, farms):
            print(name, "East", name in enrolled, *farm, sep=",", file=out)
        for name, farm in set_aside.items():
            print(name, "East", True, *farm, sep=",", file=out)

    squared = squared_distances(farms)
    apart = {(a, b): squared(row_of[a], row_of[b]) for a in enrolled for b in outside}

    def is_surely_before(pair, other):
        if apart[pair] == apart[other]:
            return [lot(name) for name in pair] < [lot(name) for name in other]
        return apart[pair] < apart[other] * (1 - 1e-6)

    rows = rows_within(99)
    assert all("over ten times" in rows[name]["unmatched_reason"] for name in set_aside)
    own = {a: (a, int(rows[a]["comparison"])) for a in enrolled}
    taken = {pair[1]: pair for pair in own.values()}
    for pair in apart:
        a, b = pair
        assert not is_surely_before(pair, (a, int(rows[a]["nearest_anywhere"]))), pair
        assert not (is_surely_before(pair, own[a]) and is_surely_before(pair, taken[b])), pair

    farm = rng.choice(enrolled)
    limit = math.sqrt(min(apart[farm, b] for b in outside))
    assert "too far" not in rows_within(limit)[farm]["unmatched_reason"], limit
    less = limit * (1 - 1e-6) - 1e-9
    if less > 0:
        assert "too far" in rows_within(less)[farm]["unmatched_reason"], less


KINDS = [
    with_a_rare_code,
    with_a_long_decimal,
    in_tight_clumps,
    nearly_redundant,
    interchangeable,
    too_few_to_differ,
    with_a_typo,
    with_a_common_code,
]

for make in KINDS:
    print(make.__name__, flush=True)
    for _ in range(12):
        farms = make()
        rng.shuffle(farms)
        check(farms, set_aside_count=int(make is with_a_rare_code))
