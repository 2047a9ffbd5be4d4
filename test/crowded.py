#!/usr/bin/env python3
"""However the farms of a district crowd together, pairing them mustn't take much longer."""
import itertools
import random

from helpers import run

ENROLLED, OUTSIDE = 20_000, 40_000

# Each run takes about a second at most.
TIME_LIMIT = 20

# How widely the farms are spread in each measurement.
SHAPES = {
    "spread": (1, 1, 1),
    "narrow": (0.1, 0.1, 0.1),
    "tight": (1e-4, 1e-4, 1e-4),
    "line": (0, 0, 1),
    "same": (0, 0, 0),
}

rng = random.Random(2027)


def lines(enrolled, count, shape):
    center, places = rng.choice([10, 10, 11]), rng.choice([1, 2, 7])
    for farm in range(count):
        amounts = ",".join(f"{rng.gauss(center, width):.{places}f}" for width in SHAPES[shape])
        yield f"{enrolled}{farm},East,{enrolled},{amounts}\n"


for enrolled_shape, outside_shape in itertools.product(SHAPES, SHAPES):
    with open("farms.csv", "w") as out:
        out.write("farm,district,enrolled,earlier_yield,tree_age,acreage\n")
        out.writelines(lines("yes", ENROLLED, enrolled_shape))
        out.writelines(lines("no", OUTSIDE, outside_shape))

    options = ["--reuse", rng.choice(["1", "1", "3", "1000"]), "--max-distance", "9"]
    print(f"{enrolled_shape} against {outside_shape}", *options, flush=True)
    report = run(*options, timeout=TIME_LIMIT).report
    assert f"Matched {ENROLLED:,} of {ENROLLED:,}" in report, report
