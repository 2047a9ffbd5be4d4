#!/usr/bin/env python3
"""These drawn surveys may take five times as long in one district as in 60.

That isn't true of every survey: one can take longer if most of its farms are enrolled, or many tie.
The script needs the machine to itself, and an empty folder to run in.
"""
import os
import random
import sys
import time

sys.path.insert(0, os.path.join(os.path.dirname(__file__), "../test"))
from helpers import run, run_awk

rng = random.Random(2027)


def seconds_for(file, options, timeout=None):
    start = time.monotonic()
    report = run(*options, file=file, timeout=timeout).report
    assert "Balance after matching" in report, report
    return time.monotonic() - start


for yields in [6, 8, 10, 12, 16, 24]:
    settings = dict(farms=400000, yields=yields, pull=rng.choice([0.5, 1.2, 3]))
    run_awk("make_national.awk", output="sixty.csv", **settings)
    run_awk("merge_districts.awk", "sixty.csv", output="one.csv")

    options = ["--reuse", rng.choice(["1", "2", "1000"]), "--max-distance", rng.choice(["4", "9"])]
    sixty = seconds_for("sixty.csv", options)
    print(settings, *options, f"takes {sixty:.1f} s in 60 districts", flush=True)
    print(f"  and {seconds_for('one.csv', options, timeout=5 * sixty):.1f} s in one", flush=True)
