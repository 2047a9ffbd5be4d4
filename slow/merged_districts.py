#!/usr/bin/env python3
"""Making a survey's districts one may take five times as long, whatever its yields and options.

It needs the machine to itself, and an empty folder to run in.
"""
import os
import random
import subprocess
import time

MAKER = os.path.join(os.path.dirname(__file__), "../test/make_national.awk")

rng = random.Random(2027)


def seconds_for(file, options, timeout=None):
    start = time.monotonic()
    command = [os.environ["PROGRAM"], file, *options]
    run = subprocess.run(command, capture_output=True, text=True, timeout=timeout)
    assert "Balance after matching" in run.stdout, run
    return time.monotonic() - start


for yields in [6, 8, 10, 12, 16, 24]:
    settings = ["farms=400000", f"yields={yields}", f"pull={rng.choice([0.5, 1.2, 3])}"]
    with open("sixty.csv", "w") as out:
        subprocess.run(["awk", *(f"-v{each}" for each in settings), "-f", MAKER], stdout=out, check=True)
    with open("one.csv", "w") as out:
        subprocess.run(["awk", "-F,", "-vOFS=,", 'NR > 1 { $2 = "A" } 1', "sixty.csv"], stdout=out, check=True)

    options = ["--reuse", rng.choice(["1", "2", "1000"]), "--max-distance", rng.choice(["4", "9"])]
    sixty = seconds_for("sixty.csv", options)
    print(*settings, *options, f"takes {sixty:.1f} s in 60 districts", flush=True)
    print(f"  and {seconds_for('one.csv', options, timeout=5 * sixty):.1f} s in one", flush=True)
