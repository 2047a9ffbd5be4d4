"""How the Python scripts make a survey, run the built program and read what it saves."""
import csv
import hashlib
import os
import subprocess
from typing import NamedTuple


class Run(NamedTuple):
    exit_code: int
    report: str
    pairs: list | None = None


def rows_of(file):
    with open(file, encoding="utf-8") as lines:
        return list(csv.DictReader(lines))


def run(*options, file="farms.csv", timeout=None):
    """The program has to get as far as its report, with no complaint."""
    command = [os.environ["PROGRAM"], file, *options]
    done = subprocess.run(command, capture_output=True, encoding="utf-8", timeout=timeout)
    assert done.returncode in (0, 1) and not done.stderr, done
    return Run(done.returncode, done.stdout)


def run_with_pairs(*options):
    done = run("--pairs", "pairs.csv", *options)
    return done._replace(pairs=rows_of("pairs.csv"))


def run_awk(script, *inputs, output="farms.csv", **settings):
    """Runs one of this folder's awk scripts, with the settings as its variables."""
    variables = [f"-v{name}={value}" for name, value in settings.items()]
    command = ["awk", *variables, "-f", os.path.join(os.path.dirname(__file__), script), *inputs]
    with open(output, "w") as out:
        subprocess.run(command, stdout=out, check=True)


def lot(farm):
    """Of two farms that tie, the one with the lower lot comes first in the draw."""
    return hashlib.sha256(str(farm).encode()).digest()
