#!/usr/bin/env python3
"""However the pairs file is named and the output is redirected, a run that exits with 0 or 1 has
written its whole report."""
import itertools
import os
import pathlib
import subprocess

FARMS = pathlib.Path(__file__).parent.parent / "examples" / "farms.csv"
OPTIONS = {0: ["--reuse", "2", "--max-distance", "1"], 1: []}
EARLIER = b"an earlier report\n"

SAME_FILE = ["out", "./out", "folder/../out", os.path.abspath("out"), "soft", "hard"]
STANDARD_OUTPUT = ["/dev/stdout", "/dev/fd/1", "/proc/self/fd/1", "stream"]

os.mkdir("folder")
os.symlink("out", "soft")
os.symlink("/dev/stdout", "stream")
out, saved = pathlib.Path("out"), pathlib.Path("pairs.csv")
out.touch()
os.link("out", "hard")


def run(code, pairs, stdout, inherited=()):
    command = [os.environ["PROGRAM"], FARMS, *OPTIONS[code], "--pairs", pairs]
    return subprocess.run(command, stdout=stdout, stderr=subprocess.PIPE, pass_fds=inherited)


for code in OPTIONS:
    report = run(code, saved, subprocess.PIPE).stdout
    pairs = saved.read_bytes()
    assert report.startswith(b"Farms\n") and pairs.startswith(b"farm,district,")

    # These are the shell's > and >>.
    for name, mode in itertools.product(SAME_FILE + STANDARD_OUTPUT + [saved], ["wb", "ab"]):
        print(code, name, mode, flush=True)
        out.write_bytes(EARLIER)
        saved.write_bytes(b"")
        kept = EARLIER if mode == "ab" else b""
        with open(out, mode) as stdout:
            result = run(code, name, stdout)

        found = (result.returncode, result.stderr, out.read_bytes())
        if name in SAME_FILE:
            assert found == (2, b"farm-match: --pairs would overwrite the report\n", kept), found
        elif name in STANDARD_OUTPUT:
            assert found == (code, b"", kept + pairs + report), found
        else:
            assert found == (code, b"", kept + report) and saved.read_bytes() == pairs, found

    with open(out, "wb") as stdout:
        assert run(code, f"/dev/fd/{stdout.fileno()}", stdout, [stdout.fileno()]).returncode == 2

    for name in STANDARD_OUTPUT:
        result = run(code, name, subprocess.PIPE)
        assert (result.returncode, result.stdout) == (code, pairs + report), name

    # Only a regular file can be overwritten.
    assert run(code, "/dev/null", subprocess.DEVNULL).returncode == code
    with open("/dev/full", "wb") as stdout:
        assert run(code, saved, stdout).returncode == 3
