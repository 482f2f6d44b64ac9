#!/usr/bin/env python3
"""Checks that the reports and pictures of two full-size scans haven't changed, on 1 core or 4."""
import hashlib
import pathlib
import sys

sys.dont_write_bytecode = True
import harness
import make_load

# The SHA-256 of the report and then the picture. In weld 7, everything merges into one group.
EXPECTED = {
    0: "25e10d30462ad620ac74089ec875f261a84887d285b3b52109087ceae904d21c",
    7: "1fdbddddcfa6d770cb32551f93d1d432390636f21983c6b811cea55adecd60c3",
}

for number, expected in EXPECTED.items():
    rows = make_load.numbered_weld(number).splitlines()[1:]
    for cores in (1, 4):
        run = harness.run(make_load.RULES, rows, picture="weld.svg", cores=cores)
        assert run.returncode == 1, run.stderr
        found = hashlib.sha256(run.stdout.encode() + pathlib.Path("weld.svg").read_bytes()).hexdigest()
        assert found == expected, f"weld {number} differs on {cores} cores"
