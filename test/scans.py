#!/usr/bin/env python3
"""Checks two full-size scans against what the program gave before it was tuned."""
import hashlib
import json
import os
import pathlib
import subprocess
import sys

sys.dont_write_bytecode = True
sys.path.insert(0, str(pathlib.Path(__file__).resolve().parent.parent / "bench"))
import make_load

# The SHA-256 of the report and then the picture. In weld 7, everything merges into one group.
EXPECTED = {
    0: "e43d9e0228819d568ea4c2f944beb4a3d141e90fb73c1ac127367229770f15c5",
    7: "1fdbddddcfa6d770cb32551f93d1d432390636f21983c6b811cea55adecd60c3",
}

pathlib.Path("rules.json").write_text(json.dumps(make_load.RULES))
for number, expected in EXPECTED.items():
    pathlib.Path("weld.csv").write_text(make_load.numbered_weld(number))
    for cores in ("1", "4"):
        run = subprocess.run(
            [os.environ["PROGRAM"], "rules.json", "weld.csv", "--svg", "weld.svg"],
            capture_output=True,
            env={**os.environ, "STET_CORES": cores},
        )
        assert run.returncode == 1, run.stderr
        found = hashlib.sha256(run.stdout + pathlib.Path("weld.svg").read_bytes()).hexdigest()
        assert found == expected, f"weld {number} differs on {cores} cores"
