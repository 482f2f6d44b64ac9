#!/usr/bin/env python3
"""Checks two full-size scans against what the program gave before it was tuned."""
import hashlib
import json
import os
import pathlib
import re
import subprocess
import sys

sys.dont_write_bytecode = True
sys.path.insert(0, str(pathlib.Path(__file__).resolve().parent.parent / "bench"))
import make_load

GROUP_NAME = re.compile(rb"<text [^>]*>G\d+</text>\n")

# The SHA-256 of the report and the picture without its groups' names, and then of those names, which
# have been placed anew since. In weld 7, everything merges into one group.
EXPECTED = {
    0: [
        "07e22a07e4154a8b04c9d77a10c75f7aa6d22eb393f48d0df3f985db89ab9c9b",
        "b708bc44a8bddaa017a60f1d89d56896e553a072f6fa555a58fdec5b0e61d23f",
    ],
    7: [
        "7efdf44ab2a731504fa9e42ec1830cd72645475ee4a8941521e34f6169520203",
        "b3b6aeaa3f262f69b35797695698c34a2a37016c9e9329cb8ebadeb4e25d5117",
    ],
}

pathlib.Path("rules.json").write_text(json.dumps(make_load.RULES))
for number, expected in EXPECTED.items():
    pathlib.Path("weld.csv").write_text(make_load.numbered_weld(number))
    for cores in ("1", "4"):
        run = subprocess.run(
            [os.environ["PROGRAM"], "rules.json", "weld.csv", "--svg", "weld.svg"],
            capture_output=True,
            env={**os.environ, "STET_CORES": cores},
        )
        assert run.returncode == 1, run.stderr
        picture = pathlib.Path("weld.svg").read_bytes()
        parts = run.stdout + GROUP_NAME.sub(b"", picture), b"".join(GROUP_NAME.findall(picture))
        found = [hashlib.sha256(part).hexdigest() for part in parts]
        assert found == expected, f"weld {number} differs on {cores} cores"
