"""Runs the built program on a weld, and reads its table of groups. The Python scripts share this."""
import json
import os
import pathlib
import re
import subprocess
import sys
from typing import NamedTuple

sys.path.append(str(pathlib.Path(__file__).resolve().parent.parent / "bench"))  # for make_load

HEADER = "id,position,length,depth,height"


class Group(NamedTuple):
    name: str
    box: list | None  # The position, length, depth and height in micrometres, unless it's unmeasured.
    result: str
    ids: list


def microns(text):
    return round(float(text) * 1000)


def row(name, sizes):
    """Returns a line of an indications file. The sizes are in micrometres, and None is a blank."""
    return ",".join([str(name), *(" " if size is None else str(size / 1000) for size in sizes)])


def run(rules, rows, header=HEADER, ending="\n", picture=None, cores=None, timeout=None):
    """Checks a weld whose last row has this ending, and returns the finished process."""
    pathlib.Path("rules.json").write_text(json.dumps(rules))
    pathlib.Path("weld.csv").write_text("\n".join([header, *rows]) + ending)
    command = [os.environ["PROGRAM"], "rules.json", "weld.csv", *(["--svg", picture] if picture else [])]
    env = {**os.environ, "STET_CORES": str(cores)} if cores else None
    done = subprocess.run(command, capture_output=True, env=env, timeout=timeout)

    # text=True would hide a CR in the output.
    done.stdout, done.stderr = done.stdout.decode(), done.stderr.decode()
    return done


def groups_in(report):
    groups = []
    for line in re.findall(r"^G\d+ .*", report, re.MULTILINE):
        name, start, _, *sizes, result, ids = line.split(maxsplit=7)
        box = None if start == "?" else [microns(size) for size in (start, *sizes)]
        groups.append(Group(name, box, result, ids.split(", ")))
    return groups
