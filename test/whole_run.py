#!/usr/bin/env python3
"""Follows a large weld from its file to its report, which is further than the proofs reach."""
import random
import sys

sys.dont_write_bytecode = True
import harness

CIRCUMFERENCE, WALL = 3_000_000, 40_000  # All sizes are in micrometres.

RULES = {
    "pipe": {"circumference": CIRCUMFERENCE / 1000, "wall": WALL / 1000},
    "spacing": {"around": {"fixed": 0.2, "percent": 20, "of": "smaller"}, "through": {"fixed": 0.05}},
    "acceptance": {"limits": [{"height": 5, "length": 50}]},
    "repair": {"margin": 5},
}


def check(rows):
    """Returns the exit code, and each group's result and sizes by its ids. A size of None is blank."""
    run = harness.run(RULES, (harness.row(name, sizes) for name, sizes in rows.items()))
    found = harness.groups_in(run.stdout)
    groups = {frozenset(group.ids): (group.result, group.box) for group in found}
    listed = [name for group in found for name in group.ids]

    assert sorted(listed) == sorted(rows), "each indication should be listed once"
    for ids, (_, box) in groups.items():
        assert all(None in rows[name] if box is None else encloses(box, rows[name]) for name in ids), ids
    return run.returncode, groups


def encloses(box, flaw):
    (start, length, depth, height), (flaw_start, flaw_length, flaw_depth, flaw_height) = box, flaw
    return (
        (flaw_start - start) % CIRCUMFERENCE + flaw_length <= length
        and depth - height <= flaw_depth - flaw_height
        and flaw_depth <= depth
    )


def turned(sizes, shift):
    return [(sizes[0] + shift) % CIRCUMFERENCE, *sizes[1:]]


# The file is long enough to be fetched in several parts, and the flaws fill twenty screens.
rng = random.Random(1)
sound = {
    f"I{row}": [rng.randrange(CIRCUMFERENCE), rng.randint(100, 1500), rng.randint(400, WALL), rng.randint(50, 400)]
    for row in range(20_000)
}

code, groups = check(sound)
assert code == 0 and 10_000 < len(groups) < 19_000, "the weld should pass, and merge in part"

# One blank cell stops the pass, wherever it is in the file.
for row in [0, 63, 64, 19_999] + rng.sample(range(20_000), 4):
    name, sizes = f"I{row}", list(sound[f"I{row}"])
    sizes[row % 4] = None
    code, groups = check({**sound, name: sizes})
    assert code == 3 and groups[frozenset([name])] == ("UNMEASURED", None), name

# Ditto marks stop the check, however far apart they are in the file.
for first, second in [(0, 1), (0, 19_999), (9_000, 19_000), (19_998, 19_999)]:
    rows = [
        harness.row(name, sizes) + (',"' if row in (first, second) else ",slag")
        for row, (name, sizes) in enumerate(sound.items())
    ]

    run = harness.run(RULES, rows, header=f"{harness.HEADER},note")
    assert (run.returncode, run.stdout) == (2, "") and f"line {first + 2}: a quoted cell runs" in run.stderr, first

# One flaw that's too long rejects it, in any order and from any datum.
weld = {**sound, "long": [CIRCUMFERENCE - 20_000, 50_001, 20_000, 100]}
code, groups = check(weld)
assert code == 1 and [result for ids, (result, _) in groups.items() if "long" in ids] == ["REJECTED"]
for shift in [0, 20_000, rng.randrange(CIRCUMFERENCE)]:
    shuffled = {name: turned(weld[name], shift) for name in rng.sample(list(weld), len(weld))}
    expected = {ids: (result, turned(box, shift)) for ids, (result, box) in groups.items()}
    assert check(shuffled) == (1, expected), shift
