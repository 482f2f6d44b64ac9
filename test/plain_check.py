#!/usr/bin/env python3
"""Compares the built program, whose vector instructions are the real ones, with a plain check."""
import itertools
import random
import sys

sys.dont_write_bytecode = True
import harness

CIRCUMFERENCE, WALL = 1_916_000, 19_100  # All sizes are in micrometres.


def bridges(spacing, gap, a, b):
    twice_size = {"smaller": 2 * min(a, b), "larger": 2 * max(a, b), "mean": a + b}[spacing["of"]]
    return gap <= spacing["fixed"] * 1000 or gap * 200 <= twice_size * spacing["percent"]


def merged(a, b, spacings):
    """Returns the box around two boxes, if they interact with b on some lap of the unrolled weld."""
    (start, end, top, bottom), (b_start, b_end, b_top, b_bottom) = a, b
    depth_gap = max(top, b_top) - min(bottom, b_bottom)
    if not bridges(spacings["through"], depth_gap, bottom - top, b_bottom - b_top):
        return None
    for lap in (0, -CIRCUMFERENCE, CIRCUMFERENCE):
        gap = max(start, b_start + lap) - min(end, b_end + lap)
        if bridges(spacings["around"], gap, end - start, b_end - b_start):
            left = min(start, b_start + lap)
            length = max(end, b_end + lap) - left
            left %= CIRCUMFERENCE
            if bridges(spacings["around"], CIRCUMFERENCE - length, length, length):
                left, length = 0, CIRCUMFERENCE
            return left, left + length, min(top, b_top), max(bottom, b_bottom)
    return None


def plain_groups(flaws, spacings):
    waiting, done = [(box, [index]) for index, box in enumerate(flaws)], []
    while waiting:
        box, members = waiting.pop()
        for other in done:
            if both := merged(box, other[0], spacings):
                done.remove(other)
                waiting.append((both, members + other[1]))
                break
        else:
            done.append((box, members))
    return sorted((box, sorted(members)) for box, members in done)


def program_groups(flaws, spacings):
    pipe = {"circumference": CIRCUMFERENCE / 1000, "wall": WALL / 1000}
    rules = {"pipe": pipe, "spacing": spacings, "acceptance": {"limits": []}, "repair": {}}
    rows = [
        harness.row(index, (start, end - start, bottom, bottom - top))
        for index, (start, end, top, bottom) in enumerate(flaws)
    ]

    run = harness.run(rules, rows)
    assert run.returncode == 1, run.stderr
    groups = []
    for group in harness.groups_in(run.stdout):
        assert group.result == "REJECTED", group
        start, length, depth, height = group.box
        groups.append(((start, start + length, depth - height, depth), sorted(map(int, group.ids))))
    return sorted(groups)


rng = random.Random(1)
for around, through in itertools.product(["smaller", "larger", "mean"], repeat=2):
    spacings = {
        "around": {"fixed": 0.5, "percent": rng.choice([20, 25, 33]), "of": around},
        "through": {"fixed": 0.1, "percent": rng.choice([20, 25, 33]), "of": through},
    }

    # Sizes on a coarse grid make gaps of exactly the spacing common.
    flaws = []
    for _ in range(900):
        start, top = rng.randrange(0, CIRCUMFERENCE, 500), rng.randrange(0, WALL - 1000, 100)
        flaws.append((start, start + rng.randrange(500, 4000, 500), top, top + rng.randrange(100, 800, 100)))

    expected = plain_groups(flaws, spacings)
    assert 128 < len(expected) < 850, "the weld should merge in part, and fill several blocks"
    assert program_groups(flaws, spacings) == expected, spacings

# A weld that fills several screens. Long thin flaws join those of different screens, and some of
# them cross the datum.
for basis in ["smaller", "larger", "mean"]:
    spacings = {
        "around": {"fixed": 0.5, "percent": 10, "of": basis},
        "through": {"fixed": 0, "percent": 10, "of": basis},
    }

    flaws = []
    for index in range(2600):
        start, top = rng.randrange(0, CIRCUMFERENCE, 500), rng.randrange(0, WALL - 100, 40)
        length = rng.randrange(500, 400_000 if index % 20 == 0 else 4000, 500)
        flaws.append((start, start + length, top, top + rng.randrange(1, 6)))

    expected = plain_groups(flaws, spacings)
    assert 2048 < len(expected) < 2580, "the weld should merge in part, and fill several screens"
    assert program_groups(flaws, spacings) == expected, spacings
