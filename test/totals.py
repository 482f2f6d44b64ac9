#!/usr/bin/env python3
"""Runs 100,000 indications through the built program with totals, and checks the report plainly."""
import bisect
import itertools
import random
import re
import sys

sys.dont_write_bytecode = True
import harness
import make_load

LAP = 31_416_000  # All sizes are in micrometres.
TOTALS = {"T1": (300_000, 100_000), "T2": (LAP, LAP * 12 // 100)}  # the stretch and the limit


def check(rows, by_size=make_load.RULES["acceptance"]):
    """Returns the exit code and the report. A search that's quadratic would run out of time."""
    totals = [{"length": 100, "within": 300}, {"percent": 12}]
    rules = {**make_load.RULES, "acceptance": {**by_size, "totals": totals}}
    run = harness.run(rules, rows, ending="", picture="weld.svg", timeout=20)
    return run.returncode, run.stdout


def measurer(arcs, within):
    """Returns a function that gives the flawed length of the stretch that starts at a position."""
    runs = []
    for start, end in sorted((start + lap, start + lap + length) for start, length in arcs for lap in (-LAP, 0, LAP)):
        if runs and start <= runs[-1][1]:
            runs[-1][1] = max(runs[-1][1], end)
        else:
            runs.append([start, end])
    ends = [end for _, end in runs]
    sums = [0, *itertools.accumulate(end - start for start, end in runs)]

    def before(position):
        done = bisect.bisect(ends, position)
        return sums[done] + (max(position - runs[done][0], 0) if done < len(runs) else 0)

    return lambda start: before(start % LAP + within) - before(start % LAP)


rows = make_load.numbered_weld(0).splitlines()[1:]
code, report = check(rows)
assert code == 1

arcs, rejected, cut_out = {}, set(), set()
for group in harness.groups_in(report):
    arcs[group.name] = group.box[:2]
    if group.result == "REJECTED":
        rejected.add(group.name)
        cut_out.update(group.ids)

reasons = re.findall(r"^(G\d+): (\S+) flawed in \S+ but (T\d)", report, re.MULTILINE)
reasons = {(name, total): harness.microns(flawed) for name, flawed, total in reasons}
too_large = rejected - {name for name, _ in reasons}

left = [arc for name, arc in arcs.items() if name not in rejected]
for total, (within, limit) in TOTALS.items():
    flawed, still_flawed = measurer(arcs.values(), within), measurer(left, within)
    found, start = max((flawed(start), -start) for start, _ in arcs.values())
    remaining = max(still_flawed(start) for start, _ in left)
    printed = [harness.microns(size) for size in re.search(rf"^{total} +all(.*)", report, re.MULTILINE)[1].split()]
    assert printed == [within, limit, found, -start if within < LAP else 0, remaining] and remaining <= limit, total

# A few groups' turns, with only the longer ones that were rejected gone. A worst stretch has an
# end at the end of a group.
rng = random.Random(1)
for own in rng.sample(sorted(rejected - too_large), 3) + rng.sample(sorted(arcs.keys() - rejected), 2):
    start, length = arcs[own]
    counting = [arc for name, arc in arcs.items() if name not in too_large and (arc[1] <= length or name not in rejected)]
    for total, (within, limit) in TOTALS.items():
        flawed = measurer(counting, within)
        starts = (end - back for at, size in counting for end in (at, at + size) for back in (0, within))
        worst = max(map(flawed, (at for at in starts if (start + length - at) % LAP <= length + within)))
        assert reasons.get((own, total)) == (worst if worst > limit else None), (own, total)

assert check(row for row in rows if row.split(",")[0] not in cut_out)[0] == 0, "one round should be enough"

# Equal groups in order around the pipe, and long ones above one another, each of its own length.
any_size = {"limits": [{"height": 100, "length": 31_416}]}
code, report = check((f"{i},{i * 0.3:.1f},0.2,{5 + i % 9},0.1" for i in range(100_000)), any_size)
assert report.startswith("REJECT: 100,000 groups")
code, report = check((f"{i},0,{(i + 1) / 100},{(i + 1) / 500},0.001" for i in range(50_000)), any_size)
assert report.startswith("REJECT: 40,000 groups")
