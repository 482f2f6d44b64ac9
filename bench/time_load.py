"""Times builds on the day that make_load.py wrote, taking turns, and checks that they agree.

    python3 bench/time_load.py FOLDER ROUNDS PROGRAM...

Each weld counts with its best time, since a shared machine only ever adds to it.
The report and the picture go to files in FOLDER.
"""
import hashlib
import os
import pathlib
import statistics
import subprocess
import sys
import time

folder, rounds, programs = pathlib.Path(sys.argv[1]), int(sys.argv[2]), sys.argv[3:]
welds = sorted(folder.glob("weld*.csv"))
report, picture, peak = folder / "out.txt", folder / "out.svg", folder / "out.peak"


def run(command, number):
    """Returns the milliseconds that one weld took. Every other weld is drawn."""
    report.unlink(missing_ok=True)
    picture.unlink(missing_ok=True)
    arguments = [folder / "rules.json", welds[number]] + (["--svg", picture] if number % 2 else [])
    with open(report, "wb") as output:
        start = time.perf_counter()
        subprocess.run(command + arguments, stdout=output)
        return (time.perf_counter() - start) * 1000


def digests():
    return [hashlib.sha256(path.read_bytes()).digest() for path in (report, picture) if path.exists()]


# The first round compares the outputs, and takes each run's peak memory.
megabytes, expected = {program: [] for program in programs}, {}
for program in programs:
    for number in range(len(welds)):
        run(["/usr/bin/time", "-q", "-f", "%M", "-o", peak, program], number)
        megabytes[program].append(int(peak.read_text()) / 1024)
        assert expected.setdefault(number, digests()) == digests(), f"{program} differs on {welds[number]}"

times = {program: [[] for _ in welds] for program in programs}
for _ in range(rounds):
    for number in range(len(welds)):
        for program in programs:
            times[program][number].append(run([program], number))

for program in programs:
    each = [min(runs) for runs in times[program]]
    parts = [
        f"{name} {statistics.median(each[part]):.1f} ms {statistics.median(megabytes[program][part]):.1f} MB"
        for name, part in (("report", slice(0, None, 2)), ("drawn", slice(1, None, 2)), ("crowded", slice(7, 8)))
    ]
    print(f"{os.path.basename(program)}: day {sum(each):.0f} ms, " + ", ".join(parts))
