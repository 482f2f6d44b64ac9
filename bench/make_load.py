"""Writes a made-up day of scans into a folder: rules.json, and weld00.csv to weld19.csv.

    python3 bench/make_load.py FOLDER

Each weld has about 100,000 indications, apart from weld07.csv, whose 300,000 merge into one group.
"""
import json
import pathlib
import random
import sys

CIRCUMFERENCE, WALL = 3_141_600, 10_000  # All sizes are in hundredths of a millimetre.

RULES = {
    "pipe": {"circumference": CIRCUMFERENCE // 100, "wall": WALL // 100},
    "spacing": {
        "around": {"fixed": 0.5, "percent": 100, "of": "smaller"},
        "through": {"percent": 50, "of": "smaller"},
    },
    "acceptance": {
        "limits": [{"height": 1, "length": 50}, {"height": 2, "length": 25}, {"height": 3, "length": 10}],
        "surface": {"ligament": 1, "limits": [{"height": 1.3, "length": 10}]},
    },
    "repair": {"margin": 25, "min_length": 75, "join_within": 50},
}


def scattered(rng, height):
    return rng.randrange(CIRCUMFERENCE), rng.randint(height, WALL)


def clustered(rng, height, cluster):
    start, top = cluster
    return (start + rng.randrange(2000)) % CIRCUMFERENCE, top + rng.randint(height, 400)


def weld(rng, count):
    clusters = [(rng.randrange(CIRCUMFERENCE), rng.randrange(WALL - 400)) for _ in range(count // 500)]
    clusters.append((CIRCUMFERENCE - 1000, WALL // 2))
    lines = ["id,position,length,depth,height"]
    for row in range(count):
        length, height = rng.randint(20, 150), rng.randint(10, 40)
        in_cluster = rng.randrange(10) == 0
        position, depth = clustered(rng, height, rng.choice(clusters)) if in_cluster else scattered(rng, height)
        lines.append(f"I{row + 1}," + ",".join(f"{size / 100:.2f}" for size in (position, length, depth, height)))
    return "\n".join(lines) + "\n"


def numbered_weld(number):
    rng = random.Random(number)
    return weld(rng, 300_000 if number == 7 else rng.randint(98_000, 102_000))


if __name__ == "__main__":
    folder = pathlib.Path(sys.argv[1])
    folder.mkdir(parents=True, exist_ok=True)
    (folder / "rules.json").write_text(json.dumps(RULES, indent=2))
    for number in range(20):
        (folder / f"weld{number:02}.csv").write_text(numbered_weld(number))
