#!/usr/bin/env python3
"""Runs the built program on one page with 300,000 labels, and finds each on it by its text.

None may be nearer to another's point than to its own. Trying every point for every label would take
far longer than the time that's allowed.
"""
import math
import os
import pathlib
import random
import re
import subprocess

SIDE, COUNT = 2000, 300_000

rng = random.Random(5)
points = {}
for number in range(COUNT):
    text = "".join(chr(0x2801 + number // 63**place % 63) for place in range(4))
    points[text] = rng.randrange(SIDE), rng.randrange(SIDE)

lines = (f"{2 * column} {3 * line} {text}\n" for text, (column, line) in points.items())
pathlib.Path("labels").write_text("".join(lines), encoding="utf-8")
blank = f"P4 {2 * SIDE} {3 * SIDE}\n".encode() + bytes(2 * SIDE // 8 * 3 * SIDE)
command = [os.environ["PROGRAM"], "-", "--labels=labels", f"--width={SIDE}", f"--height={SIDE}"]
done = subprocess.run(command, input=blank, capture_output=True, timeout=30)
assert done.returncode == 1, "some labels have no room"

named, placed = set(points.values()), []
for line, cells in enumerate(done.stdout.decode().split("\n")):
    for found in re.finditer("[\u2801-\u283f]+", cells):
        first, last = found.start(), found.end() - 1

        def distance(point):
            return max(first - point[0], point[0] - last, 0) ** 2 + (line - point[1]) ** 2

        own = distance(points[found[0]])
        radius = math.isqrt(own)
        for y in range(line - radius, line + radius + 1):
            for x in range(first - radius, last + radius + 1):
                assert (x, y) not in named or distance((x, y)) >= own
        placed.append(found[0])

unplaced = re.findall(r"^unplaced label (\S+)", done.stderr.decode(), re.MULTILINE)
assert sorted(placed + unplaced) == sorted(points) and len(placed) > len(unplaced)
