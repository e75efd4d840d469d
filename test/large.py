#!/usr/bin/env python3
"""Plans a hilly deposit with the built program, $PROGRAM, and checks the files that it writes
against the input, with none of its code. It runs in an empty folder.

The model is 200 by 200 by 50 blocks. For another size, give the width and the number of levels.
"""
import math
import os
import random
import subprocess
import sys
import time

WIDTH, LEVELS = map(int, sys.argv[1:]) if sys.argv[1:] else (200, 50)
SIDE, BENCH, SETBACK = 12, 10, 40
WEST, SOUTH = 500_000, 7_000_000
ANGLES = [38, 45, 50, 42, 38]  # North, east, south, west and north again.

# The property is a diamond, whose corners are this far from the model's middle.
RADIUS = 0.42 * WIDTH * SIDE
MIDDLE = (WIDTH - 1) / 2

rng = random.Random(1)
columns = {}
with open("model.csv", "w") as model:
    model.write("x,y,z,value\n")
    for j in range(WIDTH):
        for i in range(WIDTH):
            u, v = i / WIDTH, j / WIDTH
            height = round(LEVELS * (0.9 + 0.1 * math.sin(9 * u) * math.cos(7 * v)))
            cents = columns[i, j] = []
            for k in range(height):
                w = k / LEVELS
                off_vein = ((u - 0.45 - 0.2 * w) / 0.07) ** 2 + ((v - 0.5) / 0.25) ** 2
                grade = 9 * math.exp(-off_vein - ((w - 0.4) / 0.3) ** 2) * rng.expovariate(1)
                cents.append(round(max(grade - 1.5, -1) * 500_000))
                model.write(f"{WEST + i * SIDE},{SOUTH + j * SIDE},{k * BENCH},{cents[k] / 100}\n")

with open("line.csv", "w") as line:
    line.write("x,y\n")
    for x, y in [(0, RADIUS), (RADIUS, 0), (0, -RADIUS), (-RADIUS, 0), (0, RADIUS)]:
        line.write(f"{WEST + MIDDLE * SIDE + x},{SOUTH + MIDDLE * SIDE + y}\n")

start = time.monotonic()
printed = subprocess.check_output(
    [os.environ["PROGRAM"], "model.csv", "--block-size", f"{SIDE},{SIDE},{BENCH}",
     "--slopes", "N=38,E=45,S=50,W=42", "--boundary", "line.csv", "--setback", str(SETBACK),
     "--out", "results"], text=True)
print(f"{sum(map(len, columns.values()))} blocks in {time.monotonic() - start:.1f} s\n{printed}")

# Each listed block is the highest that's left in its column, and they add up to the total.
floors = {place: len(cents) for place, cents in columns.items()}
total = 0
for row in open("results/blocks.csv").read().splitlines()[1:]:
    x, y, z, value = row.split(",")
    place = ((int(x) - WEST) / SIDE, (int(y) - SOUTH) / SIDE)
    floors[place] -= 1
    assert int(z) == floors[place] * BENCH, row
    assert round(float(value) * 100) == columns[place][floors[place]], row
    total += columns[place][floors[place]]
assert total > 0 and round(float(printed.split()[-1]) * 100) == total

depths = [row.split() for row in reversed(open("results/depth.asc").read().splitlines()[6:])]
for (i, j), floor in floors.items():
    assert int(depths[j][i]) == (len(columns[i, j]) - floor) * BENCH, (i, j)

# The pit comes up to the setback, and no corner of a block is in it.
dug = [place for place, floor in floors.items() if floor < len(columns[place])]
furthest = max(abs(i - MIDDLE) + abs(j - MIDDLE) + 1 for i, j in dug) * SIDE
assert SETBACK <= (RADIUS - furthest) / math.sqrt(2) < SETBACK + SIDE

# From the lowest block that's dug in a column, no block that stays is seen above the limit.
for i, j in rng.sample(dug, 100):
    for (other_i, other_j), floor in floors.items():
        rise = (floor - 1 - floors[i, j]) * BENCH
        if rise > 0:
            east, north = (other_i - i) * SIDE, (other_j - j) * SIDE
            quarter, share = divmod(math.degrees(math.atan2(east, north)) % 360 / 90, 1)
            limit = ANGLES[int(quarter)] * (1 - share) + ANGLES[int(quarter) + 1] * share
            assert math.degrees(math.atan2(rise, math.hypot(east, north))) <= limit, (i, j)
