#!/usr/bin/env python3
"""Plans a deposit at twenty price factors with the built program, $PROGRAM, and again in a plain run
on each factor's values. Each of those has to dig just the blocks that shells.csv gives that factor or
a lower one, and match its row in pits.csv. One of them has to match --map-file too. It prints both
times, and runs in an empty folder.

The model is 80 by 80 by 25 blocks. For another, give the width, the number of levels and the slopes.
"""
import filecmp
import math
import os
import random
import subprocess
import sys
import time

WIDTH, LEVELS = map(int, sys.argv[1:3]) if sys.argv[1:] else (80, 25)
SLOPES = sys.argv[3] if sys.argv[3:] else "N=38,E=45,S=50,W=42"


def run(model, folder, *options):
    start = time.monotonic()
    subprocess.run([os.environ["PROGRAM"], model, "--block-size", "10", "--slopes", SLOPES, "--out", folder,
                    *options], check=True, stdout=subprocess.DEVNULL)
    return time.monotonic() - start


def lines(path):
    with open(path) as file:
        return file.read().splitlines()


# The amounts are in cents, so a factor in tenths needs no rounding.
rng, blocks = random.Random(1), []
for k in range(LEVELS):
    for j in range(WIDTH):
        for i in range(WIDTH):
            u, v, w = i / WIDTH, j / WIDTH, k / LEVELS
            if w < 0.93 + 0.07 * math.sin(9 * u) * math.cos(7 * v):
                off = ((u - 0.5) / 0.25) ** 2 + ((v - 0.5) / 0.2) ** 2 + ((w - 0.45) / 0.35) ** 2
                revenue = round(6_000_000 * (0.02 + math.exp(-off)) * rng.lognormvariate(-0.18, 0.6))
                center = f"{512_005 + 10 * i},{7_034_005 + 10 * j},{605 + 10 * k}"
                blocks.append((center, revenue, rng.randint(1_300_000, 1_400_000), 600_000 + 3000 * (LEVELS - k)))

with open("model.csv", "w") as model:
    model.write("x,y,z,rev,mill,mine\n")
    model.writelines(f"{center},{rev / 100},{mill / 100},{mine / 100}\n" for center, rev, mill, mine in blocks)

together = run("model.csv", "nested", "--economics", "rev,mill,mine", "--factors", "0.1:2:0.1",
               "--map-factor", "1.3", "--map-file", "maps/final.asc")
rows = [row.split(",") for row in lines("nested/pits.csv")[1:]]
shells = [row.rsplit(",", 2) for row in lines("nested/shells.csv")[1:]]
assert len(rows) == 20 and len({row[1] for row in rows}) > 5

apart = 0
for tenths, (factor, count, _, _, _, depth, value_at_factor, value) in enumerate(rows, 1):
    with open("plain.csv", "w") as model:
        model.write("x,y,z,value\n")
        model.writelines(f"{center},{(max(tenths * rev - 10 * mill, 0) - 10 * mine) / 1000}\n"
                         for center, rev, mill, mine in blocks)

    apart += run("plain.csv", "plain")
    pit = [shell for shell in shells if float(shell[2]) <= float(factor)]
    assert [shell[0] for shell in pit] == [row.rsplit(",", 1)[0] for row in lines("plain/blocks.csv")[1:]], factor
    assert [count, depth, value_at_factor] == [line.split()[-1] for line in lines("plain/summary.txt")], factor
    assert sum(round(100 * float(shell[1])) for shell in pit) == round(100 * float(value)), factor
    if tenths == 10:
        for name in ["blocks.csv", "depth.asc", "summary.txt"]:
            assert lines(f"nested/{name}") == lines(f"plain/{name}"), name
    if tenths == 13:
        assert filecmp.cmp("maps/final.asc", "plain/depth.asc", shallow=False)
        assert lines("maps/final.asc") != lines("nested/depth.asc")

print(f"{len(blocks)} blocks at 20 factors in {together:.1f} s, and in 20 runs in {apart:.1f} s")
