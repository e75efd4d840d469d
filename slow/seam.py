#!/usr/bin/env python3
"""Times the built program, $PROGRAM, on the thin seam of bench/ with no boundary. No slope may take
more than eight times as long as 45 degrees does with the boundary. It needs `stet build`'s
program, and runs in an empty folder.
"""
import math
import os
import subprocess
import sys

import timing

subprocess.run([sys.executable, os.path.dirname(os.path.abspath(__file__)) + "/../bench/make_load.py", ".", "seam"],
               check=True)


def plan(slopes, *options, limit=60):
    return timing.run("seam.csv", "--block-size", "10", "--slopes", slopes, *options, limit=limit)


bounded = plan("45", "--boundary", "property.csv", "--setback", "50")
assert bounded.blocks == 1474909
limit = math.ceil(8 * bounded.seconds)

assert plan("45", limit=limit).blocks == 1688952
assert plan("25", limit=limit).blocks == 0

for slopes in ["5", "10", "15", "20", "30", "35", "40", "50", "60", "75", "90", "N=38,E=45,S=50,W=42", "E=25,W=50"]:
    plan(slopes, limit=limit)
