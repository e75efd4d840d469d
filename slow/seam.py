#!/usr/bin/env python3
"""Times the built program, $PROGRAM, on the thin seam of bench/ with no boundary. No slope may take
more than eight times as long as 45 degrees does with the boundary. Times are the processor's, so other
work on the machine doesn't count. It needs `stet build`'s program, and runs in an empty folder.
"""
import math
import os
import resource
import subprocess
import sys

subprocess.run([sys.executable, os.path.dirname(os.path.abspath(__file__)) + "/../bench/make_load.py", ".", "seam"],
               check=True)


def run(slopes, *options, limit=60):
    """Returns the number of blocks to dig, and the seconds that it took."""
    child = subprocess.Popen(
        [os.environ["PROGRAM"], "seam.csv", "--block-size", "10", "--slopes", slopes, "--out", "results", *options],
        stdout=subprocess.PIPE, preexec_fn=lambda: resource.setrlimit(resource.RLIMIT_CPU, (limit, limit)))
    _, status, usage = os.wait4(child.pid, 0)
    assert status == 0, f"--slopes {slopes} failed, or took over {limit} s"
    return int(child.stdout.readline().split()[-1]), usage.ru_utime + usage.ru_stime


count, seconds = run("45", "--boundary", "property.csv", "--setback", "50")
assert count == 1474909
limit = math.ceil(8 * seconds)

assert run("45", limit=limit)[0] == 1688952
assert run("25", limit=limit)[0] == 0

for slopes in ["5", "10", "15", "20", "30", "35", "40", "50", "60", "75", "90", "N=38,E=45,S=50,W=42", "E=25,W=50"]:
    run(slopes, limit=limit)
