"""Times a build on the load: python3 bench/time_load.py FOLDER PROGRAM [RUNS]

It prints each deposit's best time, its peak memory, and a digest of the result files, so that two
builds can be seen to agree. bench/make_load.py writes the load.
"""
import hashlib
import os
import subprocess
import sys
import time

folder, program = sys.argv[1:3]
runs = int(sys.argv[3]) if sys.argv[3:] else 3


def run(deposit):
    start = time.monotonic()
    child = subprocess.Popen(
        [program, f"{folder}/{deposit}.csv", "--block-size", "10", "--slopes", "N=38,E=45,S=50,W=42",
         "--boundary", f"{folder}/property.csv", "--setback", "50", "--out", f"{folder}/results"],
        stdout=subprocess.DEVNULL)
    _, status, usage = os.wait4(child.pid, 0)
    assert status == 0
    return time.monotonic() - start, usage.ru_maxrss // 1024


for deposit in ["massive", "seam", "pods", "lean"]:
    seconds, megabytes = min(run(deposit) for _ in range(runs))
    digest = hashlib.sha256()
    for name in ["blocks.csv", "depth.asc", "summary.txt"]:
        with open(f"{folder}/results/{name}", "rb") as result:
            while piece := result.read(1 << 20):
                digest.update(piece)
    print(f"{deposit:8}{seconds:7.3f} s {megabytes:5} MB  {digest.hexdigest()[:12]}")
