"""What the scripts in this folder share. Times are the processor's, so other work on the machine
doesn't count.
"""
import collections
import os
import resource
import subprocess

Run = collections.namedtuple("Run", "blocks depth value seconds megabytes")


def run(model, *options, limit=60):
    """Plans a model with the built program, $PROGRAM, which is stopped after `limit` seconds. Returns
    the three numbers that it prints, its time and its memory."""
    child = subprocess.Popen(
        [os.environ["PROGRAM"], model, *options, "--out", "results"],
        stdout=subprocess.PIPE, preexec_fn=lambda: resource.setrlimit(resource.RLIMIT_CPU, (limit, limit)))
    _, status, usage = os.wait4(child.pid, 0)
    assert status == 0, f"{model} {' '.join(options)} failed, or took over {limit} s"
    printed = [float(line.split()[-1]) for line in child.stdout]
    return Run(*printed, usage.ru_utime + usage.ru_stime, usage.ru_maxrss / 1024)
