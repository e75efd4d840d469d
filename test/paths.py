#!/usr/bin/env python3
"""Runs the built program, $PROGRAM, with its inputs and results behind every kind of link, and its
folder spelled in many ways. The system says which file a path is. A run has to be refused just if a
result is an input, or the map is either, and otherwise has to give what a plain run does. No other
file may change. It runs in an empty folder.
"""
import itertools
import os
import shutil
import subprocess

RESULTS = ["blocks.csv", "depth.asc", "summary.txt", "pits.csv", "shells.csv"]
TEXTS = {"model.csv": "x,y,z,rev,mill,mine\n0,0,10,9,0,1\n0,0,0,3,0,2\n",
         "line.csv": "x,y\n-9,-9\n9,-9\n9,9\n-9,9\n-9,-9\n", "old.asc": "old\n"}
TOP = os.path.abspath("top")


def lay_out():
    """Starts again in top/job, which has files of its own, and links to those in top/data."""
    os.chdir(os.path.dirname(TOP))
    shutil.rmtree(TOP, ignore_errors=True)
    for folder in ["data", "job", "job/results"]:
        os.makedirs(f"{TOP}/{folder}")
        for name, text in TEXTS.items():
            with open(f"{TOP}/{folder}/{name}", "w") as file:
                file.write(text)
    os.chdir(f"{TOP}/job")
    os.symlink("results", "linked")
    for folder in [".", "results"]:
        os.symlink(f"{TOP}/data", f"{folder}/data")
        for name in TEXTS:
            os.symlink(os.path.relpath(f"../data/{name}", folder), f"{folder}/to_{name}")


def contents():
    found = {}
    for folder, subfolders, names in os.walk(TOP):
        for path in (f"{folder}/{name}" for name in subfolders + names):
            if os.path.islink(path):
                found[path] = ("link", os.readlink(path))
            elif os.path.isfile(path):
                with open(path) as file:
                    found[path] = file.read()
    return found


def run(model, line, out, *options):
    return subprocess.run(
        [os.environ["PROGRAM"], model, "--boundary", line, "--setback", "0", "--block-size", "10", "--slopes", "90",
         "--economics", "rev,mill,mine", "--factors", "0.5", "--out", out, *options], capture_output=True, text=True)


lay_out()
PRINTED = run("model.csv", "line.csv", "plain").stdout
PLAIN = {name: contents()[f"{TOP}/job/plain/{name}"] for name in RESULTS}

# The pit is two blocks deep at factor 1, and one at 0.5.
HALF_MAP = PLAIN["depth.asc"].removesuffix("20\n") + "10\n"


def check(inputs, out, *options, is_bad_map=False, map_at=None):
    """`map_at` is where the map of factor 0.5 has to end up."""
    results = {f"{os.path.realpath(out)}/{name}": text for name, text in PLAIN.items()}
    is_refused = is_bad_map or any(
        os.path.exists(path) and os.path.samefile(path, given) for path in results for given in inputs)
    if map_at:
        results[os.path.abspath(map_at)] = HALF_MAP
    before = contents()
    done = run(*inputs, out, *options)
    case = (inputs, out, options, {path: before.get(path) for path in results}, done.stderr)
    assert (done.returncode, done.stdout) == ((2, "") if is_refused else (0, PRINTED)), case
    assert is_refused or not done.stderr, case
    assert contents() == (before if is_refused else before | results), case


def check_map(factor, path, out, **expected):
    check(["model.csv", "line.csv"], out, "--map-factor", factor, "--map-file", path, **expected)


OUTS = [".", "..", "results", "linked", "data", f"{TOP}/job/results"]
WAYS = ["", "to_", "data/", "../data/", "results/", "results/to_", "results/data/", "linked/to_"]

for out, way in itertools.product(OUTS, WAYS):
    lay_out()
    check([f"{way}model.csv", f"{way}line.csv"], out)

# However a folder is spelled, it's the same folder, whether or not it's there yet.
ENDS = ["/", "/.", "/./", "/./.", "//.", "/.//."]
for out, end, model in itertools.product(OUTS + ["new", "new/./er"], ENDS, ["model.csv", "results/pits.csv"]):
    lay_out()
    shutil.copy("model.csv", "results/pits.csv")
    os.symlink("../../data/old.asc", "results/depth.asc")
    check([model, "line.csv"], out + end)

# What a result may be a link to, from top/job/results.
TARGETS = [way + name for way in ["", "../../data/", "../to_", "data/"] for name in TEXTS]
TARGETS += ["gone", "../../gone", "../../gone/too", "../../data", os.devnull]

for at, (target, way) in enumerate(itertools.product(TARGETS, ["results/", "to_", "../data/"])):
    lay_out()
    os.symlink(target, f"results/{RESULTS[at % 5]}")
    check([f"{way}model.csv", f"{way}line.csv"], OUTS[2 + at % 2])

# An input may itself be a link to a result, either soft or hard.
for link in [os.symlink, os.link]:
    lay_out()
    shutil.copy("model.csv", "results/blocks.csv")
    link("results/blocks.csv", "linked.csv")
    check(["linked.csv", "line.csv"], "results")

# The map goes where it's told to, by a link or in folders that have to be made.
for path in ["new/../a.asc", "maps/2027/a.asc", f"{TOP}/job/full path/a,b", "new/maps/depth.asc", "latest.asc"]:
    lay_out()
    os.symlink("elsewhere.asc", "latest.asc")
    check_map("0.5", path, "new", map_at=os.path.realpath(path))

# But no link takes it to an input, or to a result, even one that isn't there yet.
for path in ["soft.asc", "hard.asc", "first.asc", "second.asc", "folder/depth.asc", "new/summary.txt/a.asc"]:
    lay_out()
    os.link("model.csv", "hard.asc")
    for name, target in [("soft.asc", "model.csv"), ("first.asc", "new/pits.csv"), ("second.asc", "first.asc"),
                         ("folder", "new")]:
        os.symlink(target, name)
    check_map("0.5", path, "new", is_bad_map=True)
    assert not os.listdir("new"), path

# The map may only be named as a result if that's depth.asc at factor 1, whatever is there now.
for name, factor, target in itertools.product(RESULTS, ["0.5", "1"], ["old.asc", "gone", "../to_old.asc", "../gone"]):
    lay_out()
    os.symlink(target, f"results/{name}")
    check_map(factor, f"linked/{name}", "results", is_bad_map=(name, factor) != ("depth.asc", "1"))

# Nor is it named as an input, whichever links lead to the two.
for out, way, name in itertools.product([".", "results"], ["to_", "data/", "results/to_"], ["model.csv", "line.csv"]):
    lay_out()
    check(["to_model.csv", "../data/line.csv"], out, "--map-factor", "1", "--map-file", way + name, is_bad_map=True)

# At factor 1 it may also be a link to depth.asc, whether or not that's there yet.
for factor, is_there in itertools.product(["0.5", "1"], [False, True]):
    lay_out()
    if is_there:
        shutil.copy("old.asc", "results/depth.asc")
    os.symlink("results/depth.asc", "latest.asc")
    check_map(factor, "latest.asc", "results", is_bad_map=factor != "1")

# A link that's named depth.asc is removed by the run, so what it leads to isn't that result.
lay_out()
os.symlink("old.asc", "results/depth.asc")
check_map("1", "results/old.asc", "results", is_bad_map=True)

# README.md gives this one chain that isn't noticed: a link to a result that's a link to a missing file.
lay_out()
os.symlink("results/pits.csv", "latest.asc")
os.symlink("gone", "results/pits.csv")
check_map("0.5", "latest.asc", "results", map_at="results/gone")
