#!/usr/bin/env python3
"""Plans small random deposits with the built program, $PROGRAM, and again from README.md and
NOTES.md alone: angles between block centers, the setback in exact fractions, and a textbook minimum
cut. All the result files have to match, so a cone or a setback that's too strict shows as surely
as one that's too lax. It runs in an empty folder.

For a longer search, give the first seed and how many to try.
"""
import collections
import functools
import math
import os
import random
import subprocess
import sys
from decimal import Decimal
from fractions import Fraction

FIRST, COUNT = map(int, sys.argv[1:]) if sys.argv[1:] else (0, 150)


def limit_toward(slopes, east, north):
    azimuth = math.degrees(math.atan2(east, north)) % 360
    around = sorted((given + turn, angle) for given, angle in slopes for turn in (-360, 0, 360, 720))
    for (left, low), (right, high) in zip(around, around[1:]):
        if left <= azimuth < right:
            return low + (high - low) * (azimuth - left) / (right - left)


def is_in_cone(slopes, east, north, up):
    return math.degrees(math.atan2(up, math.hypot(east, north))) >= limit_toward(slopes, east, north) - 1e-9


def squared_distance(point, start, end):
    (x, y), (run_x, run_y) = ((p[0] - start[0], p[1] - start[1]) for p in (point, end))
    share = min(max(Fraction(x * run_x + y * run_y) / (run_x ** 2 + run_y ** 2), 0), 1)
    return (x - share * run_x) ** 2 + (y - share * run_y) ** 2


def enters(start, end, low, high):
    """Whether some of the line from start to end is strictly inside the rectangle."""
    first, last = 0, 1
    for axis in (0, 1):
        run = end[axis] - start[axis]
        if run == 0 and not low[axis] < start[axis] < high[axis]:
            return False
        if run != 0:
            near, far = sorted(Fraction(side[axis] - start[axis]) / run for side in (low, high))
            first, last = max(first, near), min(last, far)
    return first < last


def is_clear(lines, setback, low, high):
    box = [low, (high[0], low[1]), high, (low[0], high[1])]
    middle, around = complex(low[0] + high[0], low[1] + high[1]) / 2, 0
    for corners in lines:
        swept = 0
        for start, end in zip(corners, corners[1:] + corners[:1]):
            gaps = [squared_distance(corner, start, end) for corner in box]
            gaps += [squared_distance(start, box[n - 1], box[n]) for n in range(4)]
            if enters(start, end, low, high) or min(gaps) < setback ** 2:
                return False
            turn = (complex(*end) - middle) / (complex(*start) - middle)
            swept += math.atan2(turn.imag, turn.real)
        around += abs(swept) > math.pi
    return around % 2 == 1


def parcels(rng, width, length, size):
    """Rectangles on half blocks, any two of which are apart, touch, or lie one inside the other."""
    lines, grounds = [], []
    while len(lines) < 2 or rng.random() < 0.8:
        (west, east), (south, north) = (
            sorted(rng.sample(range(-3, 2 * count + 2), 2)) if lines or rng.random() < 0.2 else (-3, 2 * count + 1)
            for count in (width, length))
        ground = {(i, j) for i in range(west, east) for j in range(south, north)}
        if all(not ground & other or ground < other or ground > other for other in grounds):
            corners = [(i * size[0] // 2, j * size[1] // 2)
                       for i, j in [(west, south), (east, south), (east, north), (west, north)]]
            first = rng.randrange(4)
            lines.append((corners[first:] + corners[:first])[::rng.choice([1, -1])])
            grounds.append(ground)
    return rng.sample(lines, len(lines))


def smallest_best_closure(values, needs):
    """Sends profits to the losses that they need until none can move. The cells that the rest can
    still get to are the smallest of the best closures."""
    left, paid = dict(values), {cell: {} for cell in values}
    while True:
        found = [cell for cell in left if left[cell] > 0]
        came_from = dict.fromkeys(found)
        for cell in found:
            for other in needs[cell] + [payer for payer, amount in paid[cell].items() if amount]:
                if other not in came_from:
                    came_from[other] = cell
                    found.append(other)
        debts = [cell for cell in found if left[cell] < 0]
        if not debts:
            return set(found)
        for debt in debts:
            path, start = [], debt
            while came_from[start]:
                path.append((came_from[start], start))
                start = came_from[start]
            # Money goes up freely, and down only as a refund.
            amount = min([left[start], -left[debt]] + [paid[a][b] for a, b in path if b[2] < a[2]])
            left[start] -= amount
            left[debt] += amount
            for a, b in path:
                if b[2] < a[2]:
                    paid[a][b] -= amount
                else:
                    paid[b][a] = paid[b].get(a, 0) + amount


def best_pit(blocks, width, length, size, slopes, clear):
    """Cells are (across, row, height), and blocks has the values of those that are listed."""
    tops = {(i, j): k for i, j, k in sorted(blocks)}
    heights = range(min(k for _, _, k in blocks), max(tops.values()) + 1)
    columns = [(i, j) for i in range(-1, width + 1) for j in range(-1, length + 1)]
    radius = len(heights) * size[2] / math.tan(math.radians(min(angle for _, angle in slopes)))
    shifts = [range(-math.ceil(radius / side), math.ceil(radius / side) + 1) for side in size[:2]]
    rises = {(i, j): next((up for up in range(1, len(heights))
                           if is_in_cone(slopes, i * size[0], j * size[1], up * size[2])), math.inf)
             for i in shifts[0] for j in shifts[1]}
    rises = [(i, j, up) for (i, j), up in rises.items() if up < math.inf]

    @functools.cache
    def ground(i, j):
        return -min((abs(i - a) + abs(j - b), -top) for (a, b), top in tops.items())[1]

    values = {}
    for i, j in columns:
        # Up to this height, a block's cone has rock that the model doesn't list.
        held = max((ground(i + a, j + b) - up for a, b, up in rises if (i + a, j + b) not in tops), default=-1)
        for k in heights:
            may_dig = (i, j, k) in blocks and clear(i, j) and k > held
            values[i, j, k] = blocks[i, j, k] if may_dig else 0 if k > ground(i, j) else -10 ** 30
    needs = {(i, j, k): [cell for a, b, up in rises if (cell := (i + a, j + b, k + up)) in values]
             for i, j, k in values}
    return smallest_best_closure(values, needs) & set(blocks)


def text(number):
    return format(Decimal(number).normalize() + 0, "f")


def in_order(pit):
    return sorted(pit, key=lambda cell: (-cell[2], cell[1], cell[0]))


def nested_case(rng, values, unit, bench, center, plan):
    """Makes up amounts that come to these values at factor 1. Returns their model, the options, the
    two more results, and each factor's pit, which is planned by itself."""
    amounts = {}
    for cell, value in values.items():
        mining, processing = max(-value, 0) + rng.choice([0, 0, 1, 3]), rng.randint(0, 4)
        revenue = value + mining + processing if value + mining else rng.randint(0, processing)
        amounts[cell] = (revenue * unit, processing * unit, mining * unit, Decimal(rng.randint(0, 9)) / 8)
    factors = [Decimal(factor) for factor in rng.sample(["0.0001", "0.25", "0.5", "0.9999", "1.5", "2", "10"], 3)]
    has_tonnes = rng.random() < 0.5
    options = ["--economics", "rev,mill,mine", "--factors", ",".join(map(text, factors))]

    table, firsts, pits = "factor,blocks,ore,waste,strip_ratio,depth,value_at_factor,value\n", {}, {}
    for factor in sorted(factors + [Decimal(1)]):
        priced = {cell: max(round(factor * revenue, 4) - processing, 0) - mining
                  for cell, (revenue, processing, mining, _) in amounts.items()}
        pit = pits[factor] = plan({cell: int(value * 10_000) for cell, value in priced.items()})
        firsts = dict.fromkeys(pit, factor) | firsts
        ore, waste = (sum(tonnes if has_tonnes else 1 for revenue, processing, _, tonnes in map(amounts.get, pit)
                          if (revenue - processing > 0) == is_ore) for is_ore in (True, False))
        ratio = text(Decimal(round(100 * Fraction(waste) / Fraction(ore))) / 100) if ore else ""
        depth = max(collections.Counter(cell[:2] for cell in pit).values(), default=0) * bench
        table += (f"{text(factor)},{len(pit)},{text(ore)},{text(waste)},{ratio},{depth},"
                  f"{text(sum(priced[cell] for cell in pit))},{text(sum(values[cell] for cell in pit) * unit)}\n")

    shells = "".join(f"{center(cell)},{text(values[cell] * unit)},{text(firsts[cell])}\n" for cell in in_order(pit))
    rows = "".join(f"{center(cell)},{','.join(map(text, numbers))}\n" for cell, numbers in amounts.items())
    return ("x,y,z,rev,mill,mine,t\n" + rows, options + ["--tonnes-column", "t"] * has_tonnes,
            {"pits.csv": table, "shells.csv": "x,y,z,value,factor\n" + shells}, pits)


def check(seed, has_parcels):
    rng = random.Random(seed)

    # One in ten has enough cells for the fast search.
    width, length, levels = (22, 20, 8) if seed % 10 == 0 else (rng.randint(1, 10) for _ in range(3))
    size = rng.choice([(10, 10, 10), [rng.choice([4, 6, 10, 12]) for _ in range(3)]])
    slopes = [(azimuth, rng.choice([45, 90, rng.randint(30, 80), rng.randint(300, 800) / 10]))
              for azimuth in rng.sample(range(0, 360, 15), rng.randint(1, 4))]
    west, south, bottom = (rng.choice([0, -35, 7_000_000, Decimal("512000.25")]) for _ in range(3))

    # Values are small multiples of one unit, so that pits often tie.
    unit = rng.choice([1, Decimal("0.0001"), Decimal("1234.5"), 10 ** 9])
    ore_share, richest, relief = rng.uniform(0.1, 0.5), rng.choice([2, 5, 30]), rng.choice([0, 1, 4])
    blocks = {}
    for i in range(width):
        for j in range(length):
            if rng.random() < 0.03 and 0 < i < width - 1 and 0 < j < length - 1:
                continue
            top = max(levels - rng.randint(0, relief), 1)
            for k in range(rng.randrange(top) if rng.random() < 0.05 else 0, top):
                blocks[i, j, k] = rng.randint(1, richest) if rng.random() < ore_share else -rng.randint(0, 2)

    def center(cell):
        return ",".join(text(start + n * side) for start, n, side in zip((west, south, bottom), cell, size))

    def line(cell):
        return f"{center(cell)},{text(blocks[cell] * unit)}\n"

    order = rng.sample(list(blocks), len(blocks))
    weights = [weight * rng.randint(-1, 1) for weight in rng.sample([1, 100, 10_000], 3)]
    order.sort(key=lambda cell: sum(n * weight for n, weight in zip(cell, weights)))
    with open("model.csv", "w") as model:
        model.write("x,y,z,value\n" + "".join(map(line, order)))

    command = [os.environ["PROGRAM"], "model.csv", "--block-size", ",".join(map(str, size)), "--out", "out",
               "--slopes", ",".join(f"{azimuth}={angle}" for azimuth, angle in slopes)]
    lines, setback = [], rng.choice([0, size[0], size[1] // 2, rng.randint(1, 9)])
    if has_parcels:
        lines, setback = parcels(rng, width, length, size), rng.choice([0, 0, 1, setback])
        rows = [corner for corners in lines for corner in corners + corners[:1]]
    elif rng.random() < 0.6:
        # The corners are on half blocks, so that sides often just touch a block or its setback.
        corners = []
        for i, j in [(1, 0), (1, 1), (0, 1), (-1, 1), (-1, 0), (-1, -1), (0, -1), (1, -1)]:
            reach = rng.choice([1, 1, 1.5, 0.6])
            corners.append(((width - 1 + i * math.ceil(reach * width)) * size[0] // 2,
                            (length - 1 + j * math.ceil(reach * length)) * size[1] // 2))
        lines, rows = [corners], (corners + corners[:1])[::rng.choice([1, -1])]
    if lines:
        with open("line.csv", "w") as file:
            file.write("x,y\n" + "".join(f"{west + x},{south + y}\n" for x, y in rows))
        command += ["--boundary", "line.csv", "--setback", str(setback)]

    cleared = {(i, j) for i in range(width) for j in range(length) if not lines or is_clear(
        lines, setback, *((i * size[0] + n * size[0] // 2, j * size[1] + n * size[1] // 2) for n in (-1, 1)))}

    def plan(values):
        return best_pit(values, width, length, size, slopes, lambda i, j: (i, j) in cleared)

    def depths_of(pit):
        depths = {(i, j): 0 for i, j, _ in blocks}
        for i, j, _ in pit:
            depths[i, j] += size[2]
        return depths

    def depth_map(depths):
        cell_size = f"cellsize {size[0]}" if size[0] == size[1] else f"dx {size[0]}\ndy {size[1]}"
        return (f"ncols {width}\nnrows {length}\nxllcorner {text(west - size[0] // 2)}\n"
                f"yllcorner {text(south - size[1] // 2)}\n{cell_size}\nNODATA_value -9999\n"
                + "".join(" ".join(str(depths.get((i, j), -9999)) for i in range(width)) + "\n"
                          for j in reversed(range(length))))

    pit = plan(blocks)
    depths = depths_of(pit)
    expected = {
        "blocks.csv": "x,y,z,value\n" + "".join(map(line, in_order(pit))),
        "depth.asc": depth_map(depths),
        "summary.txt": f"blocks to dig: {len(pit)}\ngreatest depth: {max(depths.values())}\n"
                       f"total value: {text(sum(blocks[cell] for cell in pit) * unit)}\n",
    }

    def compare(options):
        run = subprocess.run(command + options, capture_output=True, text=True)
        printed = "\n".join(expected[name] for name in ["summary.txt", "pits.csv"] if name in expected)
        assert (run.returncode, run.stdout) == (0, printed), (seed, run, printed)
        assert set(os.listdir("out")) == set(expected), seed
        for name, contents in expected.items():
            with open(f"out/{name}") as file:
                assert file.read() == contents, (seed, name)

    compare([])

    # An export of the whole grid, and a level more, has to give the same pit.
    whole = [(i, j, k) for k in reversed(range(levels + 1)) for j in range(length) for i in range(width)]
    with open("model.csv", "w") as model:
        model.write("density,x,y,z,value\n" + "".join(
            f"2.7,{line(cell)}" if cell in blocks else f"0,{center(cell)},0\n" for cell in whole))
    compare(["--air", "density=0"])

    # So do revenue and costs that come to the same values, beside the pits at other prices.
    rows, options, more, pits = nested_case(rng, {cell: blocks[cell] for cell in order}, unit, size[2], center, plan)
    with open("model.csv", "w") as model:
        model.write(rows)
    expected.update(more)
    compare(options)

    # Any factor's map is that of its own pit, and changes nothing else.
    factor = rng.choice(list(pits))
    compare(options + ["--map-factor", text(factor), "--map-file", "maps/final.asc"])
    with open("maps/final.asc") as file:
        assert file.read() == depth_map(depths_of(pits[factor])), (seed, factor)
    return len(pit) > 0


for has_parcels, count in [(False, COUNT), (True, COUNT // 3)]:
    dug = sum(check(seed, has_parcels) for seed in range(FIRST, FIRST + count))
    print(f"{count} deposits match, and {dug} of them have a pit")
    assert dug > count // 2
