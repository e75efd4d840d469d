#!/usr/bin/env python3
"""Times the built program, $PROGRAM, on models of about the same size and different heights. It needs
`stet build`'s program, and runs in an empty folder.
"""
import math

import timing


def plan(columns, limit=60):
    """Takes each column's x, y, lowest level and values from there up."""
    with open("model.csv", "w") as model:
        model.write("x,y,z,value\n")
        for i, j, base, values in columns:
            model.writelines([f"{10 * i},{10 * j},{5 * k},{value}\n" for k, value in enumerate(values, base)])

    return timing.run("model.csv", "--block-size", "10,10,5", "--slopes", "45", limit=limit)


def check(model, *heights):
    """The pit stays the same, and time and memory grow no faster than the height, to within a half
    for memory and twice for time."""
    first = plan(model(heights[0]))
    pit = [first.blocks, first.depth, first.value]
    for height in heights[1:]:
        growth = height / heights[0]
        found = plan(model(height), math.ceil(2 * growth * first.seconds))
        print(f"{model.__name__} of {height}: {found.seconds:.1f} s and {found.megabytes:.0f} MB,",
              f"for {first.seconds:.1f} s and {first.megabytes:.0f} MB at {heights[0]}")
        assert [found.blocks, found.depth, found.value] == pit
        assert found.megabytes < 1.5 * growth * first.megabytes
    return pit


def valley(height):
    """A small ore body, with a mountain in a far corner."""
    for i in range(400):
        for j in range(400):
            count = max(40, height - 2 * (i + j) // 3)
            yield i, j, 0, [5 if (i - 250) ** 2 + (j - 250) ** 2 + 4 * (k - 18) ** 2 < 1200 else -1 for k in range(count)]


def deposit(side, west=0, base=0):
    for i in range(side):
        for j in range(side):
            off = ((i - side / 2) ** 2 + (j - side / 2) ** 2) / (side / 4) ** 2
            yield west + i, west + j, base, [5 if off + ((k - 18) / 17) ** 2 < 1 else -1 for k in range(40)]


def pair(height):
    """Two deposits, one high above the other and well to its northeast."""
    yield from deposit(100)
    yield from deposit(100, west=300, base=height - 40)


def shaft(height):
    """A narrow model, whose ore is just under the ground."""
    for i in range(10):
        for j in range(10):
            yield i, j, 0, [-1] * (height - 8) + [9] * 4 + [-1] * 4


assert check(valley, 254, 255, 300) == [154851, 195, 365175]
check(pair, 254, 255, 320)
check(shaft, 65534, 65535, 65537)
