"""Writes the large models that README.md gives times for: python3 bench/make_load.py FOLDER [DEPOSIT ...]

The deposits are a massive ore body, a thin and deep seam, a dozen pods, and a lean seam. Each is about
five million 10 m blocks under hilly ground, in FOLDER/DEPOSIT.csv, and the property is
FOLDER/property.csv. The exports list their blocks in different orders.
"""
import math
import multiprocessing
import random
import sys

WIDTH, LEVELS, SIDE = 300, 60, 10
WEST, SOUTH, BOTTOM = 512_005, 7_034_005, 605
PROPERTY = [(40, 30), (2950, 70), (2980, 2300), (1700, 2990), (20, 2750), (40, 30)]


def height(i, j):
    hills = 2.6 * math.sin(i / 31) * math.cos(j / 43) + 1.9 * math.sin((i + 2 * j) / 57 + 1)
    return min(LEVELS, round(55.7 + hills))


# Each deposit gives the mean grade of the block in column i, j and at level k from the bottom.
def massive(i, j, k):
    off = ((i - 150 - 0.4 * (k - 25)) / 83) ** 2 + ((j - 140) / 62) ** 2 + ((k - 22) / 22) ** 2
    return 1.42 * math.exp(-off * off)


def seam(i, j, k):
    middle = 38 - 0.12 * i + 1.5 * math.sin(j / 40)
    return 4.0 if abs(k - middle) < 1.5 else 0


# This seam barely pays, so money has to travel far.
def lean(i, j, k):
    middle = 33 - 0.085 * i - 0.02 * j + 1.5 * math.sin(j / 40)
    along = ((i - 150) / 140) ** 4 + ((j - 145) / 118) ** 4
    return 5.15 * math.exp(-along) if abs(k - middle) < 1.5 else 0


pod_rng = random.Random(12)
PODS = [(55 + 63 * (n % 4) + pod_rng.uniform(-16, 16), 65 + 78 * (n // 4) + pod_rng.uniform(-20, 20),
         pod_rng.uniform(26, 42), pod_rng.uniform(9, 17), pod_rng.uniform(1.5, 3.5)) for n in range(12)]


def pods(i, j, k):
    for x, y, z, radius, grade in PODS:
        if abs(i - x) < radius and abs(j - y) < radius:
            if ((i - x) ** 2 + (j - y) ** 2 + (1.8 * (k - z)) ** 2) < radius ** 2:
                return grade
    return 0


def places(order):
    heights = [[height(i, j) for i in range(WIDTH)] for j in range(WIDTH)]
    if order == "levels up":
        every = ((i, j, k) for k in range(LEVELS) for j in range(WIDTH) for i in range(WIDTH))
    elif order == "columns":
        every = ((i, j, k) for i in range(WIDTH) for j in range(WIDTH) for k in range(LEVELS))
    else:
        every = ((i, j, LEVELS - 1 - k) for k in range(LEVELS) for j in range(WIDTH) for i in range(WIDTH))
    return ((i, j, k) for i, j, k in every if k < heights[j][i])


DEPOSITS = {"massive": (massive, "levels up"), "seam": (seam, "columns"),
            "pods": (pods, "levels down"), "lean": (lean, "columns")}


def write(folder, name):
    mean_grade, order = DEPOSITS[name]
    rng = random.Random(name)
    with open(f"{folder}/{name}.csv", "w") as model:
        model.write("x,y,z,grade,density,rock,value\n")
        for i, j, k in places(order):
            grade = (0.02 + mean_grade(i, j, k)) * rng.lognormvariate(-0.18, 0.6)
            density = 2.7 + rng.uniform(-0.15, 0.15)
            mining = 2.2 + 0.012 * (LEVELS - k)
            value = 1000 * density * (max(12 * grade - 5, 0) - mining)
            rock = "ORE" if value > 0 else "WST"
            model.write(f"{WEST + i * SIDE},{SOUTH + j * SIDE},{BOTTOM + k * SIDE},"
                        f"{grade:.3f},{density:.2f},{rock},{value:.2f}\n")


if __name__ == "__main__":
    folder = sys.argv[1]
    with open(f"{folder}/property.csv", "w") as line:
        line.write("x,y\n" + "".join(f"{WEST - 5 + x},{SOUTH - 5 + y}\n" for x, y in PROPERTY))
    with multiprocessing.Pool() as pool:
        pool.starmap(write, [(folder, name) for name in sys.argv[2:] or DEPOSITS])
