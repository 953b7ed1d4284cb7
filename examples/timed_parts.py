"""Prints the description of one of the large parts that README.md gives times for."""
import math
import random
import sys

pick = random.Random(1).randint


def mixed():
    print("add 1000 900 800 at 0 0 0")
    for _ in range(100):
        print("cut", *(pick(1, 150) for _ in range(3)), "at", *(pick(1, 640) for _ in range(3)))
    for i in range(300):
        side = ("top", "left", "front")[i % 3]
        at = (50 + i // 30 * 70, 50 + i % 30 * 23)
        print("drill", pick(10, 40), "from", side, "at", *at, "through")


def scattered():
    for _ in range(500):
        print("add", *(pick(1, 150) for _ in range(3)), "at", *(pick(1, 640) for _ in range(3)))


def crossing():
    print("add 1510 1510 20 at 0 0 0")
    for at in range(10, 1510, 10):
        print(f"drill 6 from left at {at} 10 through")
        print(f"drill 6 from front at {at} 10 through")


def tapers():
    print("units thou\nadd 2000 2000 1000 at 0 0 0")
    for i in range(1, 61):
        print(f"drill {1500 - 20 * i} from top at 1000 1000 depth {10 * i}")
        print(f"drill {600 - 7 * i} from left at 1000 650 depth {20 * i}")


def grid():
    print("add 1010 1010 3 at 0 0 0")
    for x in range(10, 1010, 10):
        for y in range(10, 1010, 10):
            print(f"drill 5 from top at {x} {y} through")


def spiral():
    print("units thou\nadd 42000 42000 250 at 0 0 0")
    for i in range(10000):
        at = (round(21000 + 200 * i**0.5 * f(i * 2.39996323)) for f in (math.cos, math.sin))
        print("drill 125 from top at", *at, "through")


parts = {part.__name__: part for part in (mixed, scattered, crossing, tapers, grid, spiral)}
if len(sys.argv) != 2 or sys.argv[1] not in parts:
    sys.exit(f"usage: timed_parts.py {'|'.join(parts)}")
parts[sys.argv[1]]()
