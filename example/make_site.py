"""Writes a made-up landfill of 240 m by 160 m, with one fault of each kind.

usage: python3 make_site.py FOLDER [CELL_SIZE_IN_METERS]
"""
import math
import pathlib
import random
import sys

WIDTH, LENGTH = 240, 160


def inset(x, y):
    """How far a point is inside the footprint."""
    return min(x, WIDTH - x, y, LENGTH - y) - 10


def mound(x, y):
    """Sides of 4H:1V, up to a deck that falls 5% from its crown."""
    run = max(inset(x, y), 0)
    return 200 + min(run / 4, 8 + run / 20)


def cone(x, y, center, radius, height):
    return height * max(1 - math.dist((x, y), center) / radius, 0)


def permit(x, y):
    return mound(x, y) + 0.5 if inset(x, y) > 0 else None


def survey(x, y):
    if 200 < x < 212 and 120 < y < 128:
        return None
    truck = 3.2 if 120 < x < 128 and 104 < y < 107 else 0
    heap = cone(x, y, (80, 80), 20, 2)
    settlement = cone(x, y, (160, 66), 10, 1.2)
    dug_out_toe = max(y - 10, 0) / 4 if 90 < x < 130 and y < 18 else 0
    return mound(x, y) + truck + heap - settlement - dug_out_toe + random.uniform(-0.01, 0.01)


def waste(x, y):
    if 135 < x < 185 and 82 < y < 108:
        return mound(x, y) - 0.45 + cone(x, y, (165, 95), 12, 0.35)
    return None


def earlier(x, y):
    return min(mound(x, y), 209)


folder = pathlib.Path(sys.argv[1])
cell = float(sys.argv[2]) if len(sys.argv) > 2 else 1
columns, rows = round(WIDTH / cell), round(LENGTH / cell)
random.seed(1)
folder.mkdir(parents=True, exist_ok=True)
(folder / "site.json").write_text('{"max_slope": "3H:1V", "min_cover_cm": 30, "tolerance_cm": 5}\n')
for surface in [permit, survey, waste, earlier]:
    with open(folder / f"{surface.__name__}.asc", "w") as out:
        out.write(f"ncols {columns}\nnrows {rows}\nxllcorner 512000\nyllcorner 4180000\n")
        out.write(f"cellsize {cell}\nNODATA_value -9999\n")
        for row in reversed(range(rows)):
            heights = (surface((at + 0.5) * cell, (row + 0.5) * cell) for at in range(columns))
            print(" ".join("-9999" if h is None else f"{h:.3f}" for h in heights), file=out)
