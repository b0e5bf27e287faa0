#!/usr/bin/env python3
# Reads the built program's picture as a user would, by matching each pixel with the legend strip,
# and compares it with a model that lists every tick.
import os
import re
import subprocess
from fractions import Fraction
from math import lcm

SETS = [[4000, 10000, 25000], [3000, 7000, 11000]]
LEVELS = [100_000, 200_000, 250_000, 400_000]
TARGET, CAP = 150_000, 350_000
WIDTH, HEIGHT = 61, 41  # So the scales are 0.025 apart, and the slacks 250 ns.
CYAN, HATCH = bytes.fromhex("5ff5ff"), {bytes.fromhex("80848e"), bytes.fromhex("2c2e36")}


def model_rate(periods, column, row):
    scaled = [period * (500 + 25 * column) // 1000 for period in periods]
    horizon = lcm(*scaled)
    if horizon > CAP:
        return None
    wakeups = []
    for due in sorted(due for period in scaled for due in range(0, horizon, period)):
        if not wakeups or wakeups[-1] < due:
            wakeups.append(due + 250 * row)
    return Fraction(len(wakeups) * 10**9, horizon)


def band_of(rate):
    return sum(rate > level for level in LEVELS)


def distance(a, b):
    return max(abs(x - y) for x, y in zip(a, b))


subprocess.run(
    [os.environ["PROGRAM"], "--scale", "0.5..2", "--slack", "0..10us", "-o", "map.ppm"]
    + [f"--target={TARGET}", f"--cap={CAP}", f"--width={WIDTH}", f"--height={HEIGHT}"]
    + ["--levels", ",".join(map(str, LEVELS))]
    + [",".join(map(str, periods)) for periods in SETS],
    check=True,
)
with open("map.ppm", "rb") as file:
    magic, size, depth, data = file.read().split(b"\n", 3)
width, height = map(int, size.split())
assert (magic, depth, len(data)) == (b"P6", b"255", width * height * 3)
pixels = [data[at : at + 3] for at in range(0, len(data), 3)]
rows = [pixels[y * width : (y + 1) * width] for y in range(height)]

# The panels and the strip are the only long runs of pixels that aren't the background or a label's.
blank = {pixels[0], bytes.fromhex("a9adba")}
runs = [
    (y, run.start(), run.end())
    for y, row in enumerate(rows)
    for run in re.finditer("#{40,}", "".join(" " if pixel in blank else "#" for pixel in row))
]
corners = [(y, start) for y, start, _ in runs[: len(SETS)]]
strip_y, strip_start, strip_end = runs[-1]
strip = rows[strip_y][strip_start:strip_end]
band_width = len(strip) // (len(LEVELS) + 1)
bands = [strip[at : at + band_width - 1] for at in range(0, len(strip), band_width)]

seen = set()
for periods, (top, left) in zip(SETS, corners):
    rates = {(x, y): model_rate(periods, x, y) for x in range(WIDTH) for y in range(HEIGHT)}
    for (x, y), rate in rates.items():
        pixel = rows[top + HEIGHT - 1 - y][left + x]
        around = [rates.get(at) for at in [(x - 1, y), (x + 1, y), (x, y - 1), (x, y + 1)]]
        around = [other for other in around if other is not None]
        if rate is None:
            kind, is_right = "hatched", pixel in HATCH
        elif rate <= TARGET and any(other > TARGET for other in around):
            kind, is_right = "target", pixel == CYAN
        elif any(band_of(other) > band_of(rate) for other in around):
            kind, is_right = "contour", max(pixel) < min(map(max, bands[band_of(rate)]))
        else:
            kind = band_of(rate)
            misses = [min(distance(pixel, color) for color in band) for band in bands]
            is_right = misses[kind] <= 2 and misses.index(min(misses)) == kind
        assert is_right, f"{periods} at column {x}, row {y}: {kind}, but the pixel is {pixel.hex()}"
        seen.add(kind)

assert seen == {"hatched", "target", "contour", 0, 1, 2, 3, 4}, seen
