#!/usr/bin/env python3
# Reads the built program's picture as a user would, by matching each pixel with the legend strip
# and the levels that are written under it, and compares it with a model that serves every tick.
import re
from fractions import Fraction
from math import floor, inf, lcm, log

from reader import CYAN, HATCH, Picture, nanos


def nearest(number):
    return floor(number + Fraction(1, 2))


def evenly(low, high, count):
    return [nearest(low + (high - low) * Fraction(index, count - 1)) for index in range(count)]


def read_timer(text):
    """Its period, its offset and its limit."""
    period, offset, limit = re.fullmatch(r"([^+~]+)(?:\+([^+~]+))?(?:~([^+~]+))?", text).groups()
    return nanos(period), nanos(offset or "0"), int(nanos(limit)) if limit else inf


def model_rate(timers, thousandths, slack, cap):
    """Runs the timers until a wakeup leaves each of them just as an earlier one did."""
    scale = Fraction(thousandths, 1000)
    scaled = [nearest(period * scale) for period, _, _ in timers]
    if lcm(*scaled) > cap:
        return None
    pending = [nearest(offset * scale) % period for (_, offset, _), period in zip(timers, scaled)]
    seen = {}
    while True:
        now = min(due + min(slack, limit) for due, (_, _, limit) in zip(pending, timers))
        for at, period in enumerate(scaled):
            while pending[at] <= now:
                pending[at] += period
        waits = tuple(due - now for due in pending)
        if waits in seen:
            wakeups_then, then = seen[waits]
            return Fraction((len(seen) - wakeups_then) * 10**9, now - then)
        seen[waits] = len(seen), now


def distance(a, b):
    return max(abs(x - y) for x, y in zip(a, b))


def check(sets, scale, slack, width, height, target, cap, more=""):
    """Returns the legend's levels, and the kinds of pixel that were seen."""
    arguments = f"--scale {scale} --slack {slack} --target {target} --cap {cap} {more} {sets}"
    picture = Picture(f"--width {width} --height {height} {arguments}")
    scales = evenly(*(Fraction(end) * 1000 for end in scale.split("..")), width)
    slacks = evenly(*map(nanos, slack.split("..")), height)
    maps = [
        {
            (x, y): model_rate(timers, scales[x], slacks[y], cap)
            for x in range(width)
            for y in range(height)
        }
        for timers in (list(map(read_timer, text.split(","))) for text in sets.split())
    ]
    assert len(picture.panels) == len(maps)

    # The outer bands end at the lowest and the highest rate in any of the panels.
    levels = picture.take_levels()
    every_rate = {rate for rates in maps for rate in rates.values() if rate is not None}
    ends = [min(every_rate), *levels, max(every_rate)]

    # Each band's colors, without the line that ends it.
    box = picture.strip
    strip = [picture.pixels[x, box.top] for x in range(box.left, box.right)]
    band_width = len(strip) // (len(levels) + 1)
    bands = [strip[at : at + band_width - 1] for at in range(0, len(strip), band_width)]

    def band_of(rate):
        return sum(rate > level for level in levels)

    def color_in_strip(rate):
        low, high = ends[band_of(rate) : band_of(rate) + 2]
        along = log(rate / low) / log(high / low) if low < high else 1
        return bands[band_of(rate)][min(round(along * (band_width - 1)), band_width - 2)]

    seen = set()
    for timer_set, panel, rates in zip(sets.split(), picture.panels, maps):
        for (x, y), rate in rates.items():
            pixel = picture.pixels[panel.left + x, panel.bottom - 1 - y]
            around = [rates.get(at) for at in [(x - 1, y), (x + 1, y), (x, y - 1), (x, y + 1)]]
            around = [other for other in around if other is not None]
            if rate is None:
                kind, is_right = "hatched", pixel in HATCH
            elif rate <= target and any(other > target for other in around):
                kind, is_right = "target", pixel == CYAN
            elif any(band_of(other) > band_of(rate) for other in around):
                kind, is_right = "contour", max(pixel) < min(map(max, bands[band_of(rate)]))
            else:
                kind = band_of(rate)
                misses = [min(distance(pixel, color) for color in band) for band in bands]
                is_right = misses.index(min(misses)) == kind
                is_right = is_right and distance(pixel, color_in_strip(rate)) <= 2
            assert is_right, f"{timer_set} at column {x}, row {y}: {kind}, but it's {pixel.hex()}"
            seen.add(kind)

    return levels, seen


LINES = {"hatched", "target", "contour"}

levels = "--levels 100000,200000,250000,400000"
found = check("4us,10us,25us 3us,7us,11us", "0.5..2", "0..10us", 61, 41, 150_000, 350_000, levels)
assert found == ([100_000, 200_000, 250_000, 400_000], LINES | {0, 1, 2, 3, 4}), found

# The highest rate is the second set's and the lowest is the third's, and the levels are automatic.
levels, seen = check("40us,60us 4us,6us 400us,600us", "0.7..1.9", "1us..9us", 30, 20, 20_000, 10**7)
assert levels[0] < 5000 and levels[-1] > 200_000 and {0, len(levels)} <= seen, (levels, seen)

# The first set is all hatched, and the scales, the slacks and the periods all have to be rounded.
levels = "--levels 30000000,60000000"
found = check("1s 7,10,25", "0.5..2", "3..40", 47, 23, 40_000_000, 900, levels)
assert found == ([30_000_000, 60_000_000], LINES | {0, 1, 2}), found

# The same periods with limits, with offsets and with both. No slack takes the last to the target.
levels = "--levels 100000,200000,250000,400000"
sets = "4us,10us~1us,25us 4us,10us+1us,25us+2.5us 4us+3us~5us,10us~1us,25us+3us~0 4us+1us~0,10us"
found = check(sets, "0.5..2", "0..10us", 61, 41, 110_000, 170_000, levels)
assert found == ([100_000, 200_000, 250_000, 400_000], LINES | {0, 1, 2, 3, 4}), found

# Offsets that are rounded, some of them up to their periods, and a limit that exceeds its period.
sets = "10+9,20~3 10+4,20 7+6~12,10+5,25+24~2"
levels, seen = check(sets, "0.1..1.5", "0..20", 43, 21, 100_000_000, 900)
assert LINES | {0, len(levels)} <= seen, (levels, seen)
