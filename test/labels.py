#!/usr/bin/env python3
# Reads every label in the built program's picture, and checks what it says and where it stands.
import random
from fractions import Fraction

from reader import CYAN, DIGIT_HEIGHT, HATCH, Picture, middle, nanos


def check_axis(ticks, low, high, extent):
    """Each (offset, value) is on the pixel that's nearest to its value, and in the range."""
    assert ticks, "an axis has no ticks"
    for offset, value in ticks:
        assert low <= value <= high, f"a tick says {value}, outside {low}..{high}"
        exact = (value - low) * (extent - 1) / (high - low) if low < high else 0
        assert abs(offset - exact) <= Fraction(1, 2), f"{value} is at {offset}, not {float(exact)}"


def take_title(picture, panel):
    return picture.take_label(
        lambda it: it.left <= middle(panel)[0] < it.right
        and 0 < panel.top - it.bottom < 3 * DIGIT_HEIGHT
    )


def check_title(picture, panel, place, timer_set):
    """A title names its own set and no other, by all its timers or else by its place."""
    title = take_title(picture, panel)
    if title == f"periods {timer_set}":
        return
    numbered = f"set {place}: {timer_set}"
    is_cut = title.endswith("..") and numbered.startswith(title[:-2])
    assert title.startswith(f"set {place}:") and (title == numbered or is_cut), (title, numbered)
    assert len(title) * 12 > panel.right - panel.left, f"{title} had room for more"


def check_legend(picture, target, cap, levels):
    strip = picture.strip
    assert all(panel.bottom < strip.top for panel in picture.panels)
    title = picture.take_label(lambda it: it.left == strip.left and 0 < strip.top - it.bottom < 12)
    assert title == "wakeups per second"

    shown = picture.take_levels()
    wanted = map(Fraction, levels.split(",")) if levels else shown
    assert shown == sorted(set(wanted)), f"the legend's levels are {shown}"

    # The levels' ticks cut the strip into bands of the same width.
    ends = [strip.left] + [x + 1 for x in picture.level_ticks] + [strip.right]
    assert shown and len({end - start for start, end in zip(ends, ends[1:])}) == 1, ends

    for swatch, colors, label in [
        (picture.target_swatch, {CYAN}, f"target {target}"),
        (picture.hatch_swatch, HATCH, f"horizon over {cap}"),
    ]:
        assert picture.colors(swatch) == colors
        assert picture.take_label_right_of(swatch.right, middle(swatch)[1]) == label


def check(sets, scale, slack, width, height, target="150", cap="60s", levels=None):
    """Returns the labels of the scale's ticks and of the slack's, from the low end."""
    arguments = f"--scale {scale} --slack {slack} --target {target} --cap {cap} {sets}"
    arguments += f" --width {width} --height {height}" + (f" --levels {levels}" if levels else "")
    picture = Picture(arguments)
    assert len(picture.panels) == len(sets.split())

    axes = set()
    for index, (panel, timer_set) in enumerate(zip(picture.panels, sets.split())):
        assert (panel.right - panel.left, panel.bottom - panel.top) == (width, height)
        check_title(picture, panel, index + 1, timer_set)

        xs, ys = picture.scale_ticks[index], picture.slack_ticks[index][::-1]
        scales = [picture.take_label_below(x, panel.bottom) for x in xs]
        slacks = [picture.take_label_left_of(panel.left, y) for y in ys]
        across = [(x - panel.left, Fraction(label)) for x, label in zip(xs, scales)]
        up = [(panel.bottom - 1 - y, nanos(label)) for y, label in zip(ys, slacks)]
        check_axis(across, *map(Fraction, scale.split("..")), width)
        check_axis(up, *map(nanos, slack.split("..")), height)
        axes.add((" ".join(scales), " ".join(slacks)))

        # Each axis is named just beyond its numbers.
        assert picture.take_label_below(middle(panel)[0], panel.bottom + 20) == "scale"
        assert "slack" == picture.take_label(
            lambda it: 0 < panel.left - it.right < 12 and 0 < panel.top - it.bottom < 20
        )

    check_legend(picture, target, cap, levels)
    assert picture.labels == [], f"these labels belong to nothing: {picture.labels}"
    assert len(axes) == 1, axes
    return axes.pop()


assert check("4ms,10ms,25ms 5ms,8ms", "0.5..2", "0..10ms", 600, 400) == (
    "0.5 1 1.5 2",
    "0 2ms 4ms 6ms 8ms 10ms",
)

panel = Picture("--scale 1..2 --slack 0..1ms --target 150 4ms").panels[0]
assert (panel.right - panel.left, panel.bottom - panel.top) == (600, 400), "the default size"

# Ranges that don't start at round values, on two rows of panels, with every digit in a title.
sets = "1.234us,567ns 89us 2s,3s 7ms,1ms 16.666667ms"
assert check(sets, "0.93..1.21", "130ns..1.7us", 400, 200, "0.25", "1.5ms", "300,0.5,20,300") == (
    "1 1.1 1.2",
    "500ns 1us 1.5us",
)

# The smallest panels, where the titles are cut, and axes that have only one value.
assert check("4ms,6ms 5ms", "1.1..1.9", "11ns..19ns", 2, 2) == ("1.1", "11ns")
assert check("4ms,6ms", "3..3", "1ms..1ms", 300, 100) == ("3", "1ms")

# Two long sets that differ only in their last timer.
start = "2ms,4ms,5ms,8ms,10ms,20ms,25ms,40ms,50ms,100ms,200ms"
options = "--scale 1..1 --slack 0..10ms --target 140 --width 300 --height 40"
picture = Picture(f"{options} {start},500ms {start},1s")
titles = [take_title(picture, panel) for panel in picture.panels]
assert titles == ["set 1: 2ms,4ms,5ms,8ms,10ms,20ms..", "set 2: 2ms,4ms,5ms,8ms,10ms,20ms.."], titles

# Offsets and limits are spelled as times are, without an offset of 0, and are cut like the rest.
sets = "4ms,10ms~1ms,25ms+3ms~0 10000us+0,10000000+1~2.50ms 4ms,10ms+1ms~1ms,25ms+2.5ms~100us"
picture = Picture(f"--scale 0.5..2 --slack 0..10ms --target 150 --width 300 --height 40 {sets}")
titles = [take_title(picture, panel) for panel in picture.panels]
assert titles == [
    "periods 4ms,10ms~1ms,25ms+3ms~0",
    "periods 10ms,10ms+1ns~2.5ms",
    "set 3: 4ms,10ms+1ms~1ms,25ms+2.5..",
], titles

# Sets that differ only in an offset or a limit, with titles that are cut anywhere.
for width in range(2, 230, 12):
    check("4ms,6ms 4ms,6ms+1ms 4ms,6ms~1ms 4ms,6ms+1ms~0", "1..1", "0..1ms", width, 2)

# The longest labels.
check("1ns", "1..1000000000", "0..1000000000s", 700, 90, "9000000000000", "1000000000s", "0.000001")
check("1s", "1..1.002", "999999999.999999997s..1000000000s", 300, 300, levels="999999999.999999")

rng = random.Random(1)
for _ in range(25):
    scales = sorted(rng.randint(1, 10 ** rng.randint(1, 6)) for _ in range(2))
    slacks = sorted(rng.randint(0, 10 ** rng.randint(0, 18)) for _ in range(2))
    periods = rng.sample(range(1, 99), rng.randint(1, 4))
    check(
        " ".join(f"{period}ms,{2 * period}ms" for period in periods),
        "..".join(f"{units // 1000}.{units % 1000:03}" for units in scales),
        "..".join(map(str, slacks)),
        rng.randint(2, 400),
        rng.randint(2, 200),
    )

# Sets that begin alike, in panels that cut their titles anywhere, and places of up to three digits.
for count, width in [(101, 2), *((rng.randint(2, 12), rng.randint(2, 300)) for _ in range(12))]:
    sets = " ".join("1ms," * rng.randint(0, 7) + f"{last}ms" for last in range(2, count + 2))
    check(sets, "1..1", "0..1ms", width, 2)
