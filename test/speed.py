#!/usr/bin/env python3
# Checks how much processor time the built program needs. Every check of speed belongs here.
import random
import re
from math import lcm

from program import draw

USUAL = "--scale 0.5..2 --slack 0..10ms --target 150"
TINY_PICTURE = "--slack 0..10ms --width 2 --height 2"


def expect_row(table, *cells):
    assert list(cells) in [re.split("  +", line) for line in table.splitlines()], table


def random_periods(rng, unit):
    """Multiples of `unit` microseconds that repeat within 30 s, after 100,000 ticks or more."""
    while True:
        periods = [unit * rng.randint(1, 10 ** rng.randint(1, 4)) for _ in range(rng.randint(2, 5))]
        horizon = lcm(*periods)
        if horizon <= 30_000_000 and 100_000 <= horizon // min(periods) <= 1_000_000:
            return periods


# A fast tick beside a slow watchdog. It needs under a second.
table = draw("--scale 0.5..2 --slack 0..100us --target 5000 100us,1ms,30s", processor_seconds=20)
expect_row(table, "100us,1ms,30s", "1", "30s", "10000/s", "100us", "5000/s")

# Slacks of many periods.
draw(f"{USUAL} 100us,1ms,30s", processor_seconds=10)
draw(f"{USUAL} 10us,30s", processor_seconds=10)
table = draw(f"{USUAL} 1ms,16.667ms", processor_seconds=10)
expect_row(table, "1ms,16.667ms", "1", "16.667s", "1059.939/s", "6ms", "144.997/s")

# A watchdog with a limit, beside a timer with an offset. It has to take under ten seconds, so it
# gets less processor time than four cores have in that.
table = draw(f"{USUAL} 100us,1ms+250us,30s~1ms", processor_seconds=30)
expect_row(table, "100us,1ms+250us,30s~1ms", "1", "30s", "11000/s", "6.6ms", "150/s")

# A limit that no slack in the map reaches. It needs about a second.
table = draw(f"{USUAL} 20us,1ms,30s~1s", processor_seconds=10)
assert table == """\
target 150 wakeups/s, horizon cap 60s
set              scale  horizon  with no slack  least slack  with that slack
20us,1ms,30s~1s  0.5    15s      100000/s       6.66ms       149.925/s
20us,1ms,30s~1s  1      30s      50000/s        6.66ms       149.701/s
20us,1ms,30s~1s  2      60s      25000/s        6.64ms       149.701/s
""", table

# A 48 kHz timer beside a 1 ms tick, whose rounded periods share no simulations. It has to take well
# under a minute, so it gets less processor time than four cores have in that.
table = draw(f"{USUAL} 20.833us,1ms", processor_seconds=180)
assert table == """\
target 150 wakeups/s, horizon cap 60s
set           scale  horizon  with no slack  least slack  with that slack
20.833us,1ms  0.5    5.2085s  97996.736/s    6.656463ms   150/s
20.833us,1ms  1      20.833s  49000.72/s     6.66656ms    149.536/s
20.833us,1ms  2      41.666s  24500.36/s     6.66656ms    149.123/s
""", table

# An overall slack tries every thousandth in the range: first with many due times in each horizon,
# and then with a million scales. Each needs about a second.
options = f"{TINY_PICTURE} --target 150 --overall"
table = draw(f"{options} --scale 0.5..2 1ms,16.667ms 100us,1ms+250us,30s~1ms", processor_seconds=20)
expect_row(table, "1ms,16.667ms", "0.5..2", "-", "-", "6.666ms", "-")
expect_row(table, "100us,1ms+250us,30s~1ms", "0.5..2", "-", "-", "6.6675ms", "-")
table = draw(f"{options} --scale 0.001..1000 4ms,6ms", processor_seconds=20)
expect_row(table, "4ms,6ms", "0.001..1000", "-", "-", "6.666ms", "-")

# Without --overall no scale between is tried, even in the widest range.
options = f"{TINY_PICTURE} --scale 1..1000000000000000 --cap 1000000000s --target 150"
table = draw(f"{options} 1us", processor_seconds=5)
expect_row(table, "1us", "1000000000000000", "1000000000s", "0.000000001/s", "0", "0.000000001/s")

# Any set of whole microseconds, with up to a million or so wakeups in its horizon, is drawn at the
# default size in seconds.
rng, limits = random.Random(1), random.Random(2)
for unit in [1, 10, 125]:
    for scale in ["0.5..2", "0.999..1.001", "1..1", "0.1..1.5"]:
        periods = random_periods(rng, unit)
        most_slack = min(periods) * rng.choice([1, 3, 10])
        options = f"--scale {scale} --slack {rng.choice([0, most_slack // 2])}us..{most_slack}us"
        options += " --target 1000"
        timers = ",".join(f"{period}us" for period in periods)
        draw(f"{options} {timers}", processor_seconds=20)

        # Limits at or above the top slack change no pixel, so they get no more time.
        loose = [f"~{most_slack}us", f"~{most_slack + 1}us", "~1s", ""]
        timers = ",".join(f"{period}us{limits.choice(loose)}" for period in periods)
        draw(f"{options} {timers}", processor_seconds=20)

# A sample clock isn't whole microseconds, so each pixel has a simulation of its own. These have a
# sixteenth of the default size's pixels.
rng = random.Random(3)
for hertz in [32_768, 44_100, 88_200, 96_000, 176_400, 192_000]:
    tick = f"{rng.choice([1, 2, 4])}ms{rng.choice(['', '+250us'])}{rng.choice(['', '', '~5ms'])}"
    timers = [f"{round(10**9 / hertz)}ns", tick]
    rng.shuffle(timers)
    draw(f"{USUAL} --width 150 --height 100 {','.join(timers)}", processor_seconds=20)
