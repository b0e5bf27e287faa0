#!/usr/bin/env python3
# A set of whole microseconds, with up to a million or so wakeups in its horizon, is drawn at the
# default size in seconds, and a fast timer beside a tick in under a minute.
import random
from math import lcm

from program import draw

USUAL = "--scale 0.5..2 --slack 0..10ms --target 150"


def draw_periods(rng, unit):
    """Multiples of `unit` microseconds that repeat within 30 s, after 100,000 ticks or more."""
    while True:
        periods = [unit * rng.randint(1, 10 ** rng.randint(1, 4)) for _ in range(rng.randint(2, 5))]
        horizon = lcm(*periods)
        if horizon <= 30_000_000 and 100_000 <= horizon // min(periods) <= 1_000_000:
            return periods


rng, limits = random.Random(1), random.Random(2)
for unit in [1, 10, 125]:
    for scale in ["0.5..2", "0.999..1.001", "1..1", "0.1..1.5"]:
        periods = draw_periods(rng, unit)
        most_slack = min(periods) * rng.choice([1, 3, 10])
        options = f"--scale {scale} --slack {rng.choice([0, most_slack // 2])}us..{most_slack}us"
        options += " --target 1000"
        timers = ",".join(f"{period}us" for period in periods)
        draw(f"{options} {timers}", processor_seconds=20)

        # Limits at or above the top slack change no pixel, so they get no more time.
        loose = [f"~{most_slack}us", f"~{most_slack + 1}us", "~1s", ""]
        timers = ",".join(f"{period}us{limits.choice(loose)}" for period in periods)
        draw(f"{options} {timers}", processor_seconds=20)

# A sample clock isn't whole microseconds, so each pixel has a simulation of its own. These have a
# sixteenth of the default size's pixels.
rng = random.Random(3)
for hertz in [32_768, 44_100, 88_200, 96_000, 176_400, 192_000]:
    tick = f"{rng.choice([1, 2, 4])}ms{rng.choice(['', '+250us'])}{rng.choice(['', '', '~5ms'])}"
    timers = [f"{round(10**9 / hertz)}ns", tick]
    rng.shuffle(timers)
    draw(f"{USUAL} --width 150 --height 100 {','.join(timers)}", processor_seconds=20)
