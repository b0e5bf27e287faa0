#!/usr/bin/env python3
# A set of whole microseconds, with up to a million or so wakeups in its horizon, is drawn at the
# default size in seconds, and a fast timer beside a tick in under a minute. This limits processor
# time, so a busy machine doesn't change the result.
import os
import random
import resource
import subprocess
from math import lcm

PROCESSOR_SECONDS = 20


def limit_time():
    resource.setrlimit(resource.RLIMIT_CPU, (PROCESSOR_SECONDS, PROCESSOR_SECONDS))


def draw_periods(rng, unit):
    """Multiples of `unit` microseconds that repeat within 30 s, after 100,000 ticks or more."""
    while True:
        periods = [unit * rng.randint(1, 10 ** rng.randint(1, 4)) for _ in range(rng.randint(2, 5))]
        horizon = lcm(*periods)
        if horizon <= 30_000_000 and 100_000 <= horizon // min(periods) <= 1_000_000:
            return periods


def run(arguments):
    print(arguments, flush=True)
    command = [os.environ["PROGRAM"], "-o", "map.ppm", *arguments.split()]
    subprocess.run(command, check=True, stdout=subprocess.DEVNULL, preexec_fn=limit_time)


rng, limits = random.Random(1), random.Random(2)
for unit in [1, 10, 125]:
    for scale in ["0.5..2", "0.999..1.001", "1..1", "0.1..1.5"]:
        periods = draw_periods(rng, unit)
        most_slack = min(periods) * rng.choice([1, 3, 10])
        options = f"--scale {scale} --slack {rng.choice([0, most_slack // 2])}us..{most_slack}us"
        options += " --target 1000 "
        run(options + ",".join(f"{period}us" for period in periods))

        # Limits at or above the top slack change no pixel, so they get no more time.
        loose = [f"~{most_slack}us", f"~{most_slack + 1}us", "~1s", ""]
        run(options + ",".join(f"{period}us{limits.choice(loose)}" for period in periods))

# A sample clock isn't whole microseconds, so each pixel has a simulation of its own. These have a
# sixteenth of the default size's pixels.
rng = random.Random(3)
for hertz in [32_768, 44_100, 88_200, 96_000, 176_400, 192_000]:
    tick = f"{rng.choice([1, 2, 4])}ms{rng.choice(['', '+250us'])}{rng.choice(['', '', '~5ms'])}"
    timers = [f"{round(10**9 / hertz)}ns", tick]
    rng.shuffle(timers)
    run("--scale 0.5..2 --slack 0..10ms --target 150 --width 150 --height 100 " + ",".join(timers))
