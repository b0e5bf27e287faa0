#!/usr/bin/env python3
# A set of whole microseconds, with up to a million or so wakeups in its horizon, is drawn at the
# default size in seconds. This limits processor time, so a busy machine doesn't change the result.
import os
import random
import resource
import subprocess
from math import lcm

PROCESSOR_SECONDS = 20


def limit_time():
    resource.setrlimit(resource.RLIMIT_CPU, (PROCESSOR_SECONDS, PROCESSOR_SECONDS))


def draw_periods(rng, unit):
    """Multiples of `unit` microseconds that repeat within 30 s, after 100,000 ticks or more."""
    while True:
        periods = [unit * rng.randint(1, 10 ** rng.randint(1, 4)) for _ in range(rng.randint(2, 5))]
        horizon = lcm(*periods)
        if horizon <= 30_000_000 and 100_000 <= horizon // min(periods) <= 1_000_000:
            return periods


rng = random.Random(1)
for unit in [1, 10, 125]:
    for scale in ["0.5..2", "0.999..1.001", "1..1", "0.1..1.5"]:
        periods = draw_periods(rng, unit)
        most_slack = min(periods) * rng.choice([1, 3, 10])
        arguments = f"--scale {scale} --slack {rng.choice([0, most_slack // 2])}us..{most_slack}us"
        arguments += " --target 1000 " + ",".join(f"{period}us" for period in periods)
        print(arguments, flush=True)
        command = [os.environ["PROGRAM"], "-o", "map.ppm", *arguments.split()]
        subprocess.run(command, check=True, stdout=subprocess.DEVNULL, preexec_fn=limit_time)
