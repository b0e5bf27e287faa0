#!/usr/bin/env python3
# Checks that a command that's bound to be refused is refused before any work, and changes no file.
import os
from pathlib import Path

import program

# This set has trillions of wakeups in its horizon, so its table and map would never be finished.
ENDLESS = "--slack 0..1ms --target 150 --cap 1000000000s 700001,700027,700057"


def expect_refusal(arguments, code, message):
    finished = program.run(arguments, processor_seconds=2)
    outcome = finished.returncode, finished.stdout, finished.stderr
    assert outcome == (code, "", f"slack-map: {message}\n"), finished
    assert sorted(os.listdir()) == names and not os.listdir("folder")
    assert Path("old.ppm").read_text() == "an earlier picture"


Path("old.ppm").write_text("an earlier picture")
os.mkdir("folder")
os.symlink("no", "link")
names = sorted(os.listdir())

MISSING = "no such file or folder"
UNSAVABLE = {
    "no/map.ppm": MISSING,
    "folder/no/map.ppm": MISSING,
    "no/../map.ppm": MISSING,
    "link/map.ppm": MISSING,
    os.path.abspath("no/map.ppm"): MISSING,
    "old.ppm/map.ppm": "it isn't a folder",
    "folder": "it's a folder",
    "no/": "the path or the operation is invalid",
    "/dev/no/map.ppm": MISSING,
}

for overall in ["", "--overall"]:
    for path, reason in UNSAVABLE.items():
        expect_refusal(f"{ENDLESS} --scale 1..1.2 {overall} -o {path}", 1, f'"{path}": {reason}')

    # A scale that's wrong for a later set comes before the first set's work, and before the folder.
    for path in ["old.ppm", "new.ppm", *UNSAVABLE]:
        for scale, period in [("0.1", "4ns"), ("1.2", "900000000s")]:
            message = f"at scale {scale}, a period of {period} falls outside 1 to 10^18 ns"
            expect_refusal(f"{ENDLESS} {period} --scale 0.1..1.2 {overall} -o {path}", 2, message)

# An ordinary set, whose map would take many seconds.
arguments = "--scale 0.5..2 --slack 0..10ms --target 150 -o no/map.ppm 100us,1ms~100us,33.333ms"
expect_refusal(arguments, 1, f'"no/map.ppm": {MISSING}')
