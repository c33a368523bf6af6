#!/usr/bin/env python3
"""Times the built program on whole books with random wishes: python3 slow/wish_speed.py PROGRAM

Half a dozen mixed wishes should give cards within ten seconds. The gate doesn't run this, since the
result depends on the machine.
"""
import pathlib
import random
import re
import subprocess
import sys
import time

sys.path.append(str(pathlib.Path(__file__).resolve().parent.parent / "test"))
from books import books


def random_wishes(rng, text):
    figures = re.findall(r"figure (.*)\n  beats (\d+)", text)
    dancers = sorted(set(re.findall(r"\d[MW]", text)))
    name, beats = rng.choice(figures)
    wishes = ["no repeats", f"at {65 - int(beats)} {name}", f"omit {rng.choice(figures)[0]}"]
    wishes += [f"include {rng.choice(figures)[0]}"]
    return wishes + ["meet " + " ".join(rng.sample(dancers, 2)) for _ in range(2)]


for name, text in books().items():
    for seed in range(3):
        wishes = "".join(f"  {wish}\n" for wish in random_wishes(random.Random(seed), text))
        start = time.monotonic()
        run = subprocess.run(
            [sys.argv[1], "-"], input=f"wishes\n{wishes}{text}", capture_output=True, text=True
        )
        seconds = time.monotonic() - start
        print(f"{seconds:4.1f} s  {name}: {(run.stdout or run.stderr).splitlines()[0]}")
        assert run.returncode in (0, 1, 3) and seconds < 10
