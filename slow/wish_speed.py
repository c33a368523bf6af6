#!/usr/bin/env python3
"""Times the built program on whole books with wishes: python3 slow/wish_speed.py PROGRAM

Half a dozen random wishes should be answered within ten seconds, and those that NOTES.md promises
cards for should get them in that time. The gate doesn't run this, since the result depends on the
machine.
"""
import pathlib
import random
import re
import sys
import time

sys.path.append(str(pathlib.Path(__file__).resolve().parent.parent / "test"))
from books import books
from program import run
from sixty import with_leaders, with_progression, with_short_figure
from writing import with_wishes


def random_wishes(rng, text):
    figures = re.findall(r"figure (.*)\n  beats (\d+)", text)
    dancers = sorted(set(re.findall(r"\d[MW]", text)))
    name, beats = rng.choice(figures)
    wishes = ["no repeats", f"at {65 - int(beats)} {name}", f"omit {rng.choice(figures)[0]}"]
    wishes += [f"include {rng.choice(figures)[0]}"]
    return wishes + ["meet " + " ".join(rng.sample(dancers, 2)) for _ in range(2)]


def timed(name, text, wishes, *options):
    """Returns the exit code."""
    start = time.monotonic()
    code, output, errors = run(with_wishes(text, wishes), *options, program=sys.argv[1])
    seconds = time.monotonic() - start
    print(f"{seconds:4.1f} s  {name}: {(output or errors).splitlines()[0]}")
    assert seconds < 10
    return code


for name, text in books().items():
    for seed in range(3):
        assert timed(name, text, random_wishes(random.Random(seed), text)) in (0, 1, 3)

for name, text, wishes in [
    ("the fives lead", with_leaders("5", "5"), ["include Lead a circle"]),
    ("the fives lead, no repeats", with_leaders("5", "5"), ["include Lead a circle", "no repeats"]),
    ("a double progression", with_progression(2), ["no repeats"]),
    ("a figure of 2 beats", with_short_figure(2, 14), ["include Quick change", "no repeats"]),
]:
    for seed in "12345":
        assert timed(name, text, wishes, "--seed", seed) == 0
