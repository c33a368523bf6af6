#!/usr/bin/env python3
"""Compares two builds on whole books: python3 slow/same_answers.py OLD NEW

No test pins what a search with wishes keeps when it runs out of room, since another version may
keep other dances. Run this after a change that's meant to leave every answer as it was.
"""
import pathlib
import random
import re
import sys
import time

sys.path.append(str(pathlib.Path(__file__).resolve().parent.parent / "test"))
from books import books, example
from program import run
from sixty import BOOK, with_leaders, with_progression, with_short_figure
from writing import with_wishes

ROOMS_AND_SEEDS = [(1, 1), (30_000, 2), (300_000, 3), (1_000_000, 4), (3_000_000, 5)]
DEFAULT_ROOM = 16_000_000


def some_wishes(rng, text, includes):
    figures = re.findall(r"figure (.*)\n  beats (\d+)", text)
    dancers = sorted(set(re.findall(r"\d[MW]", text)))
    name, beats = rng.choice(figures)
    wishes = [f"include {own}" for own, _ in rng.sample(figures, includes)]
    wishes += [f"at {65 - int(beats)} {name}"] * rng.randrange(2)
    wishes += [f"omit {rng.choice(figures)[0]}"]
    return wishes + ["meet " + " ".join(rng.sample(dancers, 2)) for _ in range(rng.randrange(3))]


def cases():
    """Yields a name, a book, its wishes, and the rooms and seeds to try."""
    for name, text in {**books(), "sixty": BOOK}.items():
        rng = random.Random(name)
        yield name, text, [], ROOMS_AND_SEEDS
        yield name, text, some_wishes(rng, text, 2), ROOMS_AND_SEEDS
        for includes in (0, 2, 5):
            yield name, text, some_wishes(rng, text, includes) + ["no repeats"], ROOMS_AND_SEEDS

    long = example("eight-couples").replace("music", "music" + " 16" * 40)
    for name, text, wishes in [
        ("the fives lead", with_leaders("5", "5"), ["include Lead a circle"]),
        ("the fives lead", with_leaders("5", "5"), ["include Lead a circle", "no repeats"]),
        ("a double progression", with_progression(2), ["no repeats"]),
        ("a figure of 2 beats", with_short_figure(2, 14), ["include Quick change", "no repeats"]),
        ("long music", long, ["meet 1M 2M"]),
    ]:
        yield name, text, wishes, ROOMS_AND_SEEDS + [(DEFAULT_ROOM, 1), (DEFAULT_ROOM, 2)]


seconds, exits = [0, 0], []
for name, text, wishes, settings in cases():
    for room, seed in settings:
        options = ("--count", 20, "--positions", room, "--seed", seed)
        answers = []
        for n, program in enumerate(sys.argv[1:]):
            start = time.monotonic()
            answers.append(run(with_wishes(text, wishes), *options, program=program))
            seconds[n] += time.monotonic() - start
        assert answers[0] == answers[1], (name, wishes, room, seed)
        exits.append(answers[0][0])

for code in sorted(set(exits)):
    print(f"{exits.count(code)} runs gave the same answer, and exited with {code}.")
print(f"The old build took {seconds[0]:.0f} s, and the new one {seconds[1]:.0f} s.")
