#!/usr/bin/env python3
"""Measures the built program's peak memory: python3 slow/memory.py PROGRAM

README.md says that the default room has taken about 900 MB with ordinary music, and 1.4 GB with the
longest. Each of these books is the worst that's known for one part of the program. The gate doesn't
run this, since the result depends on the machine.
"""
import os
import pathlib
import random
import subprocess
import sys

sys.path.append(str(pathlib.Path(__file__).resolve().parent.parent / "test"))
from writing import with_wishes

LABELS = list("ABCDEFGHJKLMNPQR")
NAMES = [f"{couple}{role}" for role in "MW" for couple in range(1, 9)]


def figure(name, beats, before, after):
    return f"figure {name}\n  beats {beats}\n  {' '.join(before)} => {' '.join(after)}\n"


def turning(music):
    """Sixteen dancers turn one at a time, so each figure of 8 beats multiplies the positions."""
    text = f"music {music}\nopening\n  {'^ '.join(NAMES)}^\nfinish\n  {' '.join(NAMES)}\n"
    for own in LABELS:
        for arrow in ">v<":
            after = [label + arrow * (label == own) for label in LABELS]
            text += figure(f"Turn {own}{arrow}", 8, LABELS, after)
    return text


def honors(count, fussiness):
    """Each faces everyone up. With some fussiness they start from different facings."""
    rng = random.Random(1)
    text = ""
    for n in range(count):
        before = [label + "^>v" * (rng.random() < fussiness) for label in LABELS]
        text += figure(f"Honor {n}", 15, before, [label + "^" for label in LABELS])
    return text


def longest_music():
    """Either of two dancers may stand on any beat. The draw holds 1,000 dances of 65,535 figures."""
    text = "music 65535\nidle 255\nopening\n  1M> 1W<\nfinish\n  1M 1W\n"
    for n, drawing in enumerate(["AB", "A-", "-B", "--"]):
        text += figure(f"Step {n}", 1, drawing, drawing)
    return text


def peak_megabytes(text):
    """This starts the program itself, as only wait4 gives one child's peak."""
    child = subprocess.Popen([sys.argv[1], "-"], stdin=subprocess.PIPE, stdout=subprocess.DEVNULL)
    child.stdin.write(text.encode())
    child.stdin.close()
    _, status, usage = os.wait4(child.pid, 0)
    assert status == 0, status
    return usage.ru_maxrss // 1024


ORDINARY = {
    "the finish takes millions of positions": turning("8 8 8 8 8 8 8"),
    "one move gathers a layer, 50 times over": turning("8 8 8 8 8 15") + honors(50, 0),
    "50 moves each gather most of a layer": turning("8 8 8 8 8 15") + honors(50, 0.3),
    "a full layer is gathered partway through": turning("8 8 8 8 8 8 8 15 8") + honors(10, 0.3),
    "a wish for no repeats fills the room": with_wishes(turning("8 8 8 8 8 8 8"), ["no repeats"]),
}

for books, most in [(ORDINARY, 1024), ({"the longest music": longest_music()}, 1536)]:
    for name, text in books.items():
        peak = peak_megabytes(text)
        print(f"{peak:6} MB  {name}")
        assert peak <= most, name
