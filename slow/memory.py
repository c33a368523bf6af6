#!/usr/bin/env python3
"""Measures the built program's peak memory: python3 slow/memory.py PROGRAM

README.md says that the default room takes up to 1 GB. Each of these books is the worst that's known
for one part of the program. The gate doesn't run this, since the result depends on the machine.
"""
import os
import random
import subprocess
import sys

LABELS = list("ABCDEFGHJKLMNPQR")
NAMES = [f"{couple}{role}" for role in "MW" for couple in range(1, 9)]


def figure(name, beats, before, after):
    return f"figure {name}\n  beats {beats}\n  {' '.join(before)} => {' '.join(after)}\n"


def turning(music):
    """Sixteen dancers turn one at a time, so each figure of 8 beats multiplies the positions."""
    text = f"music {music}\nopening\n  {'^ '.join(NAMES)}^\nfinish\n  {' '.join(NAMES)}\n"
    for own in LABELS:
        for arrow in ">v<":
            after = [label + arrow * (label == own) for label in LABELS]
            text += figure(f"Turn {own}{arrow}", 8, LABELS, after)
    return text


def honors(count, fussiness):
    """Each faces everyone up. With some fussiness they start from different facings."""
    rng = random.Random(1)
    text = ""
    for n in range(count):
        before = [label + "^>v" * (rng.random() < fussiness) for label in LABELS]
        text += figure(f"Honor {n}", 15, before, [label + "^" for label in LABELS])
    return text


BOOKS = {
    "the finish takes millions of positions": turning("8 8 8 8 8 8 8"),
    "one move gathers a layer, 50 times over": turning("8 8 8 8 8 15") + honors(50, 0),
    "50 moves each gather most of a layer": turning("8 8 8 8 8 15") + honors(50, 0.3),
    "a full layer is gathered partway through": turning("8 8 8 8 8 8 8 15 8") + honors(10, 0.3),
}
BOOKS["a wish for no repeats fills the room"] = turning("8 8 8 8 8 8 8") + "wishes\n  no repeats\n"

peaks = []
for name, text in BOOKS.items():
    child = subprocess.Popen([sys.argv[1], "-"], stdin=subprocess.PIPE, stdout=subprocess.DEVNULL)
    child.stdin.write(text.encode())
    child.stdin.close()
    _, status, usage = os.wait4(child.pid, 0)
    assert status == 0, name
    peaks.append(usage.ru_maxrss // 1024)
    print(f"{peaks[-1]:6} MB  {name}")

assert max(peaks) <= 1024
