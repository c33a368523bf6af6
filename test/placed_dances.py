#!/usr/bin/env python3
"""A dance that's placed figure by figure is counted in full, however little room there is."""
from expect import expect_blamed, expect_one_dance
from sixty import BOOK

OWN = [
    "at 1 Half star, ends",
    "at 5 Cross over, ends",
    "at 9 Change on the sides, ends",
    "at 13 Circle one place, all",
    "at 17 Hey for four, all",
    "at 33 Circle three places, all",
    "at 41 Tops gallop to the bottom",
    "at 49 Back to back with neighbor, inside couples",
    "at 57 Right hands across, ends",
    "no repeats",
]
for room in (1, 16_000_000):
    expect_one_dance(BOOK, OWN, "--positions", room)

expect_blamed(BOOK, OWN[:8] + ["at 57 Cast off, all"], 8, "--positions", 1_000_000)
