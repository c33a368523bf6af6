#!/usr/bin/env python3
"""A dance that's placed figure by figure is counted in full, however little room there is."""
import pathlib

from expect import expect_blamed, expect_one_dance
from program import output_of
from sixty import BOOK
from writing import with_wishes

OWN = [
    "at 1 Half star, ends",
    "at 5 Cross over, ends",
    "at 9 Change on the sides, ends",
    "at 13 Circle one place, all",
    "at 17 Hey for four, all",
    "at 33 Circle three places, all",
    "at 41 Tops gallop to the bottom",
    "at 49 Back to back with neighbor, inside couples",
    "at 57 Right hands across, ends",
    "no repeats",
]
for room in (1, 16_000_000):
    expect_one_dance(BOOK, OWN, "--positions", room)

expect_blamed(BOOK, OWN[:8] + ["at 57 Cast off, all"], 8, "--positions", 1_000_000)

# The wishes may come in any order, and no placed figure has a swap.
BACKWARD = [
    "at 61 Change on the sides, ends",
    "at 57 Half star, tops",
    "at 49 Right hands across, inside couples",
    "at 45 Cross over, ends",
    "at 41 Change on the sides, all",
    "at 33 Tops gallop to the bottom",
    "at 17 Hey for four, all",
    "at 13 Half star, inside couples",
    "at 9 Circle one place, all",
    "at 5 Half star, all",
    "at 1 Second corners cross, all",
    "no repeats",
]
CARD = pathlib.Path(__file__).with_name("placed-dance.txt").read_text()
assert output_of(with_wishes(BOOK, BACKWARD), "-n", 3, "--positions", 1, "--swaps") == CARD
