#!/usr/bin/env python3
"""Wishes for a figure that only one other can fill a phrase with, and dances each card."""
from expect import expect_cards_by_seed, expect_many, expect_one_dance
from sixty import with_short_figure

WISHES = ["include Quick change", "no repeats"]

expect_one_dance(with_short_figure(2, 14), WISHES + [
    "at 1 Change on the sides, inside couples",
    "at 5 Half star, all",
    "at 9 Cross over, all",
    "at 13 Change on the sides, all",
    "at 17 Long swing",
    "at 31 Quick change",
    "at 33 Tops gallop to the bottom",
    "at 41 Cross over, ends",
    "at 45 Circle one place, bottom half",
    "at 49 Half star, ends",
    "at 53 Right hands across, inside couples",
    "at 61 First corners cross, bottom half",
])
expect_cards_by_seed(with_short_figure(2, 14), WISHES)

# So it is however the two share their beats, though some could fill those by repeating.
for short in (1, 2, 3):
    for total in (8, 12, 16):
        expect_many(with_short_figure(short, total - short), WISHES)
