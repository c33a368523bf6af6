#!/usr/bin/env python3
"""Wishes for a figure that certain dancers have to lead, and dances each card."""
from expect import expect_cards_by_seed, expect_many, expect_one_dance
from sixty import with_leaders

FIVES = with_leaders("5", "5")
WISHES = ["include Lead a circle", "no repeats"]

expect_one_dance(FIVES, WISHES + [
    "at 1 Change on the sides, top half",
    "at 5 Cross over, all",
    "at 9 Change on the sides, bottom half",
    "at 13 Half star, all",
    "at 17 Tops gallop to the bottom",
    "at 25 Circle one place, all",
    "at 29 First corners cross, all",
    "at 33 Half star, inside couples",
    "at 37 Change on the sides, ends",
    "at 41 Lead a circle",
    "at 49 Cross over, inside couples",
    "at 53 Half star, ends",
    "at 57 Change on the sides, inside couples",
    "at 61 Change on the sides, all",
])
expect_cards_by_seed(FIVES, WISHES)
expect_cards_by_seed(FIVES, WISHES[:1])

# So it is for any couple or dancer who's needed four places from home, whether the figure is wished
# for anywhere or on one beat.
for man, woman, place in [
    ("5", "5", 0), ("5M", "5W", 0), ("5M", "*", 0), ("*", "6M", 1), ("7", "7", 2), ("8", "8", 3),
]:
    for wish in ("include Lead a circle", "at 25 Lead a circle"):
        expect_many(with_leaders(man, woman, place), [wish, "no repeats"])
