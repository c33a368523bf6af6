#!/usr/bin/env python3
"""Wishes for no repeats with other progressions, and dances each card."""
from expect import expect_cards_by_seed, expect_many, expect_one_dance
from sixty import with_progression

expect_one_dance(with_progression(2), [
    "no repeats",
    "at 1 Half star, top half",
    "at 5 Change on the sides, inside couples",
    "at 9 Half star, all",
    "at 13 Half star, tops",
    "at 17 Change on the sides, bottom half",
    "at 21 Circle three places, inside couples",
    "at 29 Second corners cross, inside couples",
    "at 33 Change on the sides, all",
    "at 37 Half star, inside couples",
    "at 41 Half star, ends",
    "at 45 Circle one place, inside couples",
    "at 49 First corners cross, inside couples",
    "at 53 Change on the sides, top half",
    "at 57 Tops gallop to the bottom",
])
expect_cards_by_seed(with_progression(2), ["no repeats"])

# So it is however far the couples progress, up or down, and with another wish.
for places in range(8):
    for wishes in (["no repeats"], ["no repeats", "meet 1M 4W"]):
        expect_many(with_progression(places), wishes, room=16_000_000)
