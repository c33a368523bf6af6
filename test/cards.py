#!/usr/bin/env python3
"""Dances the cards for books with no wishes. The last cases are the largest set, room and music."""
import random

from books import example
from expect import expect_cards


def needle_in_a_haystack():
    """Sixteen dancers and 40 random figures. Of 40 ** 8 sequences, one is known to fit."""
    rng = random.Random(1)
    names = [f"{couple}{role}" for role in "MW" for couple in range(1, 9)]
    orders = [rng.sample(range(16), 16) for _ in range(40)]
    finish = names
    for order in rng.choices(orders, k=8):
        finish = [finish[source] for source in order]

    text = f"music 16 16 16 16\nopening\n  {'^ '.join(names)}^\nfinish\n  {' '.join(finish)}\n"
    for number, order in enumerate(orders):
        before, after = (" ".join(map(str, labels)) for labels in (range(16), order))
        text += f"figure Number {number}\n  beats 8\n  {before} => {after}\n"
    return text


THREE, EIGHT = example("three-couples"), example("eight-couples")
assert expect_cards(THREE, 824) == "Found 824 dances.\n"

# A version that searched from the opening alone, on one core, gave this count too.
assert expect_cards(EIGHT.replace("music 16", "music"), 100) == "Found 88,364 dances.\n"
expect_cards(EIGHT, 100)
assert "ran out of room" not in expect_cards(needle_in_a_haystack(), 1)
assert "ran out of room" in expect_cards(EIGHT.replace("music", "music" + " 16" * 4), 100)
expect_cards(EIGHT.replace("music", "music" + " 16" * 4091), 1)
