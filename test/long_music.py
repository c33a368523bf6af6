#!/usr/bin/env python3
"""Very long music leaves each stop little room, so a set with wishes mustn't stray far from home."""
from books import example
from expect import expect_cards
from writing import with_wishes

LONG = example("eight-couples").replace("music", "music" + " 16" * 1000)
for seed in (1, 2, 3):
    expect_cards(with_wishes(LONG, ["meet 1M 2M"]), 1, "--seed", seed, "--positions", 4_000_000)
