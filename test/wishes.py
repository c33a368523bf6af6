#!/usr/bin/env python3
"""Runs the built program on whole books with wishes, and dances each card that it prints."""
import pathlib
import re

from books import book as random_book, books, example
from expect import expect_blamed, expect_cards, expect_many, expect_one_dance
from writing import with_wishes

BOOKS = books()
BOOKS["short phrases"] = random_book(8, 100, 32, 2, 173).replace("16 16 16 16", "8 8 8 8 8 8 8 8")
BOOKS["sixty"] = pathlib.Path(__file__).with_name("sixty-figures.dance").read_text()


# These leave few of the books' dances, and thousands are found even with a quarter of the default
# room. For the last two, it's not enough to favor the states that have granted the most wishes.
RARE = [
    ("4-couples-100-figures-idle-16", [
        "include Lead down, and cast, top four, in 16 from facing across",
        "meet 2W 3W",
        "include Second corners cross, all, in 4 from proper lines",
        "no repeats",
        "meet 2M 1W",
        "at 29 Neighbors cross, all, in 4 from facing across",
    ]),
    ("6-couples-100-figures-idle-16", [
        "include Partners cross, all but the top four, in 4 from facing across",
        "include Cast, and lead back, middle four, in 16 from facing across",
        "include Star once round, all, in 8 from facing across",
        "meet 6W 4M",
        "meet 1M 2M",
        "no repeats",
    ]),
    ("8-couples-100-figures-idle-16", [
        "include Cast off one place, top four, in 8 from proper lines",
        "meet 3M 8W",
        "meet 5M 8M",
        "no repeats",
        "include Circle three places, inside couples, in 8 from facing across",
        "meet 8W 4M",
    ]),
    ("8-couples-100-figures-idle-16", [
        "meet 2W 1M",
        "meet 4M 2M",
        "meet 8M 6M",
        "no repeats",
        "include Half star, bottom four, in 4 from facing across",
        "meet 3M 7M",
    ]),
]

for book, wishes in RARE:
    expect_many(BOOKS[book], wishes, count=20)

# These need the default room.
expect_many(BOOKS["short phrases"], [
    "no repeats",
    "include Circle left one place, all but the bottom four, in 4 from facing across",
    "at 1 Neighbors cross, inside couples, in 4 from facing across",
    "omit Circle left one place, all but the top four, in 4 from proper lines",
    "meet 7W 1W",
    "meet 3M 1W",
], room=16_000_000, count=20)

# Very long music leaves each stop little room, so the set mustn't stray far from home.
BOOKS["long"] = example("eight-couples").replace("music", "music" + " 16" * 1000)
for seed in "123":
    expect_cards(with_wishes(BOOKS["long"], ["meet 1M 2M"]), 1, "--seed", seed, "--positions", "4000000")


# This book can't be searched in full, but its contradictions are still found.
LARGE = "8-couples-100-figures-idle-16"
CROSS = "Neighbors cross, all, in 4 from facing across"
LONG = re.findall(r"figure (.*, all, in 16 from facing across)", BOOKS[LARGE])[0]
expect_blamed(BOOKS[LARGE], [f"include {CROSS}", "meet 1M 2W", f"omit {CROSS}", "no repeats"], 2, "--positions", 1_000_000)
expect_blamed(BOOKS[LARGE], ["no repeats", f"at 25 {LONG}", "meet 1M 2W"], 1, "--positions", 1_000_000)
expect_blamed(BOOKS[LARGE], [f"at 29 {CROSS}", f"at 33 {CROSS}", "no repeats"], 2, "--positions", 1_000_000)

# A dance that's placed figure by figure is counted in full, however little room there is.
OWN = [
    "at 1 Half star, ends",
    "at 5 Cross over, ends",
    "at 9 Change on the sides, ends",
    "at 13 Circle one place, all",
    "at 17 Hey for four, all",
    "at 33 Circle three places, all",
    "at 41 Tops gallop to the bottom",
    "at 49 Back to back with neighbor, inside couples",
    "at 57 Right hands across, ends",
    "no repeats",
]
for room in ("1", "16000000"):
    expect_one_dance(BOOKS["sixty"], OWN, "--positions", room)

expect_blamed(BOOKS["sixty"], OWN[:8] + ["at 57 Cast off, all"], 8, "--positions", 1_000_000)
