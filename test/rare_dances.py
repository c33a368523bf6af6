#!/usr/bin/env python3
"""Wishes for several things at once in whole books, and dances each card."""
from books import book, books
from expect import expect_many

BOOKS = books()
SHORT_PHRASES = book(8, 100, 32, 2, 173).replace("16 16 16 16", "8 8 8 8 8 8 8 8")

# These leave few of the books' dances, and thousands are found even with a quarter of the default
# room. For the last two, it's not enough to favor the states that have granted the most wishes.
RARE = [
    ("4-couples-100-figures-idle-16", [
        "include Lead down, and cast, top four, in 16 from facing across",
        "meet 2W 3W",
        "include Second corners cross, all, in 4 from proper lines",
        "no repeats",
        "meet 2M 1W",
        "at 29 Neighbors cross, all, in 4 from facing across",
    ]),
    ("6-couples-100-figures-idle-16", [
        "include Partners cross, all but the top four, in 4 from facing across",
        "include Cast, and lead back, middle four, in 16 from facing across",
        "include Star once round, all, in 8 from facing across",
        "meet 6W 4M",
        "meet 1M 2M",
        "no repeats",
    ]),
    ("8-couples-100-figures-idle-16", [
        "include Cast off one place, top four, in 8 from proper lines",
        "meet 3M 8W",
        "meet 5M 8M",
        "no repeats",
        "include Circle three places, inside couples, in 8 from facing across",
        "meet 8W 4M",
    ]),
    ("8-couples-100-figures-idle-16", [
        "meet 2W 1M",
        "meet 4M 2M",
        "meet 8M 6M",
        "no repeats",
        "include Half star, bottom four, in 4 from facing across",
        "meet 3M 7M",
    ]),
]

for name, wishes in RARE:
    expect_many(BOOKS[name], wishes, count=20)

# These need the default room.
expect_many(SHORT_PHRASES, [
    "no repeats",
    "include Circle left one place, all but the bottom four, in 4 from facing across",
    "at 1 Neighbors cross, inside couples, in 4 from facing across",
    "omit Circle left one place, all but the top four, in 4 from proper lines",
    "meet 7W 1W",
    "meet 3M 1W",
], room=16_000_000, count=20)
