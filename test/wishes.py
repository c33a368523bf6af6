#!/usr/bin/env python3
"""Runs the built program on whole books with wishes, and dances each card that it prints."""
import re

from books import books
from cards import check

BOOKS = books()


def with_wishes(book, wishes):
    return "wishes\n" + "".join(f"  {wish}\n" for wish in wishes) + BOOKS[book]


def count_in(headline):
    return int(re.match(r"Found ([\d,]+)", headline)[1].replace(",", ""))


# These leave few of the books' dances. Keeping states at random, or by how many wishes they grant,
# finds hardly any for the last two.
RARE = [
    ("4-couples-100-figures-idle-16", [
        "include Lead down, and cast, top four, in 16 from facing across",
        "meet 2W 3W",
        "include Second corners cross, all, in 4 from proper lines",
        "no repeats",
        "meet 2M 1W",
        "at 29 Neighbors cross, all, in 4 from facing across",
    ]),
    ("6-couples-100-figures-idle-16", [
        "include Partners cross, all but the top four, in 4 from facing across",
        "include Cast, and lead back, middle four, in 16 from facing across",
        "include Star once round, all, in 8 from facing across",
        "meet 6W 4M",
        "meet 1M 2M",
        "no repeats",
    ]),
    ("8-couples-100-figures-idle-16", [
        "include Cast off one place, top four, in 8 from proper lines",
        "meet 3M 8W",
        "meet 5M 8M",
        "no repeats",
        "include Circle three places, inside couples, in 8 from facing across",
        "meet 8W 4M",
    ]),
    ("8-couples-100-figures-idle-16", [
        "meet 2W 1M",
        "meet 4M 2M",
        "meet 8M 6M",
        "no repeats",
        "include Half star, bottom four, in 4 from facing across",
        "meet 3M 7M",
    ]),
]

for book, wishes in RARE:
    headline = check(with_wishes(book, wishes), 20)
    assert count_in(headline) >= 1000, (book, headline)
