#!/usr/bin/env python3
"""Runs the built program with --swaps on whole books, and tries each figure in each place of a card.

The last case is the longest card that there can be.
"""
import itertools
import re

from books import books
from dancing import both_sides, entries, grants, is_in, items, marks
from program import output_of, split_cards
from writing import entry, with_wishes


def outline(output):
    """Returns the opening lines, and each card's figures, each with the names of its swaps."""
    headline, cards = split_cards(output)
    return headline, [
        [
            (re.search(r": (.*?)(?: \(from .*\))?\n", step)[1], re.findall("Or: (.*)", step))
            for step in card.split("\n\n")[:-1]
        ]
        for card in cards
    ]


def dance(book, names):
    """Returns the floor after each figure, or None if that breaks a rule or a wish."""
    floor = marks(book["opening"])
    waits = {dancer: 0 for dancer, _ in floor.values()}
    met = {dancer: set() for dancer in waits}
    beat, danced, floors = 0, [], []
    for name in names:
        figure = book["figure " + name]
        before, after = both_sides(figure)
        starts = [is_in(floor, marks(book["formation " + own])) for own in items(figure, "from")]
        drawn = {spot: ("*", arrows) for spot, (_, arrows) in before.items()}
        if not (is_in(floor, drawn) and any(starts or [True])):
            return None

        cast = {label: floor[spot] for spot, (label, _) in before.items()}
        for group in items(figure, "meet"):
            for one, other in itertools.permutations(group.split(), 2):
                met[cast[one][0]].add(cast[other][0])

        beats = int(items(figure, "beats")[0])
        for spot, (dancer, _) in floor.items():
            waits[dancer] = waits[dancer] + beats if before[spot][0] == "-" else 0
        if any(max(waits.values()) > int(limit) for limit in items(book, "idle")):
            return None

        floor = {
            spot: floor[spot] if label == "-" else (cast[label][0], arrow or cast[label][1])
            for spot, (label, arrow) in after.items()
        }
        danced.append((str(beat + 1), name))
        beat += beats
        floors.append(floor)

    return floors if all(grants(danced, met, wish) for wish in book.get("wishes", [])) else None


def check(text, *options):
    """Checks that ten cards list all of their swaps and no others, and returns the opening lines."""
    book = entries(text)
    figures = [heading.split(" ", 1)[1] for heading in book if heading.startswith("figure ")]
    output = output_of(text, "--count", "10", "--swaps", *options)
    assert re.sub(r"(      Or: .*\n)+\n", "\n", output) == output_of(text, "--count", "10", *options)
    headline, cards = outline(output)
    assert any(swaps for card in cards for _, swaps in card), headline
    for card in cards:
        names = [name for name, _ in card]
        floors = dance(book, names)
        for n, (name, swaps) in enumerate(card):
            beats = items(book["figure " + name], "beats")
            assert swaps == [
                other
                for other in figures
                if other != name
                and items(book["figure " + other], "beats") == beats
                and dance(book, names[:n] + [other] + names[n + 1:]) == floors
            ], (names, n, swaps)
    return headline


BOOKS = books()
assert "ran out of room" in check(BOOKS["8-couples-100-figures-idle-8"], "--positions", "1000000")
check(BOOKS["4-couples-100-figures-idle-16"])
WISHES = [
    "no repeats",
    "meet 2W 3W",
    "meet 2M 1W",
    "include Second corners cross, all, in 4 from proper lines",
    "at 29 Neighbors cross, all, in 4 from facing across",
]
check(with_wishes(BOOKS["4-couples-100-figures-idle-16"], WISHES), "--positions", "1000000")

# This has 65,535 figures, and 63 of them are placed. Any of the others can be swapped.
NAMES = ["Set", "Clap", "Stamp"]
longest = "music 65535\nidle 255\nopening\n  1M> 1W<\nfinish\n  1M 1W\n"
longest += "".join(entry(f"figure {name}", "beats 1", "A B => A B", "meet A B") for name in NAMES)
longest = with_wishes(longest, ["meet 1M 1W"] + [f"at {1000 * k + 1} Set" for k in range(63)])
_, [card] = outline(output_of(longest, "--count", "1", "--swaps"))
assert len(card) == 65535
for n, (name, swaps) in enumerate(card):
    is_placed = n % 1000 == 0 and n < 63000
    assert swaps == [other for other in NAMES if other != name and not is_placed], n
