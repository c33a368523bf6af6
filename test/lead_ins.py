#!/usr/bin/env python3
"""Wishes for figures that would need another to be danced twice, along with no repeats."""
from expect import expect_blamed, expect_cards_by_seed, expect_one_dance
from sixty import BOOK
from writing import entry

ACROSS = ("Av Bv Cv Dv Ev Fv Gv Hv", "J^ K^ L^ M^ N^ P^ Q^ R^")
NEIGHBORS = ("A> B< C> D< E> F< G> H<", "J> K< L> M< N> P< Q> R<")


def figure(name, beats, before, after):
    rows = (f"{old} => {new}" for old, new in zip(before, after))
    return entry(f"figure {name}", f"beats {beats}", *rows)


ONE_LEAD_IN = (
    BOOK
    + figure("Turn to your neighbor", 4, ACROSS, NEIGHBORS)
    + figure("Swing your neighbor", 8, NEIGHBORS, ACROSS)
    + figure("Gypsy your neighbor", 8, NEIGHBORS, ACROSS)
)
TWO_LEAD_INS = ONE_LEAD_IN + figure("Set and face your neighbor", 4, ACROSS, NEIGHBORS)
WISHES = ["include Swing your neighbor", "include Gypsy your neighbor", "no repeats"]

expect_blamed(ONE_LEAD_IN, WISHES, 2)
expect_cards_by_seed(TWO_LEAD_INS, WISHES, seeds=[1])
expect_one_dance(TWO_LEAD_INS, WISHES + [
    "at 1 First corners cross, all",
    "at 5 Circle one place, all",
    "at 9 Tops gallop to the bottom",
    "at 17 Half star, all",
    "at 21 Set and face your neighbor",
    "at 25 Gypsy your neighbor",
    "at 33 Change on the sides, all",
    "at 37 Turn to your neighbor",
    "at 41 Swing your neighbor",
    "at 49 Back to back with neighbor, all",
    "at 57 Right hands across, inside couples",
])

# So it is whatever the figure is needed for, whichever wish comes last, and among other wishes.
ONE_WAY_OUT = (
    BOOK
    + figure("Swing your neighbor", 8, ACROSS, NEIGHBORS)
    + figure("Gypsy your neighbor", 8, ACROSS, NEIGHBORS)
    + figure("Turn back", 4, NEIGHBORS, ACROSS)
)
ONE_WAY_TO_FILL_A_PHRASE = (
    BOOK
    + figure("Swing your neighbor", 14, ACROSS, ACROSS)
    + figure("Gypsy your neighbor", 14, ACROSS, ACROSS)
    + figure("Balance", 2, ACROSS, ACROSS)
)
OTHERS = ["include Half star, all", "meet 1M 2W", "omit Cast off, all"]

for book in (ONE_LEAD_IN, ONE_WAY_OUT, ONE_WAY_TO_FILL_A_PHRASE):
    for wishes in (WISHES, WISHES[::-1], OTHERS + ["at 17 Swing your neighbor"] + WISHES[1:]):
        expect_blamed(book, wishes, len(wishes) - 1, "--positions", "2000000")
