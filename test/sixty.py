"""Variations on the sixty-figure book, which is far too large to be searched in full."""
import pathlib
import re

from writing import entry

BOOK = pathlib.Path(__file__).with_name("sixty-figures.dance").read_text()
IN_PLACE = ("A B C D E F G H => A B C D E F G H", "J K L M N P Q R => J K L M N P Q R")


def with_short_figure(short, long):
    """The book's own figures have 4, 8 or 16 beats, so each of these two needs the other."""
    change = ("A B C D E F G H => A B C E D F G H", "J K L M N P Q R => J K L N M P Q R")
    return (
        BOOK
        + entry("figure Quick change", f"beats {short}", *change)
        + entry("figure Long swing", f"beats {long}", *IN_PLACE)
    )


def with_leaders(man, woman, place=0):
    """Adds a figure that needs these two in this place, counted from the top."""
    rows = [
        " ".join((who if column == place else "*") + arrow for column in range(8))
        for who, arrow in ((man, "v"), (woman, "^"))
    ]
    return (
        BOOK
        + entry("formation leaders in place", *rows)
        + entry("figure Lead a circle", "beats 8", "from leaders in place", *IN_PLACE)
    )


def with_progression(places):
    """Each couple ends this many places further up, and those at the top go to the bottom."""
    order = [(column + places) % 8 + 1 for column in range(8)]
    rows = [" ".join(f"{couple}{role}" for couple in order) for role in ("Mv", "W^")]
    return re.sub(r"finish\n.*\n.*\n", entry("finish", *rows), BOOK)
