#!/usr/bin/env python3
"""These books can't be searched in full, but their contradictions are still found and blamed."""
import re

from books import books
from expect import expect_blamed
from sixty import BOOK, IN_PLACE
from writing import entry

LARGE = books()["8-couples-100-figures-idle-16"]
CROSS = "Neighbors cross, all, in 4 from facing across"
LONG = re.findall(r"figure (.*, all, in 16 from facing across)", LARGE)[0]

for wishes, index in [
    ([f"include {CROSS}", "meet 1M 2W", f"omit {CROSS}", "no repeats"], 2),
    (["no repeats", f"at 25 {LONG}", "meet 1M 2W"], 1),
    ([f"at 29 {CROSS}", f"at 33 {CROSS}", "no repeats"], 2),
]:
    expect_blamed(LARGE, wishes, index, "--positions", 1_000_000)

# The book's own figures have 4, 8 or 16 beats, so this one only fills a phrase if it's repeated.
BALANCE = entry("figure Balance", "beats 2", *IN_PLACE)
expect_blamed(BOOK + BALANCE, ["include Balance", "no repeats"], 1)
