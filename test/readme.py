#!/usr/bin/env python3
"""The README shows its first example's file, and all that the program prints for it."""
import pathlib

from books import example
from program import output_of

README = (pathlib.Path(__file__).resolve().parent.parent / "README.md").read_text()
TEXT = example("two-figures")
assert f"```\n{TEXT}```" in README
assert f"```\n{output_of(TEXT)}```" in README
