"""Writes the parts of a caller's file."""


def entry(heading, *lines):
    return f"{heading}\n" + "".join(f"  {line}\n" for line in lines)


def with_wishes(book, wishes):
    return book + entry("wishes", *wishes)


def line_of_wish(book, index):
    """Returns the line that `with_wishes` puts this wish on. The first wish is 0."""
    return len(book.splitlines()) + 2 + index
