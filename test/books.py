"""Writes callers' whole books for longways sets into a folder: python3 test/books.py FOLDER"""
import pathlib
import random
import sys

from writing import entry

LABELS = ("ABCDEFGH", "JKLMNPQR")

# A group of four is numbered 0 1 over 2 3. Each figure has its possible lengths, who ends on each
# spot (None for a dancer who stands), and who meets.
PARTNERS, NEIGHBORS, ALL_FOUR = [(0, 2), (1, 3)], [(0, 1), (2, 3)], [(0, 1, 2, 3)]
FOURS = {
    "Ladies' chain": ([8], (0, 1, 3, 2), [(2, 3), (0, 3), (1, 2)]),
    "Men's chain": ([8], (1, 0, 2, 3), [(0, 1), (0, 3), (1, 2)]),
    "Chain over and back": ([16], (0, 1, 2, 3), PARTNERS + NEIGHBORS),
    "Half rights and lefts": ([8], (3, 2, 1, 0), PARTNERS + NEIGHBORS),
    "Three changes of a chain": ([8, 16], (1, 0, 3, 2), PARTNERS + NEIGHBORS),
    "Half star": ([4], (3, 2, 1, 0), ALL_FOUR),
    "Star once round": ([8], (0, 1, 2, 3), ALL_FOUR),
    "Star three places": ([8], (1, 3, 0, 2), ALL_FOUR),
    "Star and back": ([16], (0, 1, 2, 3), ALL_FOUR),
    "Circle left one place": ([4], (2, 0, 3, 1), ALL_FOUR),
    "Circle right one place": ([4], (1, 3, 0, 2), ALL_FOUR),
    "Circle halfway": ([4, 8], (3, 2, 1, 0), ALL_FOUR),
    "Circle three places": ([8], (1, 3, 0, 2), ALL_FOUR),
    "Partners cross": ([4], (2, 3, 0, 1), PARTNERS),
    "Neighbors cross": ([4], (1, 0, 3, 2), NEIGHBORS),
    "First corners cross": ([4], (3, None, None, 0), [(0, 3)]),
    "Second corners cross": ([4], (None, 2, 1, None), [(1, 2)]),
    "Cast off one place": ([4, 8], (1, 0, 3, 2), []),
    "Cross and cast": ([8], (1, 2, 3, 0), [(0, 2)]),
    "Cast, and lead back": ([16], (0, 1, 2, 3), [(0, 2)]),
    "Lead down, and cast": ([16], (1, 0, 3, 2), [(0, 2)]),
}


def groups_of(couples):
    """Maps each part of the set to the first column of each of its fours."""
    parts = {
        "all": list(range(0, couples, 2)),
        "inside couples": list(range(1, couples - 1, 2)),
        "top four": [0],
        "bottom four": [couples - 2],
    }
    if couples > 4:
        parts["all but the top four"] = list(range(2, couples, 2))
        parts["all but the bottom four"] = list(range(0, couples - 2, 2))
        parts["middle four"] = [couples // 2 - 1]
    return parts


def drawn_figure(title, beats, start, before, after, met):
    """Returns the figure's full name, and the lines of its entry."""
    lines = [f"beats {beats}", f"from {start}"]
    lines += [f"{' '.join(old)}  =>  {' '.join(new)}" for old, new in zip(before, after)]
    lines += [f"meet {', '.join(met)}"] * bool(met)
    return f"{title}, in {beats} from {start}", lines


def in_fours(couples, name, part, beats, start, turns=False):
    _, sources, meetings = FOURS[name]
    before = [["-"] * couples for _ in range(2)]
    after = [["-"] * couples for _ in range(2)]
    met = []
    for first in groups_of(couples)[part]:
        labels = [row[first + column] for row in LABELS for column in (0, 1)]
        for spot, source in enumerate(sources):
            row, column = spot // 2, first + spot % 2
            if source is None and not turns and start != "facing neighbors":
                continue
            before[row][column] = labels[spot]
            arrow = "><"[column % 2] if turns else "v^"[row]
            after[row][column] = labels[spot if source is None else source] + arrow
        met += [" ".join(labels[spot] for spot in group) for group in meetings]

    return drawn_figure(f"{name}, {part}{', and turn' * turns}", beats, start, before, after, met)


def long_cast(couples, first, last, beats, start):
    """One couple casts down from the first column to the last, and those between move up."""
    before, after = [], []
    for row, arrow in zip(LABELS, "v^"):
        above, below = ["-"] * first, ["-"] * (couples - 1 - last)
        moved = row[first + 1:last + 1] + row[first]
        before.append(above + list(row[first:last + 1]) + below)
        after.append(above + [label + arrow for label in moved] + below)
    met = [f"{LABELS[0][first]} {LABELS[1][first]}"]
    title = f"Cast from place {first + 1} to {last + 1}"
    return drawn_figure(title, beats, start, before, after, met)


def figure(rng, couples, formations):
    start = rng.choice(formations + ["facing across"])
    in_lines = start.replace("neighbors", "across")
    if rng.random() < 0.06:
        first = rng.choice([0, 0, rng.randrange(couples - 2)])
        last = rng.randrange(first + 2, couples)
        return long_cast(couples, first, last, rng.choice([8, 16]), in_lines)

    name = rng.choice(list(FOURS))
    beats = rng.choice(FOURS[name][0])
    part = rng.choice(list(groups_of(couples)) + ["all", "all", "inside couples"])
    if part != "all":
        return in_fours(couples, name, part, beats, in_lines)
    turns = "facing neighbors" in formations and rng.random() < 0.25
    return in_fours(couples, name, part, beats, start, turns)


def book(couples, figure_count, idle, formation_count, seed):
    rng = random.Random(seed)
    numbers = list(range(1, couples + 1))

    def lines(men, women):
        return f"  {' '.join(men)}\n  {' '.join(women)}\n\n"

    def proper(order):
        return lines([f"{n}Mv" for n in order], [f"{n}W^" for n in order])

    formations = {
        "proper lines": lines(["Mv"] * couples, ["W^"] * couples),
        "facing across": lines(["*v"] * couples, ["*^"] * couples),
        "facing neighbors": lines(*[["*> *<"] * (couples // 2)] * 2),
    }
    names = list(formations)[:formation_count]
    figures = dict(
        in_fours(couples, "Neighbors cross", part, 4, "facing across")
        for part in ("all", "inside couples")
    )
    while len(figures) < figure_count:
        figures.update([figure(rng, couples, names)])

    return (
        f"music 16 16 16 16\nidle {idle}\n\n"
        f"opening\n{proper(numbers)}finish\n{proper(numbers[1:] + [1])}"
        + "".join(f"formation {name}\n{formations[name]}" for name in names)
        + "".join(entry(f"figure {title}", *body) + "\n" for title, body in figures.items())
    )


def example(name):
    return (pathlib.Path(__file__).resolve().parent.parent / f"examples/{name}.dance").read_text()


def books():
    """Maps a name to each book's text."""
    return {
        f"{couples}-couples-{count}-figures-idle-{idle}": book(
            couples, count, idle, 2 + (count + idle // 8) % 2, seed=couples * count + idle
        )
        for couples in (4, 6, 8)
        for count in (30, 65, 100)
        for idle in (8, 16)
    }


if __name__ == "__main__":
    folder = pathlib.Path(sys.argv[1])
    folder.mkdir(parents=True, exist_ok=True)
    for name, text in books().items():
        (folder / f"{name}.dance").write_text(text)
