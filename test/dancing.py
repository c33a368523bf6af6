"""Dances a printed card, dancer by dancer.

This reads the caller's file and the printed text for itself, so it also covers the printing, and the
parts of the reader that aren't proved.
"""
import itertools
import re


def marks(rows):
    """Maps each occupied (row, column) to its name and arrows."""
    return {
        (r, c): re.fullmatch(r"([^v^<>]+)(.*)", word).groups()
        for r, row in enumerate(rows)
        for c, word in enumerate(row.split())
        if word != "."
    }


def both_sides(lines):
    rows = [line.split("=>") for line in lines if "=>" in line]
    return marks(row[0] for row in rows), marks(row[1] for row in rows)


def items(lines, key):
    """Returns the items, between commas, of the lines that begin with this word."""
    return [
        item.strip()
        for line in lines
        if line.startswith(key + " ")
        for item in line[len(key):].split(",")
    ]


def entries(text):
    """Maps each heading to the lines below it."""
    found = {}
    for line in (whole.split("#")[0].rstrip() for whole in text.splitlines()):
        if line.startswith(" "):
            body.append(line.strip())
        elif line:
            body = found[line] = []
    return found


def is_in(floor, formation):
    return floor.keys() == formation.keys() and all(
        who in ("*", floor[spot][0], *re.findall(r"\d+|[A-Z]+", floor[spot][0]))
        and (not arrows or floor[spot][1] in arrows)
        for spot, (who, arrows) in formation.items()
    )


def grants(danced, met, wish):
    """Takes each figure's first beat and name, and whom each dancer met."""
    kind, rest = wish.split(" ", 1)
    words, names = tuple(rest.split(" ", 1)), [name for _, name in danced]
    return {
        "include": rest in names,
        "omit": rest not in names,
        "at": words in danced,
        "meet": words[-1] in met.get(words[0], ()),
        "no": len(set(names)) == len(names),
    }[kind]


def check_card(book, card):
    *steps, table = card.strip().split("\n\n")
    phrase_ends = list(itertools.accumulate(map(int, items(book, "music")[0].split())))
    opening = floor = marks(book["opening"])
    waits = {name: [0] for name, _ in floor.values()}
    idle_beats = dict.fromkeys(waits, 0)
    met = {name: set() for name in waits}
    beat = phrase = 0
    danced = []
    for step in steps:
        lines = [line.strip() for line in step.splitlines()]
        if beat == 0 or beat == phrase_ends[phrase - 1]:
            phrase += 1
            assert lines.pop(0) == f"Phrase {phrase}", step

        heading = re.fullmatch(r"(Beats? [\d-]+): (.*?)(?: \(from (.*)\))?", lines[0])
        span, name, formation = heading.groups()
        figure = book["figure " + name]
        beats = int(items(figure, "beats")[0])
        first, last = beat + 1, beat + beats
        assert span == (f"Beat {first}" if beats == 1 else f"Beats {first}-{last}"), step
        danced.append((str(first), name))
        beat += beats
        assert beat <= phrase_ends[phrase - 1], step

        before, after = both_sides(figure)
        assert is_in(floor, {spot: ("*", arrows) for spot, (_, arrows) in before.items()}), step
        assert formation in (items(figure, "from") or [None]), step
        assert not formation or is_in(floor, marks(book["formation " + formation])), step

        cast = {label: floor[spot] for spot, (label, _) in before.items()}
        moved = {
            spot: floor[spot] if label == "-" else (cast[label][0], arrow or cast[label][1])
            for spot, (label, arrow) in after.items()
        }
        assert both_sides(lines) == (floor, moved), step
        floor = moved

        groups = [[cast[label][0] for label in group.split()] for group in items(figure, "meet")]
        assert items(lines, "Meet:") == [" & ".join(group) for group in groups], step
        for group in groups:
            for one, other in itertools.permutations(group, 2):
                met[one].add(other)

        idle = {floor[spot][0] for spot, (label, _) in after.items() if label == "-"}
        for dancer, history in waits.items():
            history.append(history[-1] + beats if dancer in idle else 0)
            idle_beats[dancer] += beats * (dancer in idle)
        shown = re.findall(r"Idle: ([^,\n]*)(?:, making (\d+))?", step)
        assert {dancer: int(wait or beats) for names, wait in shown for dancer in names.split()} == {
            dancer: waits[dancer][-1] for dancer in idle
        }, step

    assert beat == phrase_ends[-1] and is_in(floor, marks(book["finish"])), card
    for limit in items(book, "idle"):
        assert max(map(max, waits.values())) <= int(limit), card

    for wish in book.get("wishes", []):
        assert grants(danced, met, wish), (wish, card)

    rows = {row[0]: row[1:] for row in (re.split("  +", line) for line in table.splitlines()[1:])}
    assert rows.keys() == waits.keys(), table
    for spot, (dancer, _) in floor.items():
        place, longest, total, names = rows[dancer]
        owner = opening[spot][0]
        assert place == ("own place" if owner == dancer else f"{owner}'s place"), table
        assert (int(longest), int(total)) == (max(waits[dancer]), idle_beats[dancer]), table
        assert sorted(names.split()) == (sorted(met[dancer]) or ["nobody"]), table
