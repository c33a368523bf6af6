"""What the scripts expect of the built program. Each card that it prints for them is danced."""
from dancing import check_card, entries
from program import count_in, output_of, run, split_cards
from writing import line_of_wish, with_wishes


def expect_cards(text, count, *options):
    """Checks that the program offers this many different cards, and returns its opening lines."""
    headline, cards = split_cards(output_of(text, "--count", count, *options))
    assert len(cards) == len(set(cards)) == count, headline
    for card in cards:
        check_card(entries(text), card)
    return headline


def expect_cards_by_seed(book, wishes, seeds=(1, 2, 3, 4, 5)):
    """Each of these seeds gives cards, with the default room."""
    for seed in seeds:
        expect_cards(with_wishes(book, wishes), 3, "--seed", seed)


def expect_one_dance(book, wishes, *options):
    assert expect_cards(with_wishes(book, wishes), 1, *options) == "Found 1 dance.\n"


def expect_many(book, wishes, room=4_000_000, count=3):
    """Thousands of dances grant these, and a thousand are found. The default room is 16 million."""
    text = with_wishes(book, wishes)
    headline = expect_cards(text, count, "--positions", room)
    assert count_in(headline) >= 1000, f"{text}\n{headline}"


def expect_blamed(book, wishes, index, *options):
    """The program says to give up the wish at this index, and prints nothing else."""
    message = f"setdance: -:{line_of_wish(book, index)}: no dance fits this wish and those above it\n"
    answer = run(with_wishes(book, wishes), *options)
    assert answer == (1, "", message), (wishes, answer)
