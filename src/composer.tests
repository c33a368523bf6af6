import ./model { all_dances, random_book }
import ./printing
import ./samples { book_of, dance_of, two_couples }

fn score(figures: Str) -> (Int, Int, Int) {
  sample = book_of(two_couples.replace("idle 4", ""))
  dullness(Card.replay(sample, dance_of(sample, figures)))
}

test "a dance is scored by its repeats, its meetings and its standing" {
  expect score("Set, Set, Men change, Women change") == (1, -4, 16)
  expect score("Set, Step in, Change and fall back") == (0, -12, 8)
}

test "the offer has as many cards as were asked for or fit, the liveliest first" (
  seed: Int,
  count: u8,
) {
  sample = Frozen.of(random_book(seed))
  fitting = all_dances(sample.value)
  offer = compose(sample, Request { count, seed, room: search.default_room }) catch _ {
    expect fitting.is_empty()
    return
  }

  expect offer.found == fitting.size and offer.cards.size == min(Int(count), fitting.size)
  expect not offer.is_cut_short
  scores = offer.cards.map(card => dullness(card))
  expect scores.is_sorted()
  if fitting.size <= pool_size {
    best = fitting.map(dance => dullness(card_of(sample, dance))).sorted()
    expect scores == best.first_items(count)
  }

  for card in offer.cards.first_items(2) {
    expect printing.card_text(card).starts_with("Phrase 1\n")
  }
}
