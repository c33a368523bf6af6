import ./model { granting_dances, random_wishing_book }
import ./search { default_room }

// Tries every sequence of figures, with one more wish each time. Returns none if they all leave a
// dance.
fn plain_verdict(sample: Book) -> Verdict? {
  for count in 0..=sample.wishes.size {
    if granting_dances(sample, sample.wishes[..count]).is_empty() {
      return if count == 0 { :no_dance } else { :wish(count - 1) }
    }
  }

  none
}

// Returns none if there are cards.
fn verdict_for(sample: Frozen<Book>, room: u32, seed: Int) -> Verdict? {
  request = Request { count: 1, seed, room }
  offer = composer.compose(sample, request) catch _ { return :no_dance }
  if offer.cards.is_empty() { verdict(sample, request, not offer.is_cut_short) } else { none }
}

test "it blames the wish that trying every sequence does" (seed: Int) {
  sample = Frozen.of(random_wishing_book(seed))
  expect verdict_for(sample, default_room, seed) == plain_verdict(sample.value)
}

test "with little room it may say less, but nothing wrong" (seed: Int, room: u8) {
  sample = Frozen.of(random_wishing_book(seed))
  expected = plain_verdict(sample.value)
  match verdict_for(sample, room, seed) {
    some(:cut_short) => {}
    some(:no_dance) => expect expected is not none
    found => expect found == expected
  }
}

// Without this, the tests above could pass on books where no later wish is to blame.
test "the random books blame the first wish, later ones and none" {
  verdicts = List.filled_by(100, seed => plain_verdict(random_wishing_book(seed)))
  expect verdicts.has(:no_dance) and verdicts.has(:wish(0))
  expect verdicts.count(own => own is some(:wish(index)) and index > 0) >= 10
}
