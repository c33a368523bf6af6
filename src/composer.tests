import tasks
import ./model {
  all_dances, granting_dances, random_book, random_wide_book, random_wishing_book, slowed,
}
import ./printing
import ./samples {
  book_of, clap_and_stamp, dance_of, eight_couples, solo, two_couples, with_wishes,
}

fn score(figures: Str) -> (Int, Int, Int) {
  sample = book_of(two_couples.replace("idle 4", ""))
  dullness(Card.replay(sample, dance_of(sample, figures)))
}

test "a dance is scored by its repeats, its meetings and its standing" {
  expect score("Set, Set, Men change, Women change") == (1, -4, 16)
  expect score("Set, Step in, Change and fall back") == (0, -12, 8)
}

fn expect_best_of_all(sample: Frozen<Book>, count: u8, seed: Int) {
  fitting = granting_dances(sample.value, sample.wishes)
  offer = compose(sample, Request { count, seed, room: search.default_room }) catch _ {
    expect fitting.is_empty()
    return
  }

  expect offer.found == fitting.size and offer.cards.size == min(Int(count), fitting.size)
  expect not offer.is_cut_short
  scores = offer.cards.map(card => dullness(card))
  expect scores.is_sorted()
  if fitting.size <= pool_size {
    best = fitting.map(dance => dullness(card_of(sample, sample.wishes, dance))).sorted()
    expect scores == best.first_items(count)
  }

  for card in offer.cards.first_items(2) {
    expect printing.card_text(card).starts_with("Phrase 1\n")
  }
}

test "the offer has as many cards as were asked for or fit, the liveliest first" (
  seed: Int,
  count: u8,
) {
  expect_best_of_all(Frozen.of(random_book(seed)), count, seed)
}

test "the offer has the liveliest cards in slower music, where waits go up by several beats" (
  seed: Int,
  times: u8,
) {
  expect_best_of_all(Frozen.of(slowed(random_book(seed), 2 + times % 50)), 3, seed)
}

test "the offer has the liveliest of the dances that grant her wishes" (seed: Int, count: u8) {
  expect_best_of_all(Frozen.of(random_wishing_book(seed)), count, seed)
}

test "the offer has the liveliest cards for a book that needs the wide coding" (
  seed: Int,
  count: u8,
) {
  expect_best_of_all(Frozen.of(random_wide_book(seed)), count, seed)
}

// Without this, the test above could pass on books that are compact, or have no dance.
test "the random wide books aren't compact, and many of them have several dances" {
  samples = List.filled_by(40, seed => random_wide_book(seed))
  for sample in samples {
    plan = Plan.of(sample) catch _ { continue }
    expect Compact.of(plan) is none
  }

  expect samples.count(sample => all_dances(sample).size > 1) >= 10
}

// Two one-beat figures fill 11 beats in 2,048 ways.
test "there are as many different cards as were asked for, even if that's more than the pool" {
  sample = book_of(solo(11, clap_and_stamp))
  count = each(1000, 1001, 2048, 2049)
  cards = compose(sample, Request { count, seed: 1, room: search.default_room }).cards
  expect cards.size == min(count, 2048)
  expect Set.of(cards.map(card => card.dance.map(figure => figure.name))).size == cards.size
}

// The caller is told to try another seed if the search runs out of room.
test "another seed keeps other positions when there isn't room for them all" {
  sample = book_of(eight_couples)
  counts = [1, 2].map(seed => compose(sample, Request { count: 1, seed, room: 20_000 }).found)
  expect counts[0] != counts[1]
}

// Fails the test if composing takes far more memory than a search of this room should.
fn offer_within_memory(text: Str, room: u32, count: Size = 3) -> Offer {
  limits = tasks.Limits { memory: (192 << 20) + 64 * Int(room) }
  tasks.isolated(limits: limits, () => compose(book_of(text), Request { count, seed: 1, room }))
}

// Seven dancers can face in 4^7 ways, and each honor leads from all of those to the finish.
test "a book doesn't fill the memory when every way of facing leads to one position" {
  set_time_limit(120s)
  everyone = "A B C D E F G"
  var text = "music 14 9\nopening\n  1W^ 2W^ 3W^ 4W^ 5W^ 6W^ 7W^\nfinish\n  1W 2W 3W 4W 5W 6W 7W\n"
  for label in everyone.words() {
    for arrow in "^ > v <".words() {
      text.add("figure Turn {label}{arrow}\n  beats 2\n")
      text.add("  {everyone} => {everyone.replace(label, label + arrow)}\n")
    }
  }

  for n in 0..500 {
    text.add("figure Honor {n}\n  beats 9\n  {everyone} => A^ B^ C^ D^ E^ F^ G^\n")
  }

  offer = offer_within_memory(text, 1_000_000)
  expect offer.found == 28.pow(7) * 500 and offer.cards.size == 3 and not offer.is_cut_short
}

// Returns a book whose first phrase scatters seven dancers over thousands of positions, by turning
// them or by leaving them waiting. Hundreds of figures then gather all of those into one, and they
// may be the same move or different ones. The dance may go on after that.
fn gathering_book(is_by_waits: Bool, are_alike: Bool, goes_on: Bool) -> Text {
  var rng = random.new(1)
  labels = ["A", "B", "C", "D", "E", "F", "G"]
  var text =
    "music 14 9{if goes_on { " 2" } else { "" }}\n{if is_by_waits { "idle 14" } else { "" }}\n"
  text.add("opening\n  1W^ 2W^ 3W^ 4W^ 5W^ 6W^ 7W^\nfinish\n  1W 2W 3W 4W 5W 6W 7W\n")
  for label in labels {
    others = labels.map(other => if is_by_waits and other != label { "-" } else { other }).join(" ")
    for arrow in if is_by_waits { ["^"].list() } else { ["^", ">", "v", "<"].list() } {
      text.add("figure Turn {label}{arrow}\n  beats 2\n")
      text.add("  {others} => {others.replace(label, label + arrow)}\n")
    }
  }

  for n in 0..400 {
    before = labels.map(label => {
      if are_alike or rng.chance(0.8) { return "{label}" }
      "{label}^{rng.sample([">", "v", "<"], 2).join("")}"
    })

    text.add("figure Honor {n}\n  beats 9\n  {before.join(" ")} => {labels.join("^ ")}^\n")
  }

  text
}

test "memory is limited by the search's room, however the positions lead to each other" {
  set_time_limit(120s)
  text = gathering_book(each(false, true), each(false, true), each(false, true))
  offer = offer_within_memory(text, 1_000_000)
  expect offer.cards.size == 3 and not offer.is_cut_short
}

// Each of the 400 honors leads to a state of its own, or else they all lead to one.
test "with wishes, memory is limited by the search's room" {
  set_time_limit(120s)
  text = with_wishes(gathering_book(false, true, true), each("no repeats", "include Turn A>"))
  expect offer_within_memory(text, 200_000).cards.size == 3
}

// Any of these figures can follow any other, so each drawn position has thousands of routes in.
test "memory doesn't grow with the number of cards times the number of figures" {
  set_time_limit(120s)
  var rng = random.new(1)
  labels = ["A", "B", "C", "D", "E", "F", "G", "H"]
  names = labels.map(label => "1{label}^").join(" ")
  var text = "music 8 8 8\nopening\n  {names}\nfinish\n  {names}\n"
  for n in 0..4000 {
    after = rng.sample(labels, labels.size)
    text.add("figure Number {n}\n  beats 8\n  {labels.join(" ")} => {after.join(" ")}\n")
  }

  cards = offer_within_memory(text, 100_000, 10_000).cards
  expect Set.of(cards.map(card => card.dance.map(figure => figure.name))).size == 10_000
}
