import ./book { Book, Wish, Wished }
import ./model { all_dances, count_dances, granting_dances, random_long_book, random_wishing_book }
import ./samples { book_of, eight_couples, hunt_of, solo, solo_figure, three_couples, with_wishes }
import ./search

test "it counts the granting dances that trying every sequence finds" (seed: Int) {
  sample = random_wishing_book(seed)
  expected = granting_dances(sample, sample.wishes).size
  found = hunt_of(sample) catch _ {
    expect expected == 0
    return
  }

  expect found.dance_count() == expected and not found.is_cut_short
}

// Without this, the test above could pass on wishes that rule out every dance, or none.
test "the random wishes often rule out some dances but not all" {
  samples = List.filled_by(100, seed => random_wishing_book(seed))
  expect samples.count(own => 0 < granting_dances(own, own.wishes).size < all_dances(own).size)
    >= 20
}

test "with little room it stays within it, and a count that's too low says so" (
  seed: Int,
  room: u8,
) {
  sample = random_wishing_book(seed)
  expected = granting_dances(sample, sample.wishes).size
  found = hunt_of(sample, room) catch _ { return }
  expect found.dance_count() == expected or (found.is_cut_short and found.dance_count() < expected)
  expect found.layers.sum(layer => layer.size) <= room / positions_per_state + found.layers.size
}

test "the three-couple example is counted in full" {
  wishes = each("no repeats", "meet 1M 3W; meet 2M 3M", "at 49 Poussette at the bottom")
  sample = book_of(with_wishes(three_couples, wishes)).value
  found = hunt_of(sample)
  expect found.dance_count() == granting_dances(sample, sample.wishes).size
  expect found.dance_count() > 0 and not found.is_cut_short
}

// Counts the dances of one dancer, who has this many figures of one beat.
fn count_steps(figure_count: Int, beats: Int, wishes: Str) -> u64 {
  figures = List.filled_by(figure_count, n => solo_figure("Step {n}")).join("")
  hunt_of(book_of(with_wishes(solo(beats, figures), wishes)).value).dance_count()
}

test "no figure is repeated, however many the book has" {
  count = each(63, 64, 65, 200)
  expect count_steps(count, 2, "no repeats") == count * (count - 1)
}

test "the orders of the same figures are counted together" {
  expect count_steps(12, 12, "no repeats") == 479_001_600
}

test "a count is exact until it's too large, and then doesn't wrap" {
  expect count_steps(2, 63, "include Step 0") == (u64(1) << 63) - 1
  expect count_steps(2, 200, "include Step 0") == search.too_many
}

test "in longer music, each dance either includes a figure or omits it" (seed: Int) {
  set_time_limit(120s)
  sample = random_long_book(seed)
  name = sample.figures[0].name
  var total: u64 = 0
  for wish in [Wish.include(name), Wish.omit(name)] {
    found = hunt_of(Book { ..sample, wishes: [Wished { wish, line: 1 }] }) catch _ { continue }
    total += found.dance_count()
  }

  expect total == count_dances(sample)
}

// A wish to include a figure splits the dances into those with it and those without.
test "working from both ends counts the eight-couple example in full" {
  text = eight_couples.replace("music 16 16 16 16", "music 16 16 16")
  name = book_of(text).figures[0].name
  found =
    ["include", "omit"].map(kind => hunt_of(book_of(with_wishes(text, "{kind} {name}")).value))
  expect found.sum(own => own.dance_count()) == 88_364
  expect found.all(own => not own.is_cut_short and own.layers.sum(layer => layer.size) < 50_000)
}

// One lineup has hundreds of prospects here.
test "prospects that are merged still let every dance through" {
  wishes = List.filled_by(10, n => "include Step {n}").join(";")
  expect count_steps(11, 10, wishes) == 3_628_800
}
