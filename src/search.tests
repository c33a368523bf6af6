import ./book { Book }
import ./compact { Compact }
import ./model { all_dances, count_dances, random_book, random_long_book }
import ./samples {
  book_of, clap_and_stamp, eight_couples, search_of, solo, solo_figure, three_couples, two_couples,
}

fn positions_in<C: Coding>(found: Search<C>) -> Int {
  found.layers.sum(layer => layer.sum(nodes => nodes.size))
}

fn count_for(sample: Book) -> u64 {
  search_of(sample).dance_count() catch _ { 0 }
}

test "it counts the dances that trying every sequence finds" (seed: Int) {
  sample = random_book(seed)
  expect count_for(sample) == all_dances(sample).size
}

// Without this, the test above could pass on books that have no dance at all.
test "many of the random books have several dances, and some have none" {
  counts = List.filled_by(100, seed => count_for(random_book(seed)))
  expect counts.count(count => count > 1) >= 25
  expect counts.count(count => count == 0) >= 10
}

test "both codings count the dances in music that's too long to try every sequence" (seed: Int) {
  set_time_limit(120s)
  sample = random_long_book(seed)
  expected = count_dances(sample)
  expect count_for(sample) == expected

  plan = Plan.of(sample) catch _ { return }
  compact = Compact.of(plan) else panic("a small set's book should be compact")
  expect Search.run(plan, compact, default_room, seed).dance_count() == expected
}

test "many of the long random books have thousands of dances" {
  expect List.filled_by(40, seed => count_for(random_long_book(seed))).count(count => count > 1000)
    >= 10
}

// Half of the dances end facing up, and half facing down.
test "a count doesn't wrap when the endings are added up" {
  figures = solo_figure("Up", 1, "A => A^") + solo_figure("Down", 1, "A => Av")
  expect count_for(book_of(solo(63, figures)).value) == u64(1) << 63
  expect count_for(book_of(solo(64, figures)).value) == too_many
}

test "a phrase that can't be filled is named" {
  expect search_of(
    book_of(two_couples.replace("music 8 8", "music 8 6")).value
  ) fails schedule.UnfillablePhrase { number: 2, .. }
}

test "a count is exact until it's too large, and then doesn't wrap" {
  expect count_for(book_of(solo(63, clap_and_stamp)).value) == u64(1) << 63
  expect count_for(book_of(solo(each(64, 200), clap_and_stamp)).value) == too_many
}

test "the examples have as many dances as trying every sequence finds" {
  shortened = eight_couples.replace("music 16 16 16 16", "music 16 8")
  sample = book_of(each(three_couples, shortened)).value
  expected = all_dances(sample).size
  expect expected > 0 and count_for(sample) == expected
}

// The count is from an earlier version, which searched from the opening alone.
test "searching from both ends keeps far fewer positions" {
  found = search_of(book_of(eight_couples.replace("music 16 16 16 16", "music 16 16 8")).value)
  expect found.dance_count() == 3606
  expect positions_in(found) < 10_000
}

test "a search that's short of room stays within it, and still finds dances" {
  found = search_of(book_of(eight_couples).value, room: 20_000)
  expect found.is_cut_short and found.dance_count() > 0
  expect positions_in(found) <= 20_000
}
