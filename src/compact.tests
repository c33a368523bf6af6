import ./model { random_book }
import ./samples { book_of, eight_couples, rest_and_clap, solo, solo_figure, three_couples }
import ./search { Search }

fn compact_for(text: Str) -> Compact? { Compact.of(Plan.of(book_of(text).value)) }

fn count_for(text: Str) -> u64 {
  compact = compact_for(text) else panic("this book should be compact")
  Search.run(Plan.of(book_of(text).value), compact, search.default_room, 1).dance_count()
}

// Without this, the tests that compare it with the plain search could skip it.
test "it suits the examples and the random books" (seed: Int) {
  expect compact_for(each(three_couples, eight_couples)) is not none
  plan = Plan.of(random_book(seed)) catch _ { return }
  expect Compact.of(plan) is not none
}

test "a wait can be 15 ticks, and a book that allows more isn't compact" {
  text = solo(48, rest_and_clap)
  expect count_for(text) == 299_426
  expect count_for(text + "idle {each(45, 47)}") == 299_425
  expect compact_for(text + "idle 48") is none
}

test "a count is exact until it's too large, and then doesn't wrap" {
  figures = solo_figure("Clap") + solo_figure("Stamp", 1, each("A => A", "A => A^"))
  expect count_for(solo(63, figures)) == u64(1) << 63
  expect count_for(solo(each(64, 200), figures)) == search.too_many
}

test "a book with too many shapes isn't compact" {
  spots = each(256, 257)
  var rows = List.filled_by(spots, n => "{". ".repeat(n)}A{" .".repeat(spots - 1 - n)}")
  var text =
    "music 2\nopening\n  {rows[0].replace("A", "1W^")}\nfinish\n  {rows[0].replace("A", "1W")}\n"
  for n, row in rows {
    text.add("figure Home from {n}\n  beats 1\n  {row} => {rows[0]}\n")
  }

  expect (compact_for(text) is none) == (spots > 256)
}

// Nine dancers can face 4 ** 9 ways between them.
test "a book with too many poses isn't compact" {
  set_time_limit(120s)
  names = List.filled_by(9, n => "{n + 1}W")
  var text = "music 9\nopening\n  {names.join("^ ")}^\nfinish\n  {names.join(" ")}\n"
  for arrow in [">", "v", "<"] {
    text.add("figure Turn {arrow}\n  beats 1\n  A B C D E F G H J => B C D E F G H J A{arrow}\n")
  }

  text.add("figure Slide\n  beats 1\n  A B C D E F G H J => B C D E F G H J A\n")
  expect compact_for(text) is none
  expect compact_for(text.replace("music 9", "music 5")) is not none
}
