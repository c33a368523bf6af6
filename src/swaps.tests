import ./book { Book }
import ./model {
  all_dances, granting_dances, random_book, random_wishing_book, swaps_for, with_look_alikes,
}
import ./samples { book_of, dance_of, with_wishes }

// In all of these, both dancers end as they began.
const on_the_spot = """
  opening
    1M> 1W<
  finish
    1M 1W
  figure Set
    beats 4
    A B => A B
  figure Turn
    beats 4
    A B => A B
    meet A B
  figure Bow
    beats 4
    A - => A -
  figure Curtsy
    beats 4
    - B => - B

  """

// Returns the names of each figure's swaps.
fn listed(text: Str, figures: Str) -> List<Text> {
  sample = book_of(text)
  for_card(Card.replay(sample, dance_of(sample, figures)))
    .map(others => others.map(other => other.name).join(", "))
}

test "a swap may have other people meet or take part, and they come in the book's order" {
  expect listed(on_the_spot + "music 8", "Turn, Curtsy") == ["Set, Bow, Curtsy", "Set, Turn, Bow"]
}

test "a swap has the same beats, may start there, and leaves the same spots and facings" {
  (lines, is_swap) = each(
    ("beats 4; A> B< => A> B<", true),
    ("beats 4; from improper, proper; A B => A B", true),
    ("beats 4; from improper; A B => A B", false),
    ("beats 4; A^ B => A> B", false),
    ("beats 4; A B => A B^", false),
    ("beats 4; A B => B> A<", false),
    ("beats 2; A B => A B", false),
    ("beats 8; A B => A B", false),
  )

  formations = "formation proper\n  M W\nformation improper\n  W M\n"
  text = "{on_the_spot}music 4\n{formations}figure Other\n  {lines.replace(";", "\n ")}"
  expect listed(text, "Set") == ["Turn, Bow, Curtsy{if is_swap { ", Other" } else { "" }}"]
}

test "a figure that's drawn for other spots is no swap, though it would move nobody" {
  text = "music 4\nopening\n  1M^ .\nfinish\n  1M .\n"
    + "figure Clap\n  beats 4\n  A . => A .\nfigure Step back\n  beats 4\n  . A => A ."
  expect listed(text, "Clap") == [""]
}

test "a swap that by itself leaves someone idle for too long isn't listed" {
  expect listed(on_the_spot + "music 4\nidle {each(0, 3)}", "Set") == ["Turn"]
  expect listed(on_the_spot + "music 4\nidle 4", "Set") == ["Turn, Bow, Curtsy"]
}

test "a swap's wait is added to those before and after it, across phrases" {
  (dance, n) = each(
    ("Set, Bow, Bow, Bow, Turn", 0),
    ("Bow, Set, Bow, Bow, Turn", 1),
    ("Turn, Bow, Bow, Set, Bow", 3),
    ("Turn, Bow, Bow, Bow, Set", 4),
  )

  expect listed(on_the_spot + "music 8 4 8\nidle 15", dance)[n] == "Turn, Curtsy"
  expect listed(on_the_spot + "music 8 4 8\nidle 16", dance)[n] == "Turn, Bow, Curtsy"
}

test "a swap is only listed if the dance still grants every wish with it" {
  (wishes, dance, swaps) = each(
    ("omit Bow", "Set, Turn", "Turn, Curtsy; Set, Curtsy"),
    ("no repeats", "Set, Turn", "Bow, Curtsy; Bow, Curtsy"),
    ("include Set", "Set, Turn", "; Set, Bow, Curtsy"),
    ("include Set", "Set, Set", "Turn, Bow, Curtsy; Turn, Bow, Curtsy"),
    ("at 5 Set", "Set, Set", "Turn, Bow, Curtsy; "),
    ("meet 1W 1M", "Set, Turn", "Turn, Bow, Curtsy; "),
    ("meet 1W 1M", "Turn, Turn", "Set, Bow, Curtsy; Set, Bow, Curtsy"),
    ("omit Bow; no repeats; include Turn", "Set, Turn", "Curtsy; "),
  )

  expect listed(with_wishes(on_the_spot + "music 8", wishes), dance).join("; ") == swaps
}

test "a swap may itself be where a wished-for meeting happens" {
  text = on_the_spot + "music 4\nfigure Swing\n  beats 4\n  A B => A B\n  meet B A"
  expect listed(with_wishes(text, "meet 1M 1W"), "Turn") == ["Swing"]
}

fn expect_plain_swaps(sample: Book, dances: [List<Size>]) {
  for dance in dances.first_items(5) + dances.last_items(5) {
    found = for_card(Card.replay(Frozen.of(sample), dance.map(index => sample.figures[index])))
    expect found == List.filled_by(dance.size, n => {
      swaps_for(sample, dance, n).map(index => sample.figures[index])
    })
  }
}

test "a random dance's swaps are those that the plain model finds" (seed: Int) {
  sample = with_look_alikes(random_book(seed), seed)
  expect_plain_swaps(sample, all_dances(sample))
}

test "with wishes too, a dance's swaps are those that the plain model finds" (seed: Int) {
  sample = with_look_alikes(random_wishing_book(seed), seed)
  expect_plain_swaps(sample, granting_dances(sample, sample.wishes))
}
