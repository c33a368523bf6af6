import ./samples { agenda_of, book_of, two_couples }

// Returns the figures of 4 beats that may begin at each stop but the last. Set is 0, and Cross
// is 1.
fn short_figures(wishes: Str) -> List<List<Size>> {
  made = agenda_of(two_couples, wishes)
  List.filled_by(4, stop => made.calls_from(stop, 4).map(index => made.calls[index].shuffle.figure))
}

test "an omitted figure may begin nowhere" {
  expect short_figures("omit Cross; omit Step in") == List.filled(4, [0, 2, 3])
}

test "a placed figure has its beats to itself" {
  all: List<Size> = [0, 1, 2, 3, 4]
  expect short_figures("at 5 Cross") == [all, [1], all, all]
  expect short_figures("at 9 Change and fall back") == [all, all, [], []]
  expect short_figures("at 6 Cross") == [all, [], [], all]
  expect short_figures("at 5 Cross; at 5 Set") == [all, [], all, all]
}

test "with no repeats, a placed figure may begin nowhere else" {
  others: List<Size> = [0, 2, 3, 4]
  expect short_figures("at 5 Cross; no repeats") == [others, [1], others, others]
  expect short_figures("at 5 Cross; no repeats; at 13 Cross") == [others, [], others, []]
}

test "a figure grants the wishes to include it, and those of the dancers who meet in it" {
  made = agenda_of(two_couples, "meet 1W 1M; omit Set; include Cross; meet 1M 2M; meet 1M 2W")
  expect made.opening.owed == 0b11101
  [cross, men_change, ..] = made.calls else panic("the sample has more figures")
  opening = made.opening.position
  expect made.granted_by(cross, opening.lanes) == 0b00101
  expect made.granted_by(men_change, opening.lanes) == 0b01000
  expect made.granted_by(cross, men_change.shuffle.apply(opening).lanes) == 0b10100
}

test "a figure that has been danced is only refused if there are to be no repeats" {
  (wish, is_allowed) = each(("no repeats", false), ("include Set", true))
  made = agenda_of(two_couples, wish)
  later = State { ..made.opening, used: made.opening.used.after(made.calls[0].shuffle.figure) }
  expect later.allows(made.calls[0]) == is_allowed and later.allows(made.calls[1])
}

test "partners make a couple, wherever they open" {
  names = "10W^ 1M^ 2W^ 1W^ 10M^"
  sample = book_of("music 1\nopening\n  {names}\nfinish\n  {names}")
  expect couples_in(sample.value) == [(4, 0), (1, 3), (2, 2)]
}
