import ./samples { book_of, with_wishes }

// Each figure swaps two neighbors, who meet. Everybody has to end where they began.
const line_of_three = """
  music 1 1
  opening
    1W^ 2W^ 3W^
  finish
    1W 2W 3W
  figure Top
    beats 1
    A B - => B A -
    meet A B
  figure Bottom
    beats 1
    - A B => - B A
    meet A B
  """

fn agenda_for(wish: Str, music: Str = "music 1 1") -> Agenda {
  sample = book_of(with_wishes(line_of_three.replace("music 1 1", music), wish))
  Agenda.of(sample.value, sample.wishes)
}

// The dances are Top twice and Bottom twice.
test "a wish's chance is its share of the runs that take its dancers home" {
  (wish, chance) = each(("include Top", 0.5), ("meet 1W 2W", 0.5), ("meet 1W 3W", least_chance))
  made = agenda_for(wish)
  forecast = Forecast.toward(each(End.all), made)
  lanes = made.opening.position.lanes
  expect forecast.at(2).guess(lanes, 1) == forecast.at(2).guess(lanes, 0) * chance
}

test "a set that can't get home in time is far less likely" {
  made = agenda_for("no repeats")
  forecast = Forecast.toward(each(End.all), made)
  near = made.calls[0].shuffle.apply(made.opening.position)
  far = made.calls[1].shuffle.apply(near)
  expect forecast.at(1).guess(near.lanes, 0) > 100.0 * forecast.at(1).guess(far.lanes, 0)
}

test "long music takes no more guesses, and they don't overflow" {
  made = agenda_for("meet 1W 3W", "music 5000")
  forecast = Forecast.toward(:finish, made)
  expect forecast.by_distance.size == horizon

  // The furthest guesses are for an odd number of swaps.
  swapped = made.calls[0].shuffle.apply(made.opening.position)
  expect 0.1 < forecast.at(5000).guess(swapped.lanes, 1) <= 1.0
}
