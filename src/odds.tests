import ./course { horizon }
import ./grid { least_chance }
import ./key_figures { numbers_per_state }
import ./position { lane_count }
import ./samples { agenda_of, solo, solo_figure }

// Each figure swaps two neighbors, who meet. Everybody has to end where they began.
const line_of_three = """
  music 1 1
  opening
    1W^ 2W^ 3W^
  finish
    1W 2W 3W
  figure Top
    beats 1
    A B - => B A -
    meet A B
  figure Bottom
    beats 1
    - A B => - B A
    meet A B
  """

const plenty_of_room = 1_000_000

// The dances are Top twice and Bottom twice. With no room, no figure is key.
test "a wish's chance is its share of the runs that take its dancers home" {
  (wish, chance) = each(("include Top", 0.5), ("meet 1W 2W", 0.5), ("meet 1W 3W", least_chance))
  made = agenda_of(line_of_three, wish)
  forecast = Forecast.toward(each(End.all), made, 0)
  lanes = made.opening.position.lanes
  expect forecast.at(2).guess(lanes, 1, 0) == forecast.at(2).guess(lanes, 0, 0) * chance
}

test "a set that can't get home in time is far less likely" {
  made = agenda_of(line_of_three, "no repeats")
  forecast = Forecast.toward(each(End.all), made, 0)
  near = made.calls[0].shuffle.apply(made.opening.position)
  far = made.calls[1].shuffle.apply(near)
  expect forecast.at(1).guess(near.lanes, 0, 0) > 100.0 * forecast.at(1).guess(far.lanes, 0, 0)
}

test "long music takes no more guesses, and they don't overflow" {
  made = agenda_of(line_of_three.replace("music 1 1", "music 5000"), "meet 1W 3W")
  forecast = Forecast.toward(:finish, made, plenty_of_room)
  expect forecast.homings.size == horizon

  // The furthest guesses are for an odd number of swaps.
  swapped = made.calls[0].shuffle.apply(made.opening.position)
  expect 0.1 < forecast.at(5000).guess(swapped.lanes, 1, 0) <= 1.0
}

// Either figure would take one of the ones home from the far end, but neither takes them both.
test "a set is far less likely if a couple can't get home together" {
  names = "1M^ 1W^ 2M^ 2W^"
  var text = "music 1\nopening\n  {names}\nfinish\n  {names}\n"
  for n, after in ["C B A D", "A D C B"] {
    text.add("figure Change {n}\n  beats 1\n  A B C D => {after}\n")
  }

  made = agenda_of(text)
  odds = Forecast.toward(each(End.all), made, plenty_of_room).at(1)
  near = made.calls[0].shuffle.apply(made.opening.position)
  far = made.calls[1].shuffle.apply(near)
  expect odds.guess(near.lanes, 0, 0) > 100.0 * odds.guess(far.lanes, 0, 0)
}

// After Top and after Bottom the set is as near home, but only Top leaves 2W at the top.
test "a set is far less likely if it can't give a wished-for figure its leader" {
  lead = "formation twos\n  2 * *\nfigure Lead\n  beats 1\n  from twos\n  A B C => A B C"
  text = "{line_of_three.replace("music 1 1", "music 3")}\n{lead}"
  made = agenda_of(text, each("include Lead", "at 2 Lead"))
  odds = Forecast.toward(each(End.all), made, plenty_of_room).at(2)
  guesses = made.calls.map(call => {
    odds.guess(call.shuffle.apply(made.opening.position).lanes, made.opening.owed, 0)
  })

  expect guesses[0] > 100.0 * guesses[1]
}

// One dancer has figures of 1, 2 and 3 beats, for a phrase of 4.
const three_steps: Text = solo(4, [1, 2, 3].map(n => solo_figure("Step {n}", n)).join(""))

// The last two beats are Step 2, or Step 1 twice.
test "a key figure is counted on just as often as the wishes allow" {
  (wishes, owing, granted) = each(
    ("include Step 1", 1.0 / 3.0, 2.0 / 3.0),
    ("include Step 1; no repeats", least_chance, 1.0),
  )
  made = agenda_of(three_steps, wishes)
  odds = Forecast.toward(each(End.all), made, plenty_of_room).at(2)
  lanes = made.opening.position.lanes
  expect odds.guess(lanes, 0, 1) == granted and odds.guess(lanes, 1, 0) <= owing
  expect odds.homing.by_danced[0].share == owing
}

// The finish is two places along. Circle twice would get there, and so would the two others.
test "with no repeats, a figure that the guesses would count on twice becomes key" {
  var text = "music 2\nopening\n  1W^ 2W^ 3W^\nfinish\n  3W 1W 2W\n"
  for (name, after) in [("Circle", "B C A"), ("Top", "B A C"), ("Bottom", "A C B")] {
    text.add("figure {name}\n  beats 1\n  A B C => {after}\n")
  }

  (wish, key_count) = each(("no repeats", 1), ("", 0))
  made = agenda_of(text, wish)
  keys = Forecast.toward(each(End.all), made, plenty_of_room).at(0).keys
  expect keys.count() == key_count and keys.after(0, made.calls[0]) == KeySet(key_count)
}

test "a forecast has only the key figures that it has room for" (room: u16) {
  made = agenda_of(three_steps, "include Step 1; include Step 2; include Step 3")
  forecast = Forecast.toward(:finish, made, room)
  grids = forecast.homings.sum(stop => stop.by_danced.sum(own => own.by_couple.size))
  numbers = grids * lane_count * lane_count
  expect forecast.at(0).keys.count() == 0 or numbers <= Int(room) * numbers_per_state
}
