import ./course { Course }
import ./samples { agenda_of, two_couples }

test "ways that dance a key figure twice are only fresh if figures may repeat" {
  (wishes, fresh_ways) = each(("include Set", 2), ("include Set; no repeats", 0))
  made = agenda_of(two_couples, wishes)
  (keys, _) = key_figures.choose(made, Course.toward(:opening, made), 1_000_000)
  set = made.calls[0]
  var once = Tally.at_finish().before(set, keys)
  once.merge(Tally.at_finish().before(set, keys))
  expect once == Tally { fresh_ways: 2, danced: 1 }
  expect once.before(set, keys) == Tally { fresh_ways: u64(fresh_ways), danced: 1 }
}
