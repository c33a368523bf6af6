// Finds wishes that can't all be granted, whoever stands where. That takes very little room, so it
// settles most contradictions even in a book that's too large to be searched in full.
import ./agenda { Agenda, Call, WishSet }
import ./book { Book, Figure, Wished }
import ./goals { Goal }
import ./position { Position, Row, facing_bits, lane_count }
import ./prospects { Outlook, Prospect }
import ./shuffle { Gate, Shuffle }

const nobody: Row = [0; lane_count]

// The figures that have to be danced are together longer than the music.
pub fn overrun_music(book: Book, wishes: [Wished]) -> Bool {
  wanted_beats =
    book.figures.sum(figure => if is_wanted(figure.value, wishes) { figure.beats } else { 0 })
  wanted_beats > book.phrases.sum()
}

fn is_wanted(figure: Figure, wishes: [Wished]) -> Bool {
  wishes.any(own => own.wish is :include(name) | :at(_, name) and name == figure.name)
}

// No run of figures leads to the finish and grants the wishes, even if all dancers are taken to be
// alike. It keeps `room` prospects for each shape at each stop, and merges any more.
pub fn leave_no_run(agenda: Agenda, room: Size) -> Bool {
  var any_meeting: WishSet = 0
  for row in agenda.meetings {
    for wishes in row { any_meeting |= wishes }
  }

  calls = agenda.calls.map(call => for_anyone(call, any_meeting))
  last = agenda.stops.size - 1
  var outlooks = List.filled(last + 1, Outlook.new(room))
  finish = Goal { ..agenda.finish, lanes: nameless(agenda.finish.lanes) }
  outlooks[last].add(Prospect { goal: finish, grants: 0, ways: 1 })
  for stop in reverse 0..last {
    var outlook = Outlook.new(room)
    for link in agenda.stops[stop].later {
      later = outlooks[link.stop].prospects()
      for index in agenda.calls_from(stop, link.beats) {
        step_back(later, calls[index], edit outlook)
      }
    }

    outlooks[stop] = outlook
  }

  opening = agenda.opening.position
  not outlooks[0].admits(
    Position { ..opening, lanes: nameless(opening.lanes) },
    agenda.opening.owed,
  )
}

fn step_back(later: [Prospect], call: Call, edit outlook: Outlook) {
  for after in later {
    goal = call.shuffle.before(after.goal) else continue
    outlook.add(Prospect { goal, grants: after.grants | call.grants, ways: after.ways })
  }
}

// Anyone may stand in any lane for it, and if any two meet in it, that could be any two.
fn for_anyone(call: Call, any_meeting: WishSet) -> Call {
  gates = call.shuffle.gates.map(gate => Gate { ..gate, low_dancers: nobody, high_dancers: nobody })
  Call {
    shuffle: Shuffle { ..call.shuffle, gates },
    grants: call.grants | if call.pairs.is_empty() { 0 } else { any_meeting },
    pairs: [],
  }
}

// Keeps just the facings.
fn nameless(lanes: Row) -> Row {
  var facings = copy lanes
  for k in 0..lane_count { facings[k] &= facing_bits }
  facings
}
