// Finds wishes that can't all be granted, whoever stands where. That takes very little room, so it
// settles most contradictions even in a book that's too large to be searched in full.
part clash_repeats, proofs/clash, proofs/clash_repeats

import ./agenda { Agenda, Call, Lane, Meetings, State, WishSet, met_by }
import ./book { Book, Figure, Wished }
import ./goals { Goal }
import ./position { Position, Row, ShapeId, facing_bits, lane_count }
import ./prospects { Outlook, Prospect, any_serves, may_lead }
import ./rules { beats_of }
import ./shuffle { Gate, Shuffle }
import ./tally { Tally }
import ./used_figures { UsedFigures, has_figure, is_among, stays_among, with_figure }

const no_bans: Row = [0; lane_count]

// Returns true if some check shows that no dance grants the wishes, which are the agenda's. The
// checks run one at a time, and each may take the room of this many states.
pub fn rules_out(book: Book, wishes: [Wished], agenda: Agenda, room: Size) -> Bool {
  proved require book.is_well_formed() and agenda.is_well_formed()
  proved require if rules.can_satisfy(book, wishes) { agenda.has_dance() }
  claim if result { not rules.can_satisfy(book, wishes) }

  overrun_music(book, wishes) or leave_no_run(agenda, room) or force_a_repeat(agenda, room)
}

// The figures that have to be danced are together longer than the music.
fn overrun_music(book: Book, wishes: [Wished]) -> Bool {
  proved require book.is_well_formed()
  claim if result { not rules.can_satisfy(book, wishes) }

  var wanted_beats = 0
  for done, figure in book.figures {
    invariant every dance: List<Frozen<Figure>> {
      if rules.satisfies(book, dance, wishes) {
        wanted_beats <= beats_among(dance, book.figures[..done])
      }
    }

    proof one_more_figure(book, wishes, done)
    if must_be_danced(figure.value, wishes) { wanted_beats += figure.beats }
  }

  wanted_beats > book.phrases.sum()
}

fn must_be_danced(figure: Figure, wishes: [Wished]) -> Bool {
  wishes.any(own => own.wish is :include(name) | :at(_, name) and name == figure.name)
}

// No run of figures leads to the finish and grants the wishes, even if all dancers are taken to be
// alike. Each stop gets a share of the room for each shape, and merges any more prospects.
fn leave_no_run(agenda: Agenda, room: Size) -> Bool {
  proved require agenda.is_well_formed()
  claim if result { not agenda.has_dance() }

  any_meeting = wishes_in(agenda.meetings)
  last = agenda.stops.size - 1
  share = room / agenda.stops.size
  var outlooks = List.filled(last + 1, Outlook.new(share))
  outlooks[last] = at_finish(agenda, share)
  for stop in reverse 0..last {
    invariant outlooks.size == last + 1
      and every later in stop..last + 1 { is_whole(outlooks[later], agenda, later) }

    outlooks[stop] = outlook_before(agenda, stop, outlooks, any_meeting, share)
  }

  proof dances_start_at_the_opening(agenda)
  opening = agenda.opening.position
  nameless_opening = Position { ..opening, lanes: facings_of(opening.lanes) }
  prove nameless(agenda.opening).position == nameless_opening
  not outlooks[0].admits(nameless_opening, agenda.opening.owed)
}

fn at_finish(agenda: Agenda, room: Size) -> Outlook {
  claim is_whole(result, agenda, agenda.stops.size - 1)

  goal = Goal { ..agenda.finish, lanes: facings_of(agenda.finish.lanes) }
  prove every state: State {
    if agenda.finish.has(state.position) { goal.has(nameless(state).position) }
  }

  var outlook = Outlook.new(room)
  outlook.add(Prospect { goal, grants: 0, tally: Tally.at_finish() })
  outlook
}

fn wishes_in(meetings: Meetings) -> WishSet {
  claim are_within(meetings, result)

  var all: WishSet = 0
  for row in meetings {
    for wishes in row { all |= wishes }
  }

  all
}

// Takes an outlook for every stop, of which those after this one are ready.
fn outlook_before(
  agenda: Agenda,
  stop: Size,
  outlooks: [Outlook],
  any_meeting: WishSet,
  room: Size,
) -> Outlook {
  proved require agenda.is_well_formed() and are_within(agenda.meetings, any_meeting)
  proved require stop + 1 < outlooks.size == agenda.stops.size
  proved require every later in stop + 1..outlooks.size { is_whole(outlooks[later], agenda, later) }
  claim is_whole(result, agenda, stop)

  var outlook = Outlook.new(room)
  for done, link in agenda.stops[stop].later {
    invariant every own in agenda.stops[stop].later[..done] {
      every state: State {
        every after: State {
          if stop < own.stop < outlooks.size
              and agenda.leads_from(stop, own.beats, state, after)
              and agenda.completes(own.stop, after) {
            outlook.serves(nameless(state))
          }
        }
      }
    }

    calls = agenda.calls_from(stop, link.beats)
    step_back(agenda, outlooks[link.stop].prospects(), calls, any_meeting, edit outlook)
  }

  outlook
}

fn step_back(
  agenda: Agenda,
  later: [Prospect],
  calls: [Size],
  any_meeting: WishSet,
  edit outlook: Outlook,
) {
  proved require agenda.is_well_formed() and are_within(agenda.meetings, any_meeting)
  claim has_gone_back(outlook, old outlook, agenda, calls, later)

  for done, index in calls {
    invariant has_gone_back(outlook, old outlook, agenda, calls[..done], later)

    call = for_anyone(agenda.calls[index], any_meeting)
    spec before = outlook
    for i, after in later {
      invariant has_gone_back(outlook, before, agenda, [index], later[..i])

      proof steps_are_nameless(agenda, agenda.calls[index], call, any_meeting)
      if after.before(agenda, call) is some(earlier) { outlook.add(earlier) }
    }
  }
}

// Anyone may stand in any lane for it, and if any two meet in it, that could be any two.
fn for_anyone(call: Call, any_meeting: WishSet) -> Call {
  claim is_for_anyone(result, call, any_meeting)

  gates =
    call.shuffle.gates.map(gate => Gate { ..gate, low_dancers: no_bans, high_dancers: no_bans })
  Call {
    shuffle: Shuffle { ..call.shuffle, gates },
    grants: call.grants | if call.pairs.is_empty() { 0 } else { any_meeting },
    pairs: [],
  }
}

fn facings_of(lanes: Row) -> Row {
  claim every k in 0..lane_count { result[k] == lanes[k] & facing_bits }

  var facings = copy lanes
  for edit lane in facings { lane &= facing_bits }
  facings
}
