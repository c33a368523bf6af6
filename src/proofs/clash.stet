// Why wishes that clash leave no dance.
part of clash

// The music's length

// How many of the dance's beats go to these figures.
spec fn beats_among(dance: [Frozen<Figure>], figures: [Frozen<Figure>]) -> Int {
  last = dance.last() else return 0
  beats_among(dance[..dance.size - 1], figures) + if figures.has(last) { last.beats } else { 0 }
}

proof fn beats_are_added(dance: [Frozen<Figure>], figures: [Frozen<Figure>], n: Int) {
  require 0 <= n < figures.size, not figures[..n].has(figures[n])
  claim beats_among(dance, figures[..n + 1])
    >= beats_among(dance, figures[..n]) + if dance.has(figures[n]) { figures[n].beats } else { 0 }

  if dance.size > 0 { beats_are_added(dance[..dance.size - 1], figures, n) }
}

proof fn one_more_figure(book: Book, wishes: [Wished], n: Int) {
  require book.figures.all_distinct(figure => figure.name), 0 <= n < book.figures.size

  spec figure = book.figures[n]

  claim every dance: List<Frozen<Figure>> {
    if rules.satisfies(book, dance, wishes) {
      beats_among(dance, book.figures[..n + 1])
        >= beats_among(dance, book.figures[..n])
          + if is_named(figure.value, wishes) { figure.beats } else { 0 }
    }
  } by {
    beats_are_added(dance, book.figures, n)
  }
}

spec fn is_named(figure: Figure, wishes: [Wished]) -> Bool {
  any own in wishes {
    own.wish is :include(name) | :at(_, name) and name == figure.name
  }
}

proof fn beats_are_within(dance: [Frozen<Figure>], figures: [Frozen<Figure>]) {
  about beats_among(dance, figures)
  claim 0 <= beats_among(dance, figures) <= beats_of(dance)
}

// Dancers who are all alike

spec fn nameless(state: State) -> State {
  State {
    ..state,
    position: Position { ..state.position, lanes: facings_of(state.position.lanes) },
  }
}

spec fn is_whole(outlook: Outlook, agenda: Agenda, stop: Int) -> Bool {
  every state: State {
    if agenda.completes(stop, state) { outlook.serves(nameless(state)) }
  }
}

spec fn are_within(meetings: Meetings, all: WishSet) -> Bool {
  opaque

  every a in 0..lane_count {
    every b in 0..lane_count { meetings[a][b] & ~all == 0 }
  }
}

spec fn is_for_anyone(open: Call, call: Call, any_meeting: WishSet) -> Bool {
  open.shuffle == Shuffle { ..call.shuffle, gates: open.shuffle.gates }
    and open.shuffle.gates.size == call.shuffle.gates.size
    and (every i, gate in call.shuffle.gates {
      open.shuffle.gates[i] == Gate { ..gate, low_dancers: no_bans, high_dancers: no_bans }
    })
    and open.grants == call.grants | if call.pairs.is_empty() { 0 } else { any_meeting }
}

// It keeps what the earlier one had, and has each state that one of the calls leads on from.
spec fn has_gone_back(
  outlook: Outlook,
  earlier: Outlook,
  agenda: Agenda,
  calls: [Size],
  later: [Prospect],
) -> Bool {
  (every state: State {
    if earlier.serves(state) { outlook.serves(state) }
  })
    and every state: State {
      every after: State {
        if agenda.any_leads(calls, state, after) and any_serves(later, nameless(after)) {
          outlook.serves(nameless(state))
        }
      }
    }
}

proof fn meetings_are_within(meetings: Meetings, pairs: [(Lane, Lane)], lanes: Row, all: WishSet) {
  require are_within(meetings, all)
  claim met_by(meetings, pairs, lanes) & ~all == 0

  if pairs.size > 0 {
    meetings_are_within(meetings, pairs[..pairs.size - 1], lanes, all)
  }
}

proof fn steps_are_nameless(agenda: Agenda, call: Call, open: Call, any_meeting: WishSet) {
  require call.shuffle.is_well_formed(),
    is_for_anyone(open, call, any_meeting),
    are_within(agenda.meetings, any_meeting)
  claim open.shuffle.is_well_formed()
  claim every state: State {
    every after: State {
      if agenda.leads(call, state, after) {
        may_lead(agenda, open, nameless(state), nameless(after))
      }
    }
  } by {
    meetings_are_within(agenda.meetings, call.pairs, state.position.lanes, any_meeting)
    prove every i, gate in call.shuffle.gates {
      if gate.takes_facings(state.position.lanes) {
        open.shuffle.gates[i].takes_facings(nameless(state).position.lanes)
          and open.shuffle.gates[i].takes_dancers(nameless(state).position.lanes)
      }
    }

    prove open.shuffle.gives(nameless(state).position, nameless(after).position)
    prove open.shuffle.leads(nameless(state).position, nameless(after).position)
    prove state.owed & ~(open.grants | after.owed) == 0
  }
}

proof fn goes_back_to_the_opening(agenda: Agenda, stop: Int, state: State) {
  require 0 <= stop < agenda.stops.size, agenda.reaches(stop, state), agenda.completes(stop, state)
  claim agenda.completes(0, agenda.opening)
  decreases stop

  prove every start in 0..stop {
    every before: State {
      if agenda.reaches(start, before) and agenda.has_step(start, before, stop, state) {
        agenda.completes(0, agenda.opening)
      }
    }
  } by {
    goes_back_to_the_opening(agenda, start, before)
  }
}

proof fn dances_start_at_the_opening(agenda: Agenda) {
  require agenda.stops.size >= 1
  claim if agenda.has_dance() { agenda.completes(0, agenda.opening) }

  last = agenda.stops.size - 1
  prove every end: State {
    if agenda.reaches(last, end) and agenda.completes(last, end) {
      agenda.completes(0, agenda.opening)
    }
  } by {
    goes_back_to_the_opening(agenda, last, end)
  }
}
