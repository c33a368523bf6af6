// Why each dance that fits and grants the wishes is a run of the agenda's steps.
part of agenda

// What each part of an agenda has to do with the book

spec fn is_first_owed(owed: WishSet, wishes: [Wished]) -> Bool {
  every bit in 0..max_wishes {
    if has_bit(owed, bit) {
      bit < wishes.size and wishes[bit].wish is :include(_) | :meet(_, _)
    }
  }
}

spec fn is_wished(placing: Placing, book: Book, wishes: [Wished]) -> Bool {
  figure = book.figures.get(placing.figure) else return false
  placing.end == placing.start + figure.beats and any own in wishes {
    own.wish is :at(beat, name) and name == figure.name and beat == placing.start + 1
  }
}

spec fn are_meetings_for(meetings: Meetings, wishes: [Wished]) -> Bool {
  every bit, own in wishes {
    if own.wish is :meet(a, b) {
      has_bit(meetings[a][b], bit) and has_bit(meetings[b][a], bit)
    }
  }
}

spec fn lanes_meet(figure: Figure, i: Int, j: Int) -> Bool {
  figure.spots().get(i) is some(one)
    and figure.spots().get(j) is some(other)
    and any group in figure.meetings { group.has(one) and group.has(other) }
}

// It has each of the first `count` lanes that meets lane j.
spec fn has_pairs(pairs: [(Lane, Lane)], figure: Figure, count: Int, j: Int) -> Bool {
  every i in 0..count {
    if lanes_meet(figure, i, j) {
      any pair in pairs { pair.0 == i and pair.1 == j }
    }
  }
}

spec fn Call.is_for(self, figure: Figure, wishes: [Wished]) -> Bool {
  (every j in 0..figure.spots().size { has_pairs(@pairs, figure, j, j) })
    and every bit, own in wishes {
      if own.wish is :include(name) and name == figure.name { has_bit(@grants, bit) }
    }
}

spec fn are_calls_for(calls: [Call], shuffles: [Shuffle], book: Book, wishes: [Wished]) -> Bool {
  (every call in calls { shuffles.has(call.shuffle) }) and every made in shuffles {
    book.figures.get(made.figure) is some(figure)
      and ((any own in wishes { own.wish is :omit(name) and name == figure.name })
        or any call in calls { call.shuffle == made and call.is_for(figure.value, wishes) })
  }
}

spec fn is_agenda_for(agenda: Agenda, book: Book, wishes: [Wished], made: Repertoire) -> Bool {
  book.is_well_formed()
    and wishes.size <= max_wishes
    and agenda.opening.position == made.opening
    and agenda.finish == made.finish
    and is_first_owed(agenda.opening.owed, wishes)
    and (every word in agenda.opening.used.words { word == 0 })
    and (agenda.opening.used.words.is_empty() or not agenda.may_repeat)
    and (agenda.may_repeat or any own in wishes { own.wish is :no_repeats })
    and schedule.run_up_to(agenda.stops, book.phrases.sum())
    and are_calls_for(agenda.calls, made.shuffles, book, wishes)
    and (every placing in agenda.placings { is_wished(placing, book, wishes) })
    and are_meetings_for(agenda.meetings, wishes)
}

// Meetings

spec fn are_apart(book: Book, dance: [Frozen<Figure>]) -> Bool {
  every a, one in book.dancers {
    every b, other in book.dancers {
      a == b
        or rules.stance_after(one.opening, dance).spot
          != rules.stance_after(other.opening, dance).spot
    }
  }
}

// Each dancer begins a figure on one of its spots, and those all lead to different ones.
proof fn dancers_stay_apart(book: Book, dance: [Frozen<Figure>], n: Int) {
  require book.is_well_formed(), rules.fits(book, dance), 0 <= n <= dance.size
  claim are_apart(book, dance[..n])
  decreases n

  if n > 0 {
    dancers_stay_apart(book, dance, n - 1)
    prove dance[n - 1].is_for(book.dancers.size)

    one_figure_keeps_apart(book, dance[..n])
  }
}

proof fn one_figure_keeps_apart(book: Book, dance: [Frozen<Figure>]) {
  require dance.size > 0

  spec (earlier, figure) = (dance[..dance.size - 1], dance[dance.size - 1].value)

  require are_apart(book, earlier), keep_apart(figure.parts, figure.spots())
  require every dancer in book.dancers {
    figure.spots().has(rules.stance_after(dancer.opening, earlier).spot)
  }

  claim are_apart(book, dance)
}

proof fn each_pair_meets(meetings: Meetings, pairs: [(Lane, Lane)], lanes: Row, bit: Int) {
  claim every (i, j) in pairs {
    if has_bit(meetings[lanes[i] & dancer_bits][lanes[j] & dancer_bits], bit) {
      has_bit(met_by(meetings, pairs, lanes), bit)
    }
  }

  if pairs.size > 0 {
    each_pair_meets(meetings, pairs[..pairs.size - 1], lanes, bit)
  }
}

proof fn meeting_has_lanes(
  book: Book,
  dance: [Frozen<Figure>],
  n: Int,
  made: Shuffle,
  before: Position,
  a: Int,
  b: Int,
) {
  require 0 <= n < dance.size, dance[n].is_for(book.dancers.size), are_apart(book, dance[..n])
  require ends_with(book, dance[..n + 1], made, before), rules.meet_in(book, dance, n, a, b)
  claim any i in 0..lane_count {
    any j in 0..lane_count {
      before.lanes[i] & dancer_bits == a
        and before.lanes[j] & dancer_bits == b
        and lanes_meet(dance[n].value, i, j)
        and lanes_meet(dance[n].value, j, i)
    }
  }
}

// Figure n of the dance grants this wish to include or to meet.
spec fn is_granted_in(book: Book, dance: [Frozen<Figure>], n: Int, wish: Wish) -> Bool {
  match wish {
    :include(name) => dance.get(n) is some(figure) and figure.name == name
    :meet(a, b) => rules.meet_in(book, dance, n, a, b)
    else => false
  }
}

proof fn call_grants(
  book: Book,
  wishes: [Wished],
  dance: [Frozen<Figure>],
  n: Int,
  meetings: Meetings,
  call: Call,
  before: Position,
) {
  require book.is_well_formed(), rules.fits(book, dance), 0 <= n < dance.size
  require are_meetings_for(meetings, wishes), call.is_for(dance[n].value, wishes)
  require ends_with(book, dance[..n + 1], call.shuffle, before)
  claim every bit, own in wishes {
    if is_granted_in(book, dance, n, own.wish) {
      has_bit(call.grants | met_by(meetings, call.pairs, before.lanes), bit)
    }
  } by {
    if own.wish is :meet(a, b) {
      dancers_stay_apart(book, dance, n)
      meeting_has_lanes(book, dance, n, call.shuffle, before, a, b)
      each_pair_meets(meetings, call.pairs, before.lanes, bit)
    }
  }
}

// Placings

spec fn has_no_repeats(dance: [Frozen<Figure>]) -> Bool {
  every n in 0..dance.size {
    every earlier in 0..n { dance[earlier].name != dance[n].name }
  }
}

proof fn figure_is_allowed(
  book: Book,
  wishes: [Wished],
  agenda: Agenda,
  dance: [Frozen<Figure>],
  n: Int,
  made: Shuffle,
) {
  require book.figures.all_distinct(figure => figure.name), 0 <= n < dance.size
  require every figure in dance { book.figures.has(figure) }
  require every own in wishes { rules.grants(book, dance, own.wish) }
  require every placing in agenda.placings { is_wished(placing, book, wishes) }
  require agenda.may_repeat or has_no_repeats(dance)
  require book.figures.get(made.figure) == dance[n], made.beats == dance[n].beats
  claim agenda.allows(beats_of(dance[..n]), made)
}

// The whole dance

// The state owes only what the rest of the dance grants, and has used only figures from before
// that.
spec fn suits_the_rest(
  state: State,
  agenda: Agenda,
  book: Book,
  wishes: [Wished],
  dance: [Frozen<Figure>],
  n: Int,
) -> Bool {
  state.used.words.size == agenda.opening.used.words.size
    and (every bit in 0..max_wishes {
      if has_bit(state.owed, bit) {
        bit < wishes.size
          and any later in n..dance.size { is_granted_in(book, dance, later, wishes[bit].wish) }
      }
    })
    and every index, figure in book.figures {
      if has_figure(state.used, index) {
        any earlier in 0..n { dance.get(earlier) == figure }
      }
    }
}

spec fn reaches_beat(agenda: Agenda, beat: Int, state: State) -> Bool {
  any i, stop in agenda.stops { stop.beat == beat and agenda.reaches(i, state) }
}

spec fn is_reached(
  agenda: Agenda,
  book: Book,
  wishes: [Wished],
  dance: [Frozen<Figure>],
  n: Int,
  position: Position,
) -> Bool {
  0 <= n <= dance.size and any state: State {
    state.position == position
      and reaches_beat(agenda, beats_of(dance[..n]), state)
      and suits_the_rest(state, agenda, book, wishes, dance, n)
  }
}

proof fn one_more_step(
  agenda: Agenda,
  beat: Int,
  call: Call,
  before: State,
  after: State,
  end: Int,
) {
  require schedule.run_up_to(agenda.stops, end),
    schedule.has_slot(agenda.stops, beat, call.shuffle.beats)
  require agenda.calls.has(call),
    agenda.allows(beat, call.shuffle),
    agenda.leads(call, before, after)
  require reaches_beat(agenda, beat, before)
  claim reaches_beat(agenda, beat + call.shuffle.beats, after)
}

proof fn one_more_figure(
  book: Book,
  wishes: [Wished],
  made: Repertoire,
  agenda: Agenda,
  dance: [Frozen<Figure>],
  n: Int,
  call: Call,
  before: State,
  position: Position,
) {
  require is_agenda_for(agenda, book, wishes, made), rules.satisfies(book, dance, wishes)
  require 0 <= n < dance.size, has_slots(agenda.stops, dance)
  require reaches_beat(agenda, beats_of(dance[..n]), before),
    suits_the_rest(before, agenda, book, wishes, dance, n)
  require agenda.calls.has(call), call.is_for(dance[n].value, wishes)
  require ends_with(book, dance[..n + 1], call.shuffle, before.position),
    call.shuffle.leads(before.position, position)
  claim is_reached(agenda, book, wishes, dance, n + 1, position)

  after = State {
    position,
    owed: before.owed & ~(call.grants | met_by(agenda.meetings, call.pairs, before.position.lanes)),
    used: with_figure(before.used, call.shuffle.figure),
  }

  figure_is_allowed(book, wishes, agenda, dance, n, call.shuffle)
  one_more_step(agenda, beats_of(dance[..n]), call, before, after, book.phrases.sum())
  call_grants(book, wishes, dance, n, agenda.meetings, call, before.position)
}

proof fn start_has_steps(
  book: Book,
  wishes: [Wished],
  made: Repertoire,
  agenda: Agenda,
  dance: [Frozen<Figure>],
  n: Int,
  position: Position,
) {
  require is_agenda_for(agenda, book, wishes, made), rules.satisfies(book, dance, wishes)
  require 0 <= n <= dance.size,
    has_slots(agenda.stops, dance),
    made.reaches(book, dance[..n], position)
  claim is_reached(agenda, book, wishes, dance, n, position)
  decreases n

  if n == 0 {} else {
    prove every from: Position {
      every own in made.shuffles {
        if made.reaches(book, dance[..n - 1], from)
            and ends_with(book, dance[..n], own, from)
            and own.leads(from, position) {
          is_reached(agenda, book, wishes, dance, n, position)
        }
      }
    } by {
      start_has_steps(book, wishes, made, agenda, dance, n - 1, from)

      prove every before: State {
        every call in agenda.calls {
          if before.position == from
              and reaches_beat(agenda, beats_of(dance[..n - 1]), before)
              and suits_the_rest(before, agenda, book, wishes, dance, n - 1)
              and call.shuffle == own
              and call.is_for(dance[n - 1].value, wishes) {
            is_reached(agenda, book, wishes, dance, n, position)
          }
        }
      } by {
        one_more_figure(book, wishes, made, agenda, dance, n - 1, call, before, position)
      }
    }
  }
}

proof fn has_no_bits(set: WishSet) {
  require every bit in 0..max_wishes { not has_bit(set, bit) }
  claim set == 0
}

proof fn every_dance_has_steps(book: Book, wishes: [Wished], made: Repertoire, agenda: Agenda) {
  require is_agenda_for(agenda, book, wishes, made)
  claim every dance: List<Frozen<Figure>> {
    every end: Position {
      if rules.satisfies(book, dance, wishes)
          and has_slots(agenda.stops, dance)
          and made.reaches(book, dance, end)
          and made.finish.has(end) {
        agenda.has_dance()
      }
    }
  } by {
    start_has_steps(book, wishes, made, agenda, dance, dance.size, end)
    prove every state: State {
      if state.position == end
          and reaches_beat(agenda, beats_of(dance), state)
          and suits_the_rest(state, agenda, book, wishes, dance, dance.size) {
        agenda.has_dance()
      }
    } by {
      has_no_bits(state.owed)
    }
  }
}
