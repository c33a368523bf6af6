// All that the search for wishes needs from a book. `omit` and `at` only say which figures may
// begin where. The other wishes depend on what has been danced, so the search keeps track of that.
part proofs/agenda

import ./book { Beats, Book, DancerId, Figure, Wish, Wished, keep_apart, max_wishes }
import ./goals { Goal }
import ./position { Position, Row, dancer_bits, have_same_dancers, lane_count }
import ./repertoire { Repertoire, ends_with }
import ./rules { beats_of }
import ./schedule { Stop }
import ./shuffle { Shuffle }
import ./slots { has_slots }
import ./used_figures { UsedFigures, has_figure, with_figure }

// It has a bit for each wish, by its position in the list of them.
pub type WishSet = u64

pub type Lane = u8 where it < lane_count

// Two dancers who are expected to travel together, or one who's left over, twice.
pub type Couple = (DancerId, DancerId)

// It has the wishes for each two dancers to meet.
pub type Meetings = [[WishSet; lane_count]; lane_count]

// A figure that isn't omitted.
pub data Call {
  shuffle: Shuffle,
  grants: WishSet,            // the wishes to include it
  pairs: List<(Lane, Lane)>,  // who meets in it, by their lanes before it
}

// A figure is wished for here. `start` and `end` are how many beats have then gone by.
pub data Placing { figure: Size, start: Int, end: Int }

// How things stand between two figures.
pub data State {
  position: Position,
  owed: WishSet,  // the wishes to include and to meet that aren't granted yet
  used: UsedFigures,
}

pub data Agenda {
  opening: State,
  finish: Goal,
  stops: List<Stop>,
  dancer_count: Size,
  couples: List<Couple>,
  figure_count: Size,  // in the whole book
  calls: List<Call>,
  placings: List<Placing>,
  meetings: Meetings,
  may_repeat: Bool,  // false if she wished for no repeats
}

pub spec fn Agenda.is_well_formed(self) -> Bool {
  @stops.size >= 2 and every call in @calls { call.shuffle.is_well_formed() }
}

// Returns the wishes for these pairs to meet.
pub spec fn met_by(meetings: Meetings, pairs: [(Lane, Lane)], lanes: Row) -> WishSet {
  (i, j) = pairs.last() else return 0
  met_by(meetings, pairs[..pairs.size - 1], lanes)
    | meetings[lanes[i] & dancer_bits][lanes[j] & dancer_bits]
}

pub proof fn same_dancers_meet(meetings: Meetings, pairs: [(Lane, Lane)], a: Row, b: Row) {
  require have_same_dancers(a, b)
  claim met_by(meetings, pairs, a) == met_by(meetings, pairs, b)
}

// The figure can be danced from one state, and leaves the other.
pub spec fn Agenda.leads(self, call: Call, before: State, after: State) -> Bool {
  call.shuffle.leads(before.position, after.position)
    and not has_figure(before.used, call.shuffle.figure)
    and after.used == with_figure(before.used, call.shuffle.figure)
    and after.owed
      == before.owed & ~(call.grants | met_by(@meetings, call.pairs, before.position.lanes))
}

// One of the calls at these positions leads from one state to the other.
pub spec fn Agenda.any_leads(self, calls: [Size], before: State, after: State) -> Bool {
  any index in calls {
    @calls.get(index) is some(call) and @leads(call, before, after)
  }
}

// A figure of this length, which may begin at this stop, leads from one state to the other.
pub spec fn Agenda.leads_from(self, stop: Int, beats: Int, before: State, after: State) -> Bool {
  @stops.get(stop) is some(here) and any call in @calls {
    call.shuffle.beats == beats and @allows(here.beat, call.shuffle) and @leads(call, before, after)
  }
}

pub spec fn Agenda.has_step(self, start: Int, before: State, end: Int, after: State) -> Bool {
  any beats: Beats {
    schedule.are_linked(@stops, start, end, beats) and @leads_from(start, beats, before, after)
  }
}

// Some steps lead from the opening to this state at this stop.
pub spec fn Agenda.reaches(self, stop: Int, state: State) -> Bool {
  decreases stop

  if stop == 0 { return state == @opening }
  any start in 0..stop {
    any before: State {
      @reaches(start, before) and @has_step(start, before, stop, state)
    }
  }
}

// Some steps lead from this state at this stop to the finish, and leave no wish owed.
pub spec fn Agenda.completes(self, stop: Int, state: State) -> Bool {
  decreases @stops.size - stop

  if stop == @stops.size - 1 { return state.owed == 0 and @finish.has(state.position) }
  any end in stop + 1..@stops.size {
    any after: State {
      @has_step(stop, state, end, after) and @completes(end, after)
    }
  }
}

pub spec fn Agenda.has_dance(self) -> Bool {
  any end: State {
    @reaches(@stops.size - 1, end) and @completes(@stops.size - 1, end)
  }
}

// Nothing else overlaps a placed figure. If figures may not repeat, it's danced nowhere else.
pub spec fn Agenda.allows(self, start: Int, made: Shuffle) -> Bool {
  every placing in @placings {
    if made.figure == placing.figure {
      start == placing.start or (is_clear_of(placing, start, made.beats) and @may_repeat)
    } else {
      is_clear_of(placing, start, made.beats)
    }
  }
}

spec fn is_clear_of(placing: Placing, start: Int, beats: Int) -> Bool {
  start + beats <= placing.start or placing.end <= start
}

pub fn Agenda.of(book: Book, wishes: [Wished]) -> Agenda {
  proved require book.is_well_formed() and wishes.size <= max_wishes
  claim if succeeds { result.is_well_formed() }
  claim if rules.can_satisfy(book, wishes) { succeeds and result.has_dance() }

  made = Repertoire.of(book)
  stops = slots.stops_for(book, made)
  may_repeat = not wishes.any(own => own.wish is :no_repeats)
  agenda = Agenda {
    opening: State {
      position: made.opening,
      owed: first_owed(wishes),
      used: if may_repeat {
        UsedFigures.untracked()
      } else {
        UsedFigures.tracking(book.figures.size)
      },
    },
    finish: made.finish,
    stops,
    dancer_count: book.dancers.size,
    couples: couples_in(book),
    figure_count: book.figures.size,
    calls: calls_for(made.shuffles, book, wishes),
    placings: placings_in(wishes, book),
    meetings: meetings_in(wishes),
    may_repeat,
  }

  proof every_dance_has_steps(book, wishes, made, agenda)
  agenda
}

// A name begins with its couple's number, so sorting brings partners together.
fn couples_in(book: Book) -> List<Couple> {
  ids = List.filled_by(book.dancers.size, id => DancerId(id))
  ids.sorted_by(id => book.dancers[id].name[..]).chunks(2).map(two => (two[0], two[two.size - 1]))
}

fn first_owed(wishes: [Wished]) -> WishSet {
  proved require wishes.size <= max_wishes
  claim is_first_owed(result, wishes)

  set_of(wishes, wish => wish is :include(_) | :meet(_, _))
}

fn set_of(wishes: [Wished], test: fn(Wish) -> Bool) -> WishSet {
  proved require wishes.size <= max_wishes
  claim every bit in 0..max_wishes {
    has_bit(result, bit) == (bit < wishes.size and test(wishes[bit].wish))
  }

  var set: WishSet = 0
  for bit, own in wishes {
    if test(own.wish) { set |= WishSet(1) << bit }
  }

  set
}

fn calls_for(shuffles: [Shuffle], book: Book, wishes: [Wished]) -> List<Call> {
  proved require wishes.size <= max_wishes
  claim are_calls_for(result, shuffles, book, wishes)

  var calls = List<Call>()
  for made in shuffles {
    figure = book.figures[made.figure].value
    if not is_omitted(figure, wishes) { calls.push(Call.of(made, figure, wishes)) }
  }

  calls
}

fn is_omitted(figure: Figure, wishes: [Wished]) -> Bool {
  wishes.any(own => own.wish is :omit(name) and name == figure.name)
}

fn placings_in(wishes: [Wished], book: Book) -> List<Placing> {
  claim every placing in result { is_wished(placing, book, wishes) }

  var placings = List<Placing>()
  for own in wishes {
    :at(beat, name) = own.wish else continue
    figure = book.figures.find_where(figure => figure.name == name)
      else panic("a wish names one of the book's figures")
    placings.push(Placing { figure, start: beat - 1, end: beat - 1 + book.figures[figure].beats })
  }

  placings
}

fn meetings_in(wishes: [Wished]) -> Meetings {
  proved require wishes.size <= max_wishes
  claim are_meetings_for(result, wishes)

  var meetings = [[WishSet(0); lane_count]; lane_count]
  for bit, own in wishes {
    invariant are_meetings_for(meetings, wishes[..bit])

    :meet(a, b) = own.wish else continue
    meetings[a][b] |= WishSet(1) << bit
    meetings[b][a] |= WishSet(1) << bit
  }

  meetings
}

fn Call.of(made: Shuffle, figure: Figure, wishes: [Wished]) -> Call {
  proved require wishes.size <= max_wishes
  claim result.shuffle == made and result.is_for(figure, wishes)

  spots = figure.formations[0].places.map(place => place.spot)
  var pairs = List<(Lane, Lane)>()
  for j in 0..spots.size {
    for i in 0..j {
      invariant has_pairs(pairs, figure, i, j)
        and every later in 0..j { has_pairs(pairs, figure, later, later) }

      if figure.meetings.any(group => group.has(spots[i]) and group.has(spots[j])) {
        pairs.push((Lane(i), Lane(j)))
      }
    }
  }

  grants = set_of(wishes, wish => wish is :include(name) and name == figure.name)
  Call { shuffle: made, grants, pairs }
}

// Returns the positions in `calls` of the figures of this length that may begin at this stop.
pub fn Agenda.calls_from(self, stop: Size, beats: Beats) -> List<Size> {
  claim every before: State {
    every after: State {
      if @leads_from(stop, beats, before, after) { @any_leads(result, before, after) }
    }
  }

  var allowed = List<Size>()
  for index, call in @calls {
    invariant every i, earlier in @calls[..index] {
      if earlier.shuffle.beats == beats and @allows(@stops[stop].beat, earlier.shuffle) {
        allowed.has(i)
      }
    }

    if call.shuffle.beats == beats and @keeps_placings(@stops[stop].beat, call.shuffle) {
      allowed.push(index)
    }
  }

  allowed
}

fn Agenda.keeps_placings(self, start: Int, made: Shuffle) -> Bool {
  claim result == @allows(start, made)

  @placings.all(placing => {
    is_clear = start + made.beats <= placing.start or placing.end <= start
    if made.figure != placing.figure { return is_clear }
    start == placing.start or (is_clear and @may_repeat)
  })
}

// Returns the wishes that a figure grants, if these dancers stand in its lanes as it begins.
pub inline fn Agenda.granted_by(self, call: Call, lanes: Row) -> WishSet {
  claim result == call.grants | met_by(@meetings, call.pairs, lanes)

  var granted = call.grants
  for (i, j) in call.pairs {
    granted |= @meetings[lanes[i] & dancer_bits][lanes[j] & dancer_bits]
  }

  granted
}

pub inline fn State.allows(self, call: Call) -> Bool {
  claim every after: Position {
    if call.shuffle.leads(@position, after) and not has_figure(@used, call.shuffle.figure) {
      result
    }
  }

  made = call.shuffle
  if @used.has(made.figure) { return false }
  made.suits(@position) and made.gates.any(gate => gate.admits(@position.lanes))
}
