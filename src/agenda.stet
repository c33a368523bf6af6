// All that the search for wishes needs from a book. `omit` and `at` only say which figures may
// begin where. The other wishes depend on what has been danced, so the search keeps track of that.
import ./book { Beats, Book, DancerId, Figure, Wish, Wished }
import ./goals { Goal }
import ./position { Position, Row, dancer_bits, lane_count }
import ./repertoire { Repertoire }
import ./schedule { Stop }
import ./shuffle { Shuffle }

// It has a bit for each wish, by its position in the list of them.
pub type WishSet = u64

type Lane = u8 where it < lane_count

// A figure that isn't omitted.
pub data Call {
  shuffle: Shuffle,
  grants: WishSet,            // the wishes to include it
  pairs: List<(Lane, Lane)>,  // who meets in it, by their lanes before it
}

// A figure is wished for here. `start` and `end` are how many beats have then gone by.
pub data Placing { figure: Size, start: Int, end: Int }

// How things stand between two figures.
pub data State {
  position: Position,
  owed: WishSet,    // the wishes to include and to meet that aren't granted yet
  used: List<u64>,  // a bit for each figure that has been danced, or empty if they may repeat
}

pub data Agenda {
  opening: State,
  finish: Goal,
  stops: List<Stop>,
  figure_count: Size,  // in the whole book
  calls: List<Call>,
  placings: List<Placing>,
  meetings: [[WishSet; lane_count]; lane_count],  // the wishes for each two dancers to meet
}

pub fn Agenda.of(book: Book, wishes: [Wished]) -> Agenda {
  proved require book.is_well_formed() and wishes.size <= 64

  made = Repertoire.of(book)
  calls = made.shuffles
    .filter(own => not is_omitted(book.figures[own.figure].value, wishes))
    .map(own => Call.of(own, book.figures[own.figure].value, wishes))
  may_repeat = not wishes.any(own => own.wish is :no_repeats)
  Agenda {
    opening: State {
      position: made.opening,
      owed: set_of(wishes, wish => wish is :include(_) | :meet(_, _)),
      used: List.filled(if may_repeat { 0 } else { book.figures.size.ceil_div(64) }, 0),
    },
    finish: made.finish,
    stops: schedule.stops(book.phrases, Set.of(made.shuffles.map(own => own.beats)).keys()),
    figure_count: book.figures.size,
    calls,
    placings: wishes.filter_map(own => placing_for(own.wish, book)),
    meetings: meetings_in(wishes),
  }
}

fn set_of(wishes: [Wished], test: fn(Wish) -> Bool) -> WishSet {
  var set: WishSet = 0
  for bit, own in wishes {
    if test(own.wish) { set |= WishSet(1) << bit }
  }

  set
}

fn is_omitted(figure: Figure, wishes: [Wished]) -> Bool {
  wishes.any(own => own.wish is :omit(name) and name == figure.name)
}

fn placing_for(wish: Wish, book: Book) -> Placing? {
  :at(beat, name) = wish else return none
  figure = book.figures.find_where(figure => figure.name == name)
    else panic("a wish names one of the book's figures")
  Placing { figure, start: beat - 1, end: beat - 1 + book.figures[figure].beats }
}

fn meetings_in(wishes: [Wished]) -> [[WishSet; lane_count]; lane_count] {
  var meetings = [[WishSet(0); lane_count]; lane_count]
  for bit, own in wishes {
    :meet(a, b) = own.wish else continue
    meetings[a][b] |= WishSet(1) << bit
    meetings[b][a] |= WishSet(1) << bit
  }

  meetings
}

fn Call.of(made: Shuffle, figure: Figure, wishes: [Wished]) -> Call {
  places = figure.formations[0].places
  var pairs = List<(Lane, Lane)>()
  for j, later in places {
    for i, earlier in places[..j] {
      if figure.meetings.any(spots => spots.has(earlier.spot) and spots.has(later.spot)) {
        pairs.push((Lane(i), Lane(j)))
      }
    }
  }

  grants = set_of(wishes, wish => wish is :include(name) and name == figure.name)
  Call { shuffle: made, grants, pairs }
}

// Returns the positions in `calls` of the figures of this length that may begin at this stop.
pub fn Agenda.calls_from(self, stop: Size, beats: Beats) -> List<Size> {
  var allowed = List<Size>()
  for index, call in @calls {
    if call.shuffle.beats == beats and @keeps_placings(@stops[stop].beat, call.shuffle) {
      allowed.push(index)
    }
  }

  allowed
}

// Nothing else overlaps a placed figure. If figures may not repeat, it's danced nowhere else.
fn Agenda.keeps_placings(self, start: Int, made: Shuffle) -> Bool {
  @placings.all(placing => {
    is_clear = start + made.beats <= placing.start or placing.end <= start
    if made.figure != placing.figure { return is_clear }
    start == placing.start or (is_clear and @opening.used.is_empty())
  })
}

// Returns the wishes that a figure grants, if these dancers stand in its lanes as it begins.
pub inline fn Agenda.granted_by(self, call: Call, lanes: Row) -> WishSet {
  var granted = call.grants
  for (i, j) in call.pairs {
    granted |= @meetings[lanes[i] & dancer_bits][lanes[j] & dancer_bits]
  }

  granted
}

pub inline fn State.allows(self, call: Call) -> Bool {
  made = call.shuffle
  if @used.get(made.figure / 64) is some(word) and (word >> (made.figure % 64)) & 1 == 1 {
    return false
  }

  made.suits(@position) and made.gates.any(gate => gate.admits(@position.lanes))
}

pub inline fn State.used_after(self, call: Call) -> List<u64> {
  var used = copy @used
  figure = call.shuffle.figure
  if edit used.get(figure / 64) is some(word) { word |= u64(1) << (figure % 64) }
  used
}
