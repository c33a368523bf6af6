// Turns a book into the vectors that the search works on.
part proofs/repertoire

import ./book { Book, Figure, Formation, IdleLimit, Part, Place, are_rising }
import ./floor { Facing, Spot, Stance }
import ./goals { Goal }
import ./position { Position, Row, ShapeId, dancer_bits, facing_bit, facing_bits, lane_count }
import ./rules
import ./shuffle { Gate, Shuffle }

const in_order: Row = [0, 1, 2, 3, 4, 5, 6, 7, 8, 9, 10, 11, 12, 13, 14, 15]
const zeros: Row = [0; lane_count]
const ones: Row = [0xff; lane_count]

// Each shape is its spots in reading order.
type Shapes { ids: Map<List<Spot>, ShapeId> = Map() }

pub data Repertoire { opening: Position, finish: Goal, shuffles: List<Shuffle> }

// These figures' shuffles lead from the opening to this position.
pub spec fn Repertoire.reaches(
  self,
  book: Book,
  dance: [Frozen<Figure>],
  position: Position,
) -> Bool {
  if dance.is_empty() { return position == @opening }
  any before: Position {
    @reaches(book, dance[..dance.size - 1], before) and any made in @shuffles {
      ends_with(book, dance, made, before) and made.leads(before, position)
    }
  }
}

// The shuffle is for the dance's last figure, and the position has who stands where as that begins.
pub spec fn ends_with(
  book: Book,
  dance: [Frozen<Figure>],
  made: Shuffle,
  before: Position,
) -> Bool {
  figure = dance.last() else return false
  book.figures.get(made.figure) == figure
    and made.beats == figure.beats
    and every k, spot in figure.spots() {
      k < lane_count
        and rules.stands_on(book, dance[..dance.size - 1], before.lanes[k] & dancer_bits, spot)
    }
}

pub fn Repertoire.of(book: Book) -> Repertoire {
  proved require book.is_well_formed()
  claim result.opening.waits == zeros
  claim every made in result.shuffles {
    made.is_well_formed() and made.has_limit(book.idle_limit else 0)
  }

  // Each dance that fits can be danced with the shuffles.
  claim every dance: List<Frozen<Figure>> {
    if rules.fits(book, dance) {
      any end: Position { result.reaches(book, dance, end) and result.finish.has(end) }
    }
  }

  var shapes = Shapes {}, shuffles = List<Shuffle>()
  opening = shapes.position_of(book.dancers.map(dancer => dancer.opening))
  finish = shapes.goal_of(book.finish)
  spec first_shapes = shapes
  for index, figure in book.figures {
    invariant shapes.extends(first_shapes)

    invariant every i in 0..index {
      has_shuffle(shuffles, shapes, i, book.figures[i].value, book.idle_limit)
    }

    spec (earlier_shapes, earlier) = (shapes, shuffles)
    if shapes.shuffle_of(index, figure.value, book.idle_limit) is some(made) { shuffles.push(made) }
    proof shuffles_stay(
      earlier,
      earlier_shapes,
      shuffles,
      shapes,
      book.figures[..index],
      book.idle_limit,
    )
  }

  proof every_dance_is_reached(book, Repertoire { opening, finish, shuffles }, shapes)
  Repertoire { opening, finish, shuffles }
}

fn Shapes.id_of(edit self, spots: [Spot]) -> ShapeId {
  claim @ids.get(spots) == result and @extends(old self)

  next = ShapeId(@ids.size)
  @ids.get_or_insert(copy spots, next)
}

fn lane_of(spots: [Spot], spot: Spot) -> Int {
  claim 0 <= result < spots.size and spots[result] == spot

  spots.find(spot) else panic("the spot is in the shape")
}

fn facing_mask(facings: [Facing]) -> u8 {
  claim result & dancer_bits == 0
  claim every facing: Facing { (result & facing_bit(facing) != 0) == facings.has(facing) }

  var mask: u8 = 0
  for facing in facings { mask |= facing_bit(facing) }
  mask
}

// The padding faces up.
fn padded_lanes() -> Row {
  claim is_padded(result, 0)

  var lanes = in_order
  for edit lane in lanes { lane |= facing_bit(:up) }
  lanes
}

// Takes each dancer's stance. Nobody has waited yet.
fn Shapes.position_of(edit self, stances: [Stance]) -> Position {
  spec in_place = stances.map(stance => stance.spot)
  proved require stances.size <= lane_count and are_rising(in_place)
  claim @ids.get(in_place) == result.shape and @extends(old self)
  claim result.waits == zeros and is_padded(result.lanes, stances.size)
  claim every k, stance in stances { result.lanes[k] == u8(k) | facing_bit(stance.facing) }

  spots = stances.map(stance => stance.spot).sorted()
  var lanes = padded_lanes()
  for id, stance in stances {
    lanes[lane_of(spots, stance.spot)] = u8(id) | facing_bit(stance.facing)
  }

  Position { lanes, waits: zeros, shape: @id_of(spots) }
}

fn Shapes.goal_of(edit self, finish: Formation) -> Goal {
  claim @ids.get(finish.spots()) == result.shape and @extends(old self)
  claim is_goal_for(result, finish)

  var lanes = padded_lanes()
  for k, place in finish.places {
    [id] = place.dancers else panic("each place of the finish names one dancer")
    lanes[k] = u8(id) | facing_mask(place.facings)
  }

  Goal { lanes, patience: ones, shape: @id_of(finish.places.map(place => place.spot)) }
}

fn gate_of(formation: Formation) -> Gate {
  proved require formation.places.size <= lane_count
  claim is_gate_for(result, formation)

  var gate = Gate { low_dancers: zeros, high_dancers: zeros, facings: zeros }
  for k, place in formation.places {
    invariant every lane in 0..k {
      is_gate_lane_for(gate, lane, formation.places[lane], formation.places.size)
    }

    banned = banned_from(place, formation.places.size)
    [low, high] = banned.le_bytes()
    gate.low_dancers[k] = low
    gate.high_dancers[k] = high
    gate.facings[k] = facing_bits & ~facing_mask(place.facings)
    proof bans_by_bit(gate, k, banned)
  }

  gate
}

// The padding never leaves its lanes, so a place that takes anyone needn't ban it.
fn banned_from(place: Place, set_size: Size) -> u16 {
  proved require set_size <= lane_count
  claim every id in 0..lane_count {
    has_bit32(result, id) == (id < set_size and not place.dancers.any(own => own == id))
  }

  var banned = u16((1 << set_size) - 1)
  for id in place.dancers { banned &= ~(u16(1) << id) }
  banned
}

// Returns none for a figure that by itself keeps someone waiting too long. With no limit, waits
// aren't counted, so that positions which differ only in them are one.
fn Shapes.shuffle_of(edit self, index: Size, figure: Figure, idle_limit: IdleLimit?) -> Shuffle? {
  proved require 1 <= figure.spots().size <= lane_count and figure.is_for(figure.spots().size)
  claim @extends(old self)
  claim if result is none { is_too_long(figure, idle_limit) }
  claim if result is some(made) {
    made.figure == index
      and is_shuffle_for(made, self, figure, idle_limit)
      and made.is_well_formed()
      and made.has_limit(idle_limit else 0)
  }

  before = figure.formations[0].places.map(place => place.spot)
  after = spots_after(figure.parts, before)
  var made = Shuffle {
    figure: index,
    beats: figure.beats,
    from_shape: @id_of(before),
    to_shape: @id_of(after),
    gates: figure.formations.map(formation => gate_of(formation)),
    source: in_order,
    target: in_order,
    kept: ones,
    turn: zeros,
    idle: zeros,
    added_wait: zeros,
    patience: ones,
  }

  for k, spot in after {
    invariant every lane in 0..k { is_lane_for(made, lane, figure, after[lane], idle_limit) }
    invariant every lane in k..lane_count { is_untouched(made, lane) }

    if figure.parts.first_where(part => part.to == spot) is some(part) {
      made.source[k] = u8(lane_of(before, part.from))
      if part.turns_to is some(facing) {
        made.kept[k] = dancer_bits
        made.turn[k] = facing_bit(facing)
      }
    } else {
      // A dancer who stands still changes lanes if the shape changes around them.
      made.source[k] = u8(lane_of(before, spot))
      if idle_limit is some(limit) {
        if figure.beats > limit { return none }
        made.idle[k] = 0xff
        made.added_wait[k] = u8(figure.beats)
        made.patience[k] = u8(limit - figure.beats)
      }
    }
  }

  proof sources_differ(made, figure, after, idle_limit)
  made.target = inverse(made.source)
  proof is_made(made, self, figure, after, idle_limit)
  made
}

// Takes the spots that these parts are danced from, and returns those that the set ends on.
fn spots_after(parts: [Part], before: [Spot]) -> List<Spot> {
  proved require are_rising(before) and book.keep_apart(parts, before)
  claim result.size == before.size and are_rising(result)
  claim every spot in result { is_end(parts, before, spot) }

  standing = before.filter(spot => not parts.any(part => part.from == spot))
  proof ends_match(parts, before, standing)
  (standing + parts.map(part => part.to)).sorted()
}

fn inverse(order: Row) -> Row {
  proved require is_order(order)
  claim every k in 0..lane_count { result[order[k]] == k }
  claim every k in 0..lane_count { result[k] < lane_count and order[result[k]] == k }

  var undone = in_order
  for k in 0..lane_count { undone[order[k]] = u8(k) }

  proof pigeonhole_in_range(order, lane => Int(lane), 0, lane_count)
  undone
}
