// Turns a book into the vectors that the search works on.
import ./book { Book, Figure, Formation, IdleLimit }
import ./floor { Facing, Spot, Stance }
import ./goals { Goal }
import ./position { Position, Row, ShapeId, dancer_bits, facing_bit, facing_bits, lane_count }
import ./shuffle { Gate, Shuffle }

const in_order: Row = [0, 1, 2, 3, 4, 5, 6, 7, 8, 9, 10, 11, 12, 13, 14, 15]
const zeros: Row = [0; lane_count]
const ones: Row = [0xff; lane_count]

// Each shape is its spots in reading order.
type Shapes { ids: Map<List<Spot>, ShapeId> = Map() }

pub data Repertoire { opening: Position, finish: Goal, shuffles: List<Shuffle> }

pub fn Repertoire.of(book: Book) -> Repertoire {
  var shapes = Shapes {}, shuffles = List<Shuffle>()
  opening = shapes.position_of(book.dancers.map(dancer => dancer.opening))
  finish = shapes.goal_of(book.finish)
  for index, figure in book.figures {
    if shapes.shuffle_of(index, figure.value, book.idle_limit) is some(made) { shuffles.push(made) }
  }

  Repertoire { opening, finish, shuffles }
}

fn Shapes.id_of(edit self, spots: [Spot]) -> ShapeId {
  next = ShapeId(@ids.size)
  @ids.get_or_insert(copy spots, next)
}

fn lane_of(spots: [Spot], spot: Spot) -> Int {
  spots.find(spot) else panic("the spot is in the shape")
}

fn facing_mask(facings: [Facing]) -> u8 {
  var mask: u8 = 0
  for facing in facings { mask |= facing_bit(facing) }
  mask
}

// The padding faces up.
fn padded_lanes() -> Row {
  var lanes = in_order
  for edit lane in lanes { lane |= facing_bit(:up) }
  lanes
}

// Takes each dancer's stance. Nobody has waited yet.
fn Shapes.position_of(edit self, stances: [Stance]) -> Position {
  spots = stances.map(stance => stance.spot).sorted()
  var lanes = padded_lanes()
  for id, stance in stances {
    lanes[lane_of(spots, stance.spot)] = u8(id) | facing_bit(stance.facing)
  }

  Position { lanes, waits: zeros, shape: @id_of(spots) }
}

fn Shapes.goal_of(edit self, finish: Formation) -> Goal {
  var lanes = padded_lanes()
  for k, place in finish.places {
    [id] = place.dancers else panic("each place of the finish names one dancer")
    lanes[k] = u8(id) | facing_mask(place.facings)
  }

  Goal { lanes, patience: ones, shape: @id_of(finish.places.map(place => place.spot)) }
}

fn gate_of(formation: Formation) -> Gate {
  var gate = Gate { low_dancers: zeros, high_dancers: zeros, facings: zeros }

  // The padding never leaves its lanes, so a place that takes anyone needn't ban it.
  everyone = u16((1 << formation.places.size) - 1)
  for k, place in formation.places {
    var banned = copy everyone
    for id in place.dancers { banned &= ~(u16(1) << id) }
    [low, high] = banned.le_bytes()
    gate.low_dancers[k] = low
    gate.high_dancers[k] = high
    gate.facings[k] = facing_bits & ~facing_mask(place.facings)
  }

  gate
}

// Returns none for a figure that by itself keeps someone waiting too long. With no limit, waits
// aren't counted, so that positions which differ only in them are one.
fn Shapes.shuffle_of(edit self, index: Size, figure: Figure, idle_limit: IdleLimit?) -> Shuffle? {
  before = figure.formations[0].places.map(place => place.spot)
  standing = before.filter(spot => not figure.parts.any(part => part.from == spot))
  after = (standing + figure.parts.map(part => part.to)).sorted()
  var made = Shuffle {
    figure: index,
    beats: figure.beats,
    from_shape: @id_of(before),
    to_shape: @id_of(after),
    gates: figure.formations.map(formation => gate_of(formation)),
    source: in_order,
    target: in_order,
    kept: ones,
    turn: zeros,
    idle: zeros,
    added_wait: zeros,
    patience: ones,
  }

  for part in figure.parts {
    k = lane_of(after, part.to)
    made.source[k] = u8(lane_of(before, part.from))
    if part.turns_to is some(facing) {
      made.kept[k] = dancer_bits
      made.turn[k] = facing_bit(facing)
    }
  }

  // A dancer who stands still changes lanes if the shape changes around them.
  for spot in standing {
    k = lane_of(after, spot)
    made.source[k] = u8(lane_of(before, spot))
    if idle_limit is some(limit) {
      if figure.beats > limit { return none }
      made.idle[k] = 0xff
      made.added_wait[k] = u8(figure.beats)
      made.patience[k] = u8(limit - figure.beats)
    }
  }

  for k in 0..lane_count { made.target[made.source[k]] = u8(k) }
  made
}
