// A figure as a byte shuffle, with the tests that say whether it may be danced. Everything here is
// inlined into the search's vector loops, and has no branch for any one dancer.
part proofs/shuffle

import ./book { Beats }
import ./goals { Goal }
import ./position {
  Lineup, Position, Row, ShapeId, dancer_bits, facing_bits, have_same_dancers, is_zero, lane_count,
  lineup_of, shuffled,
}

// Shuffling these by a row of dancers gives each one's bit in a 16-bit set, as two bytes.
const low_bit: Row = [1, 2, 4, 8, 16, 32, 64, 128, 0, 0, 0, 0, 0, 0, 0, 0]
const high_bit: Row = [0, 0, 0, 0, 0, 0, 0, 0, 1, 2, 4, 8, 16, 32, 64, 128]

// A formation, as what it bans from each lane: dancers 0 to 7, dancers 8 to 15, and facings.
pub data Gate { low_dancers: Row, high_dancers: Row, facings: Row }

// The gates and `target` are in the order of the lanes before the figure, and the other rows in
// their order after it.
pub data Shuffle {
  figure: Size,  // its position in the book
  beats: Beats,
  from_shape: ShapeId,
  to_shape: ShapeId,
  gates: List<Gate>,
  source: Row,  // the lane that each dancer comes from
  target: Row,  // the lane that each dancer goes to
  kept: Row,    // the bits that a lane keeps: all of them, or just the dancer if they're turned
  turn: Row,    // the new facing, or 0
  idle: Row,    // all ones where a dancer's wait goes on
  added_wait: Row,
  patience: Row,  // the longest wait that a dancer may already have had
}

// What a gate and a shuffle mean, a lane at a time. The vector code below is proved against these.
pub spec fn Gate.bans(self, k: Int, dancer: u8) -> Bool {
  require 0 <= k < lane_count

  (if dancer < 8 { @low_dancers[k] } else { @high_dancers[k] }) & (u8(1) << (dancer & 7)) != 0
}

pub spec fn Gate.takes_dancers(self, lanes: Row) -> Bool {
  every k in 0..lane_count { not @bans(k, lanes[k] & dancer_bits) }
}

pub spec fn Gate.takes_facings(self, lanes: Row) -> Bool {
  every k in 0..lane_count { lanes[k] & @facings[k] == 0 }
}

pub spec fn Shuffle.takes_pose(self, before: Position) -> Bool {
  before.shape == @from_shape
    and (every k in 0..lane_count { before.waits[@source[k] & 15] <= @patience[k] })
    and any gate in @gates { gate.takes_facings(before.lanes) }
}

pub spec fn Shuffle.gives(self, before: Position, after: Position) -> Bool {
  after.shape == @to_shape and every k in 0..lane_count {
    after.lanes[k] == (before.lanes[@source[k] & 15] & @kept[k]) | @turn[k]
      and after.waits[k] == (before.waits[@source[k] & 15] & @idle[k]) +% @added_wait[k]
  }
}

// The figure can be danced from one position, and leaves the set in the other.
pub spec fn Shuffle.leads(self, before: Position, after: Position) -> Bool {
  before.has_facings()
    and @takes_pose(before)
    and (any gate in @gates {
      gate.takes_facings(before.lanes) and gate.takes_dancers(before.lanes)
    })
    and @gives(before, after)
}

pub spec fn Shuffle.leads_into(self, before: Position, goal: Goal) -> Bool {
  @is_well_formed() and any after: Position { @leads(before, after) and goal.has(after) }
}

// Its rows agree with each other.
pub spec fn Shuffle.is_well_formed(self) -> Bool {
  (every gate in @gates {
    every k in 0..lane_count { gate.facings[k] & dancer_bits == 0 }
  })
    and (every k in 0..lane_count { @source[k] < lane_count and @target[@source[k]] == k })
    and (every k in 0..lane_count { @target[k] < lane_count and @source[@target[k]] == k })
    and (every k in 0..lane_count {
      if @turn[k] == 0 {
        @kept[k] == 0xff
      } else {
        @kept[k] == dancer_bits and @turn[k] & dancer_bits == 0
      }
    })
    and every k in 0..lane_count {
      if @idle[k] == 0 {
        @added_wait[k] == 0 and @patience[k] == 0xff
      } else {
        @idle[k] == 0xff and @added_wait[k] == @beats and @patience[k] + @beats <= 0xff
      }
    }
}

// Whoever stands idle may wait until the limit, and no longer.
pub spec fn Shuffle.has_limit(self, limit: Int) -> Bool {
  every k in 0..lane_count { @idle[k] == 0 or @patience[k] + @beats == limit }
}

pub fn Gate.is_choosy(self) -> Bool { not is_zero(@low_dancers) or not is_zero(@high_dancers) }

// Returns a row that's nonzero wherever the wrong dancer stands.
pub inline fn Gate.misplaced(self, lanes: Row) -> Row {
  claim every k in 0..lane_count { (result[k] != 0) == @bans(k, lanes[k] & dancer_bits) }

  low = shuffled(low_bit, lanes)
  high = shuffled(high_bit, lanes)
  var faults: Row = [0; lane_count]
  for k in 0..lane_count {
    faults[k] = (low[k] & @low_dancers[k]) | (high[k] & @high_dancers[k])
  }

  faults
}

pub inline fn Gate.admits(self, lanes: Row) -> Bool {
  claim result == (@takes_dancers(lanes) and @takes_facings(lanes))

  var faults = @misplaced(lanes)
  for k in 0..lane_count { faults[k] |= lanes[k] & @facings[k] }
  is_zero(faults)
}

// Returns whether the figure could start from this shape, with these facings and waits, if the
// right dancers stood in each lane.
pub inline fn Shuffle.suits(self, before: Position) -> Bool {
  claim result == @takes_pose(before)

  waits = shuffled(before.waits, @source)
  var overdue: Row = [0; lane_count], is_facing_right = false
  for k in 0..lane_count { overdue[k] = waits[k].saturating_sub(@patience[k]) }
  for gate in @gates {
    var faults: Row = [0; lane_count]
    for k in 0..lane_count { faults[k] = before.lanes[k] & gate.facings[k] }
    is_facing_right |= is_zero(faults)
  }

  is_facing_right & is_zero(overdue) & (before.shape == @from_shape)
}

// Returns the position after the figure, which has to suit the one before it.
pub inline fn Shuffle.apply(self, before: Position) -> Position {
  claim @gives(before, result)

  // A lane's patience and its added wait come to at most 255, so this never wraps.
  var waits = shuffled(before.waits, @source)
  for k in 0..lane_count { waits[k] = (waits[k] & @idle[k]) +% @added_wait[k] }

  var lanes = shuffled(before.lanes, @source)
  for k in 0..lane_count { lanes[k] = (lanes[k] & @kept[k]) | @turn[k] }
  Position { lanes, waits, shape: @to_shape }
}

// Returns who stood in each lane before the figure, or none if it can't have left them with these
// facings and waits.
pub inline fn Shuffle.lineup_before(self, after: Position) -> Lineup? {
  claim every from: Position {
    if @is_well_formed() and @leads(from, after) { result == lineup_of(from.lanes) }
  }

  var faults: Row = [0; lane_count]
  for k in 0..lane_count { faults[k] = after.waits[k] & ~@idle[k] }
  if not is_zero(faults) { return none }

  goal = try @before(goals.only(after))
  lineup_of(goal.lanes)
}

// Returns a goal that has every position from which the figure leads into this one, or none if
// there are no such positions. If several gates apply their facings are merged, so it may have
// others too.
pub inline fn Shuffle.before(self, after: Goal) -> Goal? {
  claim every from: Position {
    if @leads_into(from, after) { result is some(goal) and goal.has(from) }
  }

  if after.shape != @to_shape { return none }

  var faults: Row = [0; lane_count], lanes = after.lanes, patience = after.patience
  for k in 0..lane_count {
    faults[k] = (@turn[k] & ~lanes[k]) | @added_wait[k].saturating_sub(patience[k])
  }

  proof has_no_faults(self, after, faults)
  if not is_zero(faults) { return none }

  // A dancer who's turned may have faced any way, and one who has a part may have had any wait.
  for k in 0..lane_count { lanes[k] |= ~@kept[k] }
  for k in 0..lane_count {
    patience[k] = min(@patience[k], (patience[k] -% @added_wait[k]) | ~@idle[k])
  }

  spec opened = Goal { lanes, patience, shape: @to_shape }
  lanes = shuffled(lanes, @target)
  merged = @admitted(lanes, lanes)
  proof loses_nothing(self, after, opened, lanes, shuffled(patience, @target), merged)
  if is_zero(merged) { return none }
  Goal { lanes: merged, patience: shuffled(patience, @target), shape: @from_shape }
}

// Takes a row of dancers, and one with some facings in the high half of each lane. Returns that row
// with only the facings that the figure can start from, or zeros if it can't start at all.
pub inline fn Shuffle.admitted(self, dancers: Row, lanes: Row) -> Row {
  claim is_merge_of(result, @gates, dancers, lanes)

  var merged: Row = [0; lane_count]
  for done, gate in @gates {
    invariant is_merge_of(merged, @gates[..done], dancers, lanes)

    var allowed = copy lanes, faults = gate.misplaced(dancers)
    for k in 0..lane_count { allowed[k] &= ~gate.facings[k] }

    // A lane is below 0x10 if it has no facing left.
    for k in 0..lane_count { faults[k] |= u8(0x10).saturating_sub(allowed[k]) }
    spec earlier = merged
    if is_zero(faults) {
      for k in 0..lane_count { merged[k] |= allowed[k] }
    }

    proof one_more_gate(@gates, done, dancers, lanes, allowed, earlier, merged)
  }

  merged
}

// It has only bits of `lanes`, and keeps each row that fits one of the gates.
pub spec fn is_merge_of(merged: Row, gates: [Gate], dancers: Row, lanes: Row) -> Bool {
  (every k in 0..lane_count { merged[k] & ~lanes[k] == 0 }) and every own: Row {
    every gate in gates {
      if fits(own, gate, dancers, lanes) { keeps(merged, own, lanes) }
    }
  }
}

// The gate lets in this row, which has these dancers and some facings from each of these lanes.
pub spec fn fits(own: Row, gate: Gate, dancers: Row, lanes: Row) -> Bool {
  gate.takes_dancers(own)
    and gate.takes_facings(own)
    and have_same_dancers(own, dancers)
    and every k in 0..lane_count {
      gate.facings[k] & dancer_bits == 0
        and own[k] & facing_bits != 0
        and own[k] & facing_bits & ~lanes[k] == 0
    }
}

// The first row has the facings of the second, and the low halves of the third.
pub spec fn keeps(row: Row, own: Row, lanes: Row) -> Bool {
  every k in 0..lane_count {
    ((own[k] & facing_bits) | (lanes[k] & dancer_bits)) & ~row[k] == 0
  }
}
