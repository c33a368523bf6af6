// The search's backward half. At each late stop it keeps goals, which between them have every
// position from which the finish can be reached. Goals with the same dancers on the same spots are
// merged, so one lookup tests a position. That lets in some positions that lead nowhere, which only
// costs time, as the forward half goes on to the finish and drops them.
import ./coding { Placed }
import ./position {
  Lineup, Position, Row, ShapeId, dancer_bits, have_same_dancers, is_zero, lane_count, lineup_hash,
  lineup_of,
}
import ./table { Entry }

// A set of positions that all have the same dancers on the same spots. A lane has each facing that
// will do, and its patience is the longest wait that its dancer may already have had.
pub data Goal { lanes: Row, patience: Row, shape: ShapeId }

pub spec fn Goal.has(self, position: Position) -> Bool {
  @shape == position.shape
    and have_same_dancers(@lanes, position.lanes)
    and every k in 0..lane_count {
      position.lanes[k] & ~@lanes[k] == 0 and position.waits[k] <= @patience[k]
    }
}

pub inline fn Goal.admits(self, position: Position) -> Bool {
  claim result == @has(position)

  var faults: Row = [0; lane_count]
  for k in 0..lane_count {
    faults[k] = ((position.lanes[k] ^ @lanes[k]) & (position.lanes[k] | dancer_bits))
      | position.waits[k].saturating_sub(@patience[k])
  }

  is_zero(faults) and @shape == position.shape
}

pub Goal is Placed {
  fn lineup(self) -> Lineup { lineup_of(@lanes) }
}

pub Goal is Entry {
  Key = (Lineup, ShapeId)
  spec fn key(self) -> (Lineup, ShapeId) { (lineup_of(@lanes), @shape) }
  spec fn hash_of(key: (Lineup, ShapeId)) -> u64 { lineup_hash(key.0, key.1) }

  spec fn includes(self, other: Goal) -> Bool {
    every k in 0..lane_count {
      other.lanes[k] & ~@lanes[k] == 0 and other.patience[k] <= @patience[k]
    }
  }

  fn key_hash(self) -> u64 { lineup_hash(lineup_of(@lanes), @shape) }

  fn has_same_key(self, other: Goal) -> Bool {
    lineup_of(@lanes) == lineup_of(other.lanes) and @shape == other.shape
  }

  fn merge(edit self, other: Goal) {
    for k in 0..lane_count { @lanes[k] |= other.lanes[k] }
    for k in 0..lane_count { @patience[k] = max(@patience[k], other.patience[k]) }
  }
}

// Returns the smallest goal that has this position.
pub inline fn only(position: Position) -> Goal {
  claim result.has(position)

  Goal { lanes: position.lanes, patience: position.waits, shape: position.shape }
}
