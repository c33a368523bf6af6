// Works out where each dancer may stand for a figure, for a forecast that can't follow them all at
// once. It may let someone stand where they can't, which only makes a guess worse.
import ./position { lane_count }
import ./shuffle { Gate, Shuffle }

// For each lane, it has a bit for each dancer who may stand there.
pub type Welcome = [u16; lane_count]

pub const anyone: Welcome = [0xffff; lane_count]

// Returns who may begin the figure in each lane.
pub fn before(made: Shuffle, dancer_count: Size) -> Welcome {
  var all: Welcome = [0; lane_count]
  for gate in made.gates {
    own = through(gate, dancer_count)
    for k in 0..lane_count { all[k] |= own[k] }
  }

  all
}

// Returns who may end it in each lane.
pub fn after(made: Shuffle, dancer_count: Size) -> Welcome {
  var moved = anyone
  for k, dancers in before(made, dancer_count) { moved[made.target[k]] = dancers }
  moved
}

fn through(gate: Gate, dancer_count: Size) -> Welcome {
  // A gate doesn't ban the padding, though that never leaves its lanes.
  var lanes = anyone
  for k in 0..dancer_count {
    banned = u16(gate.low_dancers[k]) | (u16(gate.high_dancers[k]) << 8)
    lanes[k] = u16((1 << dancer_count) - 1) & ~banned
  }

  // If two lanes take only the fives, then the fives can't stand in one that takes anyone.
  for k in 0..lane_count {
    needed = lanes[k]
    if lanes.count(own => own & ~needed == 0) != needed.count_ones() { continue }
    for edit own in lanes {
      if own & ~needed != 0 { own &= ~needed }
    }
  }

  lanes
}
