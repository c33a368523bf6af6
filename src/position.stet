// The whole set in 16-byte vectors. The occupied spots are the set's shape, and lane k is the kth
// of them in reading order. A set of fewer than sixteen is padded with dancers who never do
// anything.
import ./floor { Facing, max_dancers }
import ./table { mix }

pub const lane_count = max_dancers

// A lane's low half is the dancer who stands there, and its high half has a bit for each facing.
pub const dancer_bits: u8 = 0x0f
pub const facing_bits: u8 = 0xf0

pub type Row = [u8; lane_count]

// Equal shapes have equal ids.
pub type ShapeId = u32

// How things stand between two figures. Each lane has exactly one facing.
pub data Position { lanes: Row, waits: Row, shape: ShapeId }

// Who stands in each lane, packed into one word: lanes 0 to 7 are the low halves of its bytes.
pub type Lineup = u64

// This is `dancer_bits` in eight lanes.
const eight_dancers: u64 = 0x0f0f_0f0f_0f0f_0f0f

pub inline fn lineup_of(lanes: Row) -> Lineup {
  (lanes.load_le64(0) & eight_dancers) | ((lanes.load_le64(8) & eight_dancers) << 4)
}

// This gives the same with no masks, for lanes that have just their dancers.
pub inline fn packed(dancers: Row) -> Lineup {
  dancers.load_le64(0) | dancers.load_le64(8).rotate_left(4)
}

// Returns lanes that have just their dancers.
pub inline fn unpacked(lineup: Lineup) -> Row {
  var lanes: Row = [0; lane_count]
  lanes.store_le64(0, lineup)
  lanes.store_le64(8, lineup >> 4)
  for k in 0..lane_count { lanes[k] &= dancer_bits }
  lanes
}

// These hashes choose the shard for a position or a goal, and so which cards a seed gives.
pub inline fn Position.hash(self) -> u64 {
  position_hash(row_hash(@lanes), @shape, row_hash(@waits))
}

pub inline fn position_hash(lanes_hash: u64, shape: ShapeId, waits_hash: u64) -> u64 {
  mix(lanes_hash ^ u64(shape), waits_hash)
}

pub inline fn row_hash(row: Row) -> u64 { mix(row.load_le64(0), row.load_le64(8)) }

pub inline fn lineup_hash(lineup: Lineup, shape: ShapeId) -> u64 { mix(lineup, u64(shape)) }

pub fn facing_bit(facing: Facing) -> u8 { u8(0x10) << Int(facing) }

// Lane k of the result is the lane of `row` that the low half of `control[k]` names. In a `simd fn`
// this is one byte shuffle: pshufb on x86-64.
pub inline fn shuffled(row: Row, control: Row) -> Row {
  var out: Row = [0; lane_count]
  for k in 0..lane_count { out[k] = row[Int(control[k] & 15)] }
  out
}

pub inline fn is_zero(row: Row) -> Bool { row.load_le64(0) | row.load_le64(8) == 0 }
