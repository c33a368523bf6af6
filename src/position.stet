// The whole set in 16-byte vectors. The occupied spots are the set's shape, and lane k is the kth
// of them in reading order. A set of fewer than sixteen is padded with dancers who never do
// anything.
import ./floor { Facing, max_dancers }
import ./table { mix }

pub const lane_count = max_dancers

// A lane's low half is the dancer who stands there, and its high half has a bit for each facing.
pub const dancer_bits: u8 = 0x0f
pub const facing_bits: u8 = 0xf0

pub type Row = [u8; lane_count]

// Equal shapes have equal ids.
pub type ShapeId = u32

// How things stand between two figures. Each lane has exactly one facing.
pub data Position { lanes: Row, waits: Row, shape: ShapeId }

pub spec fn Position.has_facings(self) -> Bool {
  every k in 0..lane_count { @lanes[k] & facing_bits != 0 }
}

pub spec fn have_same_dancers(a: Row, b: Row) -> Bool {
  every k in 0..lane_count { a[k] & dancer_bits == b[k] & dancer_bits }
}

pub spec fn has_only_dancers(row: Row) -> Bool {
  every k in 0..lane_count { row[k] <= dancer_bits }
}

// Who stands in each lane, packed into one word: lanes 0 to 7 are the low halves of its bytes.
pub type Lineup = u64

// This is `dancer_bits` in eight lanes.
const eight_dancers: u64 = 0x0f0f_0f0f_0f0f_0f0f

pub inline fn lineup_of(lanes: Row) -> Lineup {
  (lanes.load_le64(0) & eight_dancers) | ((lanes.load_le64(8) & eight_dancers) << 4)
}

// Packing loses no dancer, and keeps nothing else.
pub proof fn lineups_match(a: Row, b: Row) {
  about have_same_dancers(a, b)
  claim (lineup_of(a) == lineup_of(b)) == have_same_dancers(a, b)
}

// This gives the same with no masks, for lanes that have just their dancers.
pub inline fn packed(dancers: Row) -> Lineup {
  claim if has_only_dancers(dancers) { result == lineup_of(dancers) }

  dancers.load_le64(0) | dancers.load_le64(8).rotate_left(4)
}

// Returns lanes that have just their dancers.
pub inline fn unpacked(lineup: Lineup) -> Row {
  claim has_only_dancers(result) and lineup_of(result) == lineup

  var lanes: Row = [0; lane_count]
  lanes.store_le64(0, lineup)
  lanes.store_le64(8, lineup >> 4)
  for k in 0..lane_count { lanes[k] &= dancer_bits }
  lanes
}

// These hashes choose the shard for a position or a goal, and so which cards a seed gives.
pub inline fn Position.hash(self) -> u64 {
  position_hash(row_hash(@lanes), @shape, row_hash(@waits))
}

pub inline fn position_hash(lanes_hash: u64, shape: ShapeId, waits_hash: u64) -> u64 {
  mix(lanes_hash ^ u64(shape), waits_hash)
}

pub inline fn row_hash(row: Row) -> u64 { mix(row.load_le64(0), row.load_le64(8)) }

pub inline fn lineup_hash(lineup: Lineup, shape: ShapeId) -> u64 { mix(lineup, u64(shape)) }

pub fn facing_bit(facing: Facing) -> u8 { u8(0x10) << Int(facing) }

// Lane k of the result is the lane of `row` that the low half of `control[k]` names. In a `simd fn`
// this is one byte shuffle: pshufb on x86-64.
pub inline fn shuffled(row: Row, control: Row) -> Row {
  claim every k in 0..lane_count { result[k] == row[control[k] & 15] }

  var out: Row = [0; lane_count]
  for k in 0..lane_count { out[k] = row[Int(control[k] & 15)] }
  out
}

pub inline fn is_zero(row: Row) -> Bool {
  claim result == every k in 0..lane_count { row[k] == 0 }

  row.load_le64(0) | row.load_le64(8) == 0
}
