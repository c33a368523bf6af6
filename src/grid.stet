// A forecast follows two dancers at a time, so it keeps a number for each two lanes.
import ./position { lane_count }

// No chance is taken to be lower, so that what looks hopeless can still be ranked.
pub const least_chance = 1e-12

pub type Grid = [[F64; lane_count]; lane_count]

pub const zeros: Grid = [[0.0; lane_count]; lane_count]

pub fn chance_of(count: F64, total: F64) -> F64 {
  if count == 0.0 { least_chance } else { max(count / total, least_chance) }
}
