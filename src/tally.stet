// What's known of the ways on from a prospect to the finish. It only gives the prospect its merit.
import ./agenda { Call }
import ./key_figures { KeySet, Keys }

// A way is fresh unless it's known to repeat a key figure when it may not. `danced` has the key
// figures that all the ways dance.
pub type Tally { pub readonly fresh_ways: u64, pub readonly danced: KeySet }

pub fn Tally.at_finish() -> Tally { Tally { fresh_ways: 1, danced: 0 } }

// Returns the tally of the ways that begin with this call, and go on as one of these.
pub inline fn Tally.before(self, call: Call, keys: Keys) -> Tally {
  danced = keys.after(@danced, call) else return @all_repeating()
  Tally { ..self, danced }
}

// The prospect is still kept if there's room, since only the forward half rules out repeats.
inline fn Tally.all_repeating(self) -> Tally { Tally { ..self, fresh_ways: 0 } }

pub inline fn Tally.merge(edit self, other: Tally) {
  @fresh_ways = @fresh_ways.saturating_add(other.fresh_ways)
  @danced &= other.danced
}
