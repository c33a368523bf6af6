// Says which moves might lead from a lineup to one of a few wanted positions. When few are wanted,
// it's far less work to go back from those once than to try every move from every node.
//
// It keeps no keys, and the moves of all groups share their bits. So it may offer a move that leads
// nowhere, but it never leaves out one that was added.
import ./moves { MoveSet }
import ./position { Lineup }
import ./table { mix }

// Most lineups have no moves, and are turned away by a mark, of which there are this many for each
// set. The marks are small enough to stay in the nearest cache.
const marks_per_set = 16

// A lineup's hash chooses a mark, and the set that the mark belongs to.
pub type Sieve { marks: List<u16>, sets: List<MoveSet> }

pub fn Sieve.of(routes: [(Lineup, MoveSet)]) -> Sieve {
  size = 2 * routes.size + 1
  var sieve = Sieve { marks: List.filled(size, u16(0)), sets: List.filled(size, MoveSet(0)) }
  for (lineup, moves) in routes {
    (index, mark) = sieve.place_of(lineup)
    sieve.marks[index] |= u16(1) << mark
    sieve.sets[index] |= moves
  }

  sieve
}

pub inline fn Sieve.may_have(self, lineup: Lineup) -> Bool {
  (index, mark) = @place_of(lineup)
  (@marks[index] >> mark) & 1 == 1
}

pub inline fn Sieve.moves_from(self, lineup: Lineup) -> MoveSet { @sets[@place_of(lineup).0] }

inline fn Sieve.place_of(self, lineup: Lineup) -> (Int, Int) {
  hash = mix(lineup, 0)
  (Int(hash.mul_high(u64(@marks.size))), Int(hash % marks_per_set))
}
