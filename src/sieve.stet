// Says which moves might lead from a lineup to one of a few wanted positions. When few are wanted,
// it's far less work to go back from those once than to try every move from every node.
//
// It keeps no keys, and the moves of all groups share their bits. So it may offer a move that leads
// nowhere, but it never leaves out one that was added.
import ./moves { MoveSet }
import ./position { Lineup }
import ./table { mix }

// Most lineups have no moves, and are turned away by a table of marks that fits the nearest cache.
const mark_bits = 18
const mark_words = (1 << mark_bits) / 64

pub type Sieve { marks: Box<[u64; mark_words]>, sets: List<MoveSet> }

pub fn Sieve.of(routes: [(Lineup, MoveSet)]) -> Sieve {
  claim every (lineup, moves) in routes {
    result.may_have(lineup) and result.moves_from(lineup) & moves == moves
  }

  var marks = Box.of([u64(0); mark_words]), sets = List.filled(2 * routes.size + 1, MoveSet(0))
  for (lineup, moves) in routes {
    mark = mark_of(lineup)
    marks.value[mark / 64] |= u64(1) << (mark % 64)
    sets[index_of(lineup, sets.size)] |= moves
  }

  Sieve { marks, sets }
}

// Returns a sieve that turns nothing away, for when too many positions are wanted.
pub fn Sieve.open() -> Sieve {
  claim every lineup: Lineup {
    result.may_have(lineup) and result.moves_from(lineup) == MoveSet.max_value()
  }

  Sieve { marks: Box.of([u64.max_value(); mark_words]), sets: [MoveSet.max_value()] }
}

pub inline fn Sieve.may_have(self, lineup: Lineup) -> Bool {
  mark = mark_of(lineup)
  (@marks.value[mark / 64] >> (mark % 64)) & 1 == 1
}

pub inline fn Sieve.moves_from(self, lineup: Lineup) -> MoveSet {
  @sets[index_of(lineup, @sets.size)]
}

inline fn mark_of(lineup: Lineup) -> Size {
  Size((lineup *% 0x9e37_79b9_7f4a_7c15) >> (64 - mark_bits))
}

inline fn index_of(lineup: Lineup, size: Size) -> Int { Int(mix(lineup, 0).mul_high(u64(size))) }
