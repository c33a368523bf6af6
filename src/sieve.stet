// Says which moves might lead from a lineup to one of a few wanted positions. When few are wanted,
// it's far less work to go back from those once than to try every move from every node.
//
// It keeps no keys, and the moves of all groups share their bits. So it may offer a move that leads
// nowhere, but it never leaves out one that was added.
import ./moves { MoveSet }
import ./position { Lineup }

// Past this, a larger sieve would cost more in cache misses than it saved.
const max_bits = 20

// The number of sets is a power of two, and a lineup's hash is shifted down to choose one.
pub type Sieve { sets: List<MoveSet>, shift: Shift }
type Shift = Int where 0 <= it < 64

pub fn Sieve.new(lineups: Size) -> Sieve {
  bits = lineups.bit_width().clamp(1, max_bits)
  Sieve { sets: List.filled(1 << bits, MoveSet(0)), shift: 64 - bits }
}

pub inline fn Sieve.add(edit self, lineup: Lineup, moves: MoveSet) {
  @sets[@index_of(lineup)] |= moves
}

pub inline fn Sieve.moves_from(self, lineup: Lineup) -> MoveSet { @sets[@index_of(lineup)] }

inline fn Sieve.index_of(self, lineup: Lineup) -> Int {
  Int((lineup *% 0x9e37_79b9_7f4a_7c15) >> @shift)
}
