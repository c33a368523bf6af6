// Sorts a book's figures by their length. Many figures leave everyone just where another would, as
// half a star and half a circle do, so the search tries those once and counts them several times.
import ./book { Beats }
import ./position { Position, Row, ShapeId }
import ./shuffle { Gate, Shuffle }

// A set of one group's moves, with a bit for each.
pub type MoveSet = u32
pub const group_size = 32

// Figures that are the same to the search, by their positions in the book.
pub data Move { id: u32, shuffle: Shuffle, figures: List<Size> }

// Some moves that have the same gates, which care who stands where.
pub data Choosy { gates: List<Gate>, moves: MoveSet }

pub data Group {
  id: u32,
  moves: List<Move>,
  choosy: List<Choosy>,
  twins: List<MoveSet>,  // Each has the moves that take a lineup to the same lineup and shape.
}

// The moves of one length, in the order of their first figures.
pub data Family { figure_count: Size, groups: List<Group> }

// Moves and groups are each numbered from 0, through one family after another.
pub fn families(shuffles: [Shuffle]) -> Map<Beats, Family> {
  var found = Map<Beats, Family>(), move_count = 0, group_count = 0
  for beats, own in shuffles.group_by(made => made.beats) {
    var moves = List<Move>(), groups = List<Group>()
    for _, same in own.group_by(made => Shuffle { ..made, figure: 0 }) {
      moves.push(Move {
        id: u32(move_count),
        shuffle: same[0],
        figures: same.map(made => made.figure),
      })

      move_count += 1
    }

    for part in moves.chunks(group_size) {
      groups.push(Group.of(u32(group_count), part))
      group_count += 1
    }

    found[beats] = Family { figure_count: own.size, groups }
  }

  found
}

fn Group.of(id: u32, moves: [Move]) -> Group {
  var choosy = Map<List<Gate>, MoveSet>(), twins = Map<(Row, ShapeId), MoveSet>()
  for bit, move in moves {
    twins.get_or_insert((move.shuffle.source, move.shuffle.to_shape), 0) |= MoveSet(1) << bit
    gates = move.shuffle.gates
    if gates.any(gate => gate.is_choosy()) { choosy.get_or_insert(gates, 0) |= MoveSet(1) << bit }
  }

  Group {
    id,
    moves,
    choosy: choosy.map((gates, own) => Choosy { gates, moves: own }),
    twins: twins.values(),
  }
}

// Takes the ways to reach where it starts.
pub inline fn Move.ways_after(self, ways: u64) -> u64 { ways.saturating_mul(u64(@figures.size)) }

// Returns the moves that suit this position's shape, facings and waits.
pub inline fn Group.suited(self, position: Position) -> MoveSet {
  var suited: MoveSet = 0
  for bit, move in @moves { suited |= MoveSet(Int(move.shuffle.suits(position))) << bit }
  suited
}
