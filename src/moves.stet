// Sorts a book's figures by their length. Many figures leave everyone just where another would, as
// half a star and half a circle do, so the search tries those once and counts them several times.
part proofs/moves

import ./book { Beats }
import ./position { Position, Row, ShapeId }
import ./shuffle { Gate, Shuffle }

// A set of one group's moves, with a bit for each.
pub type MoveSet = u32
pub const group_size = 32

// Figures that are the same to the search, by their positions in the book.
pub data Move { id: u32, shuffle: Shuffle, figures: List<Size> }

// Some moves that have the same gates, which care who stands where.
pub data Choosy { gates: List<Gate>, moves: MoveSet }

pub data Group {
  id: u32,
  moves: List<Move>,
  choosy: List<Choosy>,
  twins: List<MoveSet>,  // Each has the moves that take a lineup to the same lineup and shape.
}

// The moves of one length, in the order of their first figures.
pub data Family { figure_count: Size, groups: List<Group> }

pub spec fn Family.leads(self, before: Position, after: Position) -> Bool {
  any group in @groups {
    any move in group.moves { move.shuffle.leads(before, after) }
  }
}

pub spec fn groups_in(families: Map<Beats, Family>) -> [Group] {
  families.values().flat_map(family => family.groups)
}

pub spec fn moves_in(groups: [Group]) -> Int { groups.sum(group => group.moves.size) }

// Groups and their moves are each numbered from 0.
pub spec fn are_numbered(groups: [Group]) -> Bool {
  every i, group in groups {
    group.id == i and every bit, move in group.moves { move.id == moves_in(groups[..i]) + bit }
  }
}

pub spec fn Move.is_from(self, shuffles: [Shuffle]) -> Bool {
  @figures.size > 0 and shuffles.has(@shuffle)
}

// Its choosy sets and its twins are what they say, and each move has a set of twins.
pub spec fn Group.is_well_formed(self) -> Bool {
  @moves.size <= group_size
    and (every own in @choosy { have_gates(@moves, own.moves, own.gates) })
    and (every own in @twins { are_twins(@moves, own) })
    and every bit in 0..@moves.size {
      any own in @twins { has_bit32(own, bit) }
    }
}

pub spec fn have_gates(moves: [Move], set: MoveSet, gates: [Gate]) -> Bool {
  every bit, move in moves {
    if has_bit32(set, bit) { move.shuffle.gates == gates }
  }
}

pub spec fn are_twins(moves: [Move], set: MoveSet) -> Bool {
  any source: Row {
    any shape: ShapeId { all_go_to(moves, set, source, shape) }
  }
}

pub spec fn all_go_to(moves: [Move], set: MoveSet, source: Row, shape: ShapeId) -> Bool {
  every bit in 0..group_size {
    if has_bit32(set, bit) {
      bit < moves.size
        and moves[bit].shuffle.source == source
        and moves[bit].shuffle.to_shape == shape
    }
  }
}

// Moves and groups are each numbered from 0, through one family after another.
pub fn families(shuffles: [Shuffle]) -> Map<Beats, Family> {
  claim are_numbered(groups_in(result))
  claim every group in groups_in(result) {
    group.is_well_formed() and every move in group.moves { move.is_from(shuffles) }
  }

  // No shuffle is left out.
  claim every made in shuffles {
    result.get(made.beats) is some(family)
      and any group in family.groups { has_move_for(group.moves, made) }
  }

  var found = Map<Beats, Family>(), move_count = 0, group_count = 0
  by_length = shuffles.group_by(made => made.beats)
  for beats, own in by_length {
    invariant are_numbered(groups_in(found))
      and group_count == groups_in(found).size
      and move_count == moves_in(groups_in(found))
    invariant every group in groups_in(found) {
      group.is_well_formed() and every move in group.moves { move.is_from(shuffles) }
    }

    invariant every done, _ in found { not _rest.has(done) }
    invariant every made in shuffles {
      _rest.has(made.beats)
        or (found.get(made.beats) is some(family)
          and any group in family.groups { has_move_for(group.moves, made) })
    }

    moves = distinct_moves(own, move_count)
    groups = in_groups(moves, group_count)
    move_count += moves.size
    group_count += groups.size
    spec (earlier, family) = (found, Family { figure_count: own.size, groups })
    proof numbers_go_on(groups_in(found), groups, moves)
    found[beats] = Family { figure_count: own.size, groups }
    proof one_more_family(earlier, found, beats, family)
  }

  found
}

pub spec fn has_move_for(moves: [Move], made: Shuffle) -> Bool {
  any move in moves {
    Shuffle { ..move.shuffle, figure: 0 } == Shuffle { ..made, figure: 0 }
  }
}

fn distinct_moves(shuffles: [Shuffle], first_id: Int) -> List<Move> {
  claim every i, move in result { move.id == first_id + i and move.is_from(shuffles) }
  claim every made in shuffles { has_move_for(result, made) }

  sets = shuffles.group_by(made => Shuffle { ..made, figure: 0 }).values()

  List.filled_by(sets.size, i => Move {
    id: u32(first_id + i),
    shuffle: sets[i][0],
    figures: sets[i].map(made => made.figure),
  })
}

fn in_groups(moves: [Move], first_id: Int) -> List<Group> {
  claim are_cut_from(result, moves) and moves_in(result) == moves.size
  claim every i, group in result { group.id == first_id + i and group.is_well_formed() }
  claim every move in moves {
    any group in result { group.moves.has(move) }
  }

  var groups = List<Group>(), done: Size = 0
  while done < moves.size {
    invariant done <= moves.size and done == moves_in(groups) and are_cut_from(groups, moves)

    part = moves[done..].first_items(group_size)
    groups.push(Group.of(u32(first_id + groups.size), part))
    done += part.size
  }

  groups
}

fn Group.of(id: u32, moves: [Move]) -> Group {
  proved require moves.size <= group_size
  claim result.id == id and result.moves == moves and result.is_well_formed()

  var choosy = Map<List<Gate>, MoveSet>(), twins = Map<(Row, ShapeId), MoveSet>()
  for bit, move in moves {
    invariant every key, set in choosy { have_gates(moves, set, key) }
    invariant every key, set in twins { all_go_to(moves, set, key.0, key.1) }
    invariant every i in 0..bit {
      has_bit32(twins.get((moves[i].shuffle.source, moves[i].shuffle.to_shape)) else 0, i)
    }

    twins.get_or_insert((move.shuffle.source, move.shuffle.to_shape), 0) |= MoveSet(1) << bit
    gates = move.shuffle.gates
    if gates.any(gate => gate.is_choosy()) { choosy.get_or_insert(gates, 0) |= MoveSet(1) << bit }
  }

  Group {
    id,
    moves,
    choosy: choosy.map((gates, own) => Choosy { gates, moves: own }),
    twins: twins.values(),
  }
}

// Takes the ways to reach where it starts.
pub inline fn Move.ways_after(self, ways: u64) -> u64 { ways.saturating_mul(u64(@figures.size)) }

// Returns the moves that suit this position's shape, facings and waits.
pub inline fn Group.suited(self, position: Position) -> MoveSet {
  claim every bit, move in @moves { has_bit32(result, bit) == move.shuffle.takes_pose(position) }

  var suited: MoveSet = 0
  for bit, move in @moves { suited |= MoveSet(Int(move.shuffle.suits(position))) << bit }
  suited
}
