// Finds which moves can be danced from which of a block's nodes, or into its goals. It works out a
// set of moves for each node, and then turns those into a list of nodes for each move. So the loops
// that apply the shuffles only see those that are allowed, and have no branch to mispredict.
import ./coding { Coding, Placed }
import ./moves { Group, Move, MoveSet, group_size }
import ./position { Row, is_zero, unpacked }
import ./sieve { Sieve }

// Nodes are tested this many at a time.
const stride = 8

const single_moves: List<MoveSet> = List.filled_by(group_size, bit => MoveSet(1) << bit)

// Item n has the positions of n's set bits.
const set_bits: List<[u16; stride]> = List.filled_by(1 << stride, n => {
  var positions = [u16(0); stride], count = 0
  for k in 0..stride {
    if (n >> k) & 1 == 1 {
      positions[count] = u16(k)
      count += 1
    }
  }

  positions
})

// A node, with its dancers unpacked so that they can be shuffled, and its index in the block.
pub data Start<N> { dancers: Row, node: N, index: u16 }

// Some of a block's nodes, in order, and which of one group's moves to dance from each. It can be
// used for one block after another.
pub type Selection<C: Coding> {
  pub readonly starts: List<Start<C.Node>>,
  pub moves: List<MoveSet>,
  chosen: List<u16>,
}

pub fn Selection.new<C: Coding>() -> Selection<C> {
  Selection { starts: [], moves: [], chosen: [] }
}

pub inline fn Selection.clear(edit self) {
  @starts.clear()
  @moves.clear()
}

// Adds a node, with the offered moves that suit it. After the last node, call `apply_gates`.
pub inline fn Selection.add(
  edit self,
  coding: C,
  nodes: [C.Node],
  index: Size,
  group: Group,
  offered: MoveSet,
) {
  node = nodes[index]
  @starts.push(Start { dancers: unpacked(node.lineup()), node, index: u16(index) })
  @moves.push(coding.suited(node, group) & offered)
}

// Leaves out the moves that don't allow a node's dancers where they stand.
pub simd fn Selection.apply_gates(edit self, coding: C, group: Group) {
  starts = @starts
  edit moves = @moves[..starts.size]
  for choosy in group.choosy {
    // A move that suits a node already has the facings for its only gate.
    if choosy.gates is [gate] {
      for i, start in starts {
        moves[i] &= if is_zero(gate.misplaced(start.dancers)) {
          MoveSet.max_value()
        } else {
          ~choosy.moves
        }
      }
    } else {
      for i, start in starts {
        lanes = coding.position(start.node).lanes
        var is_admitted = false
        for gate in choosy.gates { is_admitted |= gate.admits(lanes) }
        moves[i] &= if is_admitted { MoveSet.max_value() } else { ~choosy.moves }
      }
    }
  }
}

pub simd fn Selection.select_all(edit self, coding: C, nodes: [C.Node], group: Group) {
  @clear()
  for i in 0..nodes.size { @add(coding, nodes, i, group, MoveSet.max_value()) }
  @apply_gates(coding, group)
}

// Selects only the steps that the sieve offers.
pub simd fn Selection.sift(edit self, coding: C, nodes: [C.Node], group: Group, sieve: Sieve) {
  @clear()
  each_where(
    nodes.size,
    i => sieve.may_have(nodes[i].lineup()),
    i => @add(coding, nodes, i, group, sieve.moves_from(nodes[i].lineup())),
  )

  @apply_gates(coding, group)
}

// Calls `visit` for each of the group's moves in order, with the indexes of its starts.
pub inline fn Selection.each_move(
  edit self,
  group: Group,
  visit: fn(Move, [Start<C.Node>], [u16]),
) {
  each_choice(
    single_moves[..group.moves.size],
    edit @moves,
    edit @chosen,
    (bit, chosen) => visit(group.moves[bit], @starts, chosen),
  )
}

// Calls `visit` in order with each of these goals that the move leads into, and the goal before it.
pub inline fn each_predecessor<C: Coding>(
  coding: C,
  goals: [C.Goal],
  move: Move,
  visit: fn(C.Goal, C.Goal),
) {
  each_where(
    goals.size,
    i => coding.may_follow(goals[i], move),
    i => {
      if coding.before(goals[i], move) is some(earlier) { visit(goals[i], earlier) }
    },
  )
}

// Calls `visit` in order for each index that passes the test. It makes 64 tests before it acts on
// any, so a test's answer needn't be predicted.
inline fn each_where(count: Size, test: fn(Int) -> Bool, visit: fn(Int)) {
  for start in 0..count by 64 {
    var passed: u64 = 0
    for i in start..min(start + 64, count) { passed |= u64(Int(test(i))) << (i - start) }
    while passed != 0 {
      visit(start + passed.trailing_zeros())
      passed &= passed - 1
    }
  }
}

// Calls `visit` for each of the choices that any set has a move of. It passes the choice's index,
// and the indexes of those sets.
pub inline fn each_choice(
  choices: [MoveSet],
  edit sets: List<MoveSet>,
  edit scratch: List<u16>,
  visit: fn(Int, [u16]),
) {
  require sets.size <= u16.max_value()

  size = sets.size
  sets.grow_to(size.round_up(stride), 0)
  scratch.grow_to(sets.size, 0)
  var wanted: MoveSet = 0
  for set in sets { wanted |= set }
  for n, moves in choices {
    if wanted & moves == 0 { continue }
    count = choose(sets, moves, edit scratch)
    visit(n, scratch[..count])
  }

  sets.truncate(size)
}

// Lists the indexes of the sets that have any of these moves, and returns how many there are.
simd fn choose(sets: [MoveSet], moves: MoveSet, edit chosen: [u16]) -> Size {
  require sets.size <= 1 << 16

  var count: Size = 0
  for at in 0..sets.size by stride {
    some_sets = sets[at..at + stride]
    var found: u32 = 0
    for k in 0..stride {
      found |= if some_sets[k] & moves != 0 { u32(1) << k } else { 0 }
    }

    var indexes = copy set_bits[found]
    for k in 0..stride { indexes[k] |= u16(at) }
    chosen[count..count + stride].copy_from(indexes)
    count += found.count_ones()
  }

  count
}
