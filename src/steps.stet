// Finds which moves can be danced from which of a block's nodes, or into its goals. It works out a
// set of moves for each node, and then turns those into a list of nodes for each move. So the loops
// that apply the shuffles only see those that are allowed, and have no branch to mispredict.
part proofs/steps

import ./bit_sets { drops_lowest }
import ./coding { Coding, Placed, Step, are_dancers_of, is_lawful, knows }
import ./moves { Group, Move, MoveSet, group_size }
import ./position { Position, Row, is_zero, unpacked }
import ./shards { Outbox }
import ./sieve { Sieve }
import ./table { Entry }

// Nodes are tested this many at a time.
const stride = 8

const single_moves: List<MoveSet> = List.filled_by(group_size, bit => MoveSet(1) << bit)

// Item n has the positions of n's set bits.
type SetBits = List<[u16; stride]>
  where it.size == 1 << stride and every n, positions in it {
    every k in 0..stride {
      (n >> k) & 1 == 0
        or any rank in 0..stride { rank < u32(n).count_ones() and positions[rank] == k }
    }
  }

const set_bits: SetBits = List.filled_by(1 << stride, n => {
  var positions = [u16(0); stride], count = 0
  for k in 0..stride {
    if (n >> k) & 1 == 1 {
      positions[count] = u16(k)
      count += 1
    }
  }

  positions
})

// A node, with its dancers unpacked so that they can be shuffled, and its index in the block.
pub data Start<N> { dancers: Row, node: N, index: u16 }

// Some of a block's nodes, in order, and which of one group's moves to dance from each. It can be
// used for one block after another.
pub type Selection<C: Coding> {
  pub readonly starts: List<Start<C.Node>>,
  pub moves: List<MoveSet>,
  chosen: List<u16>,
}

pub spec fn starts_at<C: Coding>(coding: C, start: Start<C.Node>, position: Position) -> Bool {
  coding.is_at(start.node, position) and are_dancers_of(start.dancers, position)
}

// This move of the group is selected from this position.
pub spec fn Selection.has(self, coding: C, position: Position, bit: Int) -> Bool {
  any i, start in @starts {
    starts_at(coding, start, position) and has_bit32(@moves.get(i) else 0, bit)
  }
}

// The set has each offered move that suits the position, if the start stands for one.
pub spec fn has_suited<C: Coding>(
  coding: C,
  start: Start<C.Node>,
  group: Group,
  offered: MoveSet,
  set: MoveSet,
) -> Bool {
  every own: Position {
    if is_lawful(coding) and knows(coding, group) and coding.is_at(start.node, own) {
      starts_at(coding, start, own) and every bit, move in group.moves {
        if has_bit32(offered, bit) and move.shuffle.takes_pose(own) { has_bit32(set, bit) }
      }
    }
  }
}

// The second set has each move of the first that can be danced from this start.
pub spec fn keeps_steps<C: Coding>(
  coding: C,
  start: Start<C.Node>,
  group: Group,
  earlier: MoveSet,
  set: MoveSet,
) -> Bool {
  every step: Step {
    every bit, move in group.moves {
      if group.is_well_formed()
          and has_bit32(earlier, bit)
          and starts_at(coding, start, step.before)
          and step.is_by(move) {
        has_bit32(set, bit)
      }
    }
  }
}

pub spec fn has_node<C: Coding>(coding: C, nodes: [C.Node], position: Position) -> Bool {
  any node in nodes { coding.is_at(node, position) }
}

pub spec fn has_goal<C: Coding>(coding: C, goals: [C.Goal], position: Position) -> Bool {
  any goal in goals { coding.has(goal, position) }
}

pub spec fn has_sent<C: Coding>(coding: C, outbox: Outbox<C.Node>, position: Position) -> Bool {
  any node: C.Node {
    any hash: u64 { coding.is_at(node, position) and outbox.has(hash, node) }
  }
}

pub fn Selection.new<C: Coding>() -> Selection<C> {
  Selection { starts: [], moves: [], chosen: [] }
}

pub inline fn Selection.clear(edit self) {
  claim @starts.is_empty() and @moves.is_empty()

  @starts.clear()
  @moves.clear()
}

// Adds a node, with the offered moves that suit it. After the last node, call `apply_gates`.
pub inline fn Selection.add(
  edit self,
  coding: C,
  nodes: [C.Node],
  index: Size,
  group: Group,
  offered: MoveSet,
) {
  claim @starts.size == (old @starts).size + 1
    and identical(@starts[..@starts.size - 1], old @starts)
  claim @moves.size == (old @moves).size + 1 and @moves[..@moves.size - 1] == old @moves
  claim @starts.last() is some(start)
    and @moves.last() is some(set)
    and identical(start.node, nodes[index])
    and has_suited(coding, start, group, offered, set)

  node = nodes[index]
  @starts.push(Start { dancers: unpacked(node.lineup()), node, index: u16(index) })
  @moves.push(coding.suited(node, group) & offered)
}

// Leaves out the moves that don't allow a node's dancers where they stand.
pub simd fn Selection.apply_gates(edit self, coding: C, group: Group) {
  proved require @moves.size == @starts.size
  claim identical(@starts, old @starts)
    and all_keep_steps(coding, @starts, group, old @moves, @moves)

  starts = @starts
  edit moves = @moves[..starts.size]
  for choosy in group.choosy {
    // A move that suits a node already has the facings for its only gate.
    if choosy.gates is [gate] {
      for i, start in starts {
        is_admitted = is_zero(gate.misplaced(start.dancers))
        proof gates_keep_steps(coding, start, group, choosy, is_admitted, moves[i])
        moves[i] &= if is_admitted { MoveSet.max_value() } else { ~choosy.moves }
      }
    } else {
      for i, start in starts {
        invariant all_keep_steps(coding, starts, group, old @moves, moves)

        lanes = coding.position(start.node).lanes
        var is_admitted = false
        for gate in choosy.gates { is_admitted |= gate.admits(lanes) }
        proof gates_keep_steps(coding, start, group, choosy, is_admitted, moves[i])
        moves[i] &= if is_admitted { MoveSet.max_value() } else { ~choosy.moves }
      }
    }
  }
}

pub spec fn all_keep_steps<C: Coding>(
  coding: C,
  starts: [Start<C.Node>],
  group: Group,
  earlier: [MoveSet],
  sets: [MoveSet],
) -> Bool {
  earlier.size == starts.size
    and sets.size == starts.size
    and every i, start in starts { keeps_steps(coding, start, group, earlier[i], sets[i]) }
}

pub simd fn Selection.select_all(edit self, coding: C, nodes: [C.Node], group: Group) {
  claim @starts.size == nodes.size and @moves.size == nodes.size
  claim every step: Step {
    every bit, move in group.moves {
      if is_lawful(coding)
          and knows(coding, group)
          and has_node(coding, nodes, step.before)
          and step.is_by(move) {
        @has(coding, step.before, bit)
      }
    }
  }

  @clear()
  for i in 0..nodes.size {
    invariant @starts.size == i and @moves.size == i
    invariant every j, start in @starts {
      identical(start.node, nodes[j])
        and has_suited(coding, start, group, MoveSet.max_value(), @moves[j])
    }

    @add(coding, nodes, i, group, MoveSet.max_value())
  }

  @apply_gates(coding, group)
}

// Selects only the steps that the sieve offers.
pub simd fn Selection.sift(edit self, coding: C, nodes: [C.Node], group: Group, sieve: Sieve) {
  @clear()
  for start in 0..nodes.size by 64 {
    invariant @moves.size == @starts.size

    var passed = passing(nodes[start..].first_items(64), node => sieve.may_have(node.lineup()))
    while passed != 0 {
      i = start + passed.trailing_zeros()
      passed &= passed - 1
      @add(coding, nodes, i, group, sieve.moves_from(nodes[i].lineup()))
    }
  }

  @apply_gates(coding, group)
}

// Adds the node that each selected step leads to.
pub inline fn Selection.add_successors(
  edit self,
  coding: C,
  group: Group,
  edit outbox: Outbox<C.Node>,
) {
  claim outbox.extends(old outbox)
  claim every step: Step {
    every bit, move in group.moves {
      if knows(coding, group) and (old self).has(coding, step.before, bit) and step.is_by(move) {
        has_sent(coding, outbox, step.after)
      }
    }
  }

  each_choice(single_moves[..group.moves.size], edit @moves, edit @chosen, (bit, chosen) => {
    invariant outbox.extends(old outbox)
    invariant every step: Step {
      every earlier, move in group.moves {
        if earlier < bit
            and knows(coding, group)
            and (old self).has(coding, step.before, earlier)
            and step.is_by(move) {
          has_sent(coding, outbox, step.after)
        }
      }
    }

    add_steps(coding, @starts, chosen, group.moves[bit], edit outbox)
  })
}

simd fn add_steps<C: Coding>(
  coding: C,
  starts: [Start<C.Node>],
  chosen: [u16],
  move: Move,
  edit outbox: Outbox<C.Node>,
) {
  claim outbox.extends(old outbox) and have_sent(coding, outbox, starts, chosen, move)

  for done, i in chosen {
    invariant outbox.extends(old outbox) and have_sent(coding, outbox, starts, chosen[..done], move)

    (node, hash) = coding.after(starts[i].node, starts[i].dancers, move)
    outbox.add(hash, node)
  }
}

// Calls `visit` for each of the group's moves in order, with the indexes of its starts.
pub inline fn Selection.each_move(
  edit self,
  group: Group,
  visit: fn(Move, [Start<C.Node>], [u16]),
) {
  each_choice(
    single_moves[..group.moves.size],
    edit @moves,
    edit @chosen,
    (bit, chosen) => visit(group.moves[bit], @starts, chosen),
  )
}

// Goes back from each of these goals that the move leads into, in order. It adds the entry that's
// made from that goal and the one before it.
pub inline fn add_predecessors<C: Coding, T: Entry + Plain>(
  coding: C,
  goals: [C.Goal],
  move: Move,
  edit outbox: Outbox<T>,
  entry_for: fn(C.Goal, C.Goal) -> T,
) {
  claim outbox.extends(old outbox)
  claim every goal in goals { has_gone_back(coding, goal, move, outbox, entry_for) }

  for start in 0..goals.size by 64 {
    invariant outbox.extends(old outbox)
    invariant every i, goal in goals {
      i >= start or has_gone_back(coding, goal, move, outbox, entry_for)
    }

    var passed = passing(goals[start..].first_items(64), goal => coding.may_follow(goal, move))
    while passed != 0 {
      invariant outbox.extends(old outbox)
      invariant every i, goal in goals {
        i >= start + 64
          or has_bit(passed, i - start)
          or has_gone_back(coding, goal, move, outbox, entry_for)
      }

      goal = goals[start + passed.trailing_zeros()]
      proof drops_lowest(passed)
      passed &= passed - 1
      entry = entry_for(goal, coding.before(goal, move) else continue)
      outbox.add(entry.key_hash(), entry)
    }
  }
}

// The outbox has an entry for each position from which the move leads into the goal.
pub spec fn has_gone_back<C: Coding, T: Entry + Plain>(
  coding: C,
  goal: C.Goal,
  move: Move,
  outbox: Outbox<T>,
  entry_for: fn(C.Goal, C.Goal) -> T,
) -> Bool {
  every step: Step {
    if coding.knows_move(move) and step.is_by(move) and coding.has(goal, step.after) {
      any earlier: C.Goal {
        coding.has(earlier, step.before) and outbox.has_by_key(entry_for(goal, earlier))
      }
    }
  }
}

// Returns a bit for each item that passes the test. All the tests are made before the caller acts
// on any, so a test's answer needn't be predicted.
inline fn passing<T>(items: [T], test: fn(T) -> Bool) -> u64 {
  require items.size <= 64
  claim every i, item in items { has_bit(result, i) == test(item) }

  var passed: u64 = 0
  for i, item in items { passed |= u64(Int(test(item))) << i }
  passed
}

// Calls `visit` for each of the choices that any set has a move of. It passes the choice's index,
// and the indexes of those sets.
pub inline fn each_choice(
  choices: [MoveSet],
  edit sets: List<MoveSet>,
  edit scratch: List<u16>,
  visit: fn(Int, [u16]),
) {
  require sets.size <= u16.max_value()
  claim sets == old sets

  size = sets.size
  sets.grow_to(size.round_up(stride), 0)
  scratch.grow_to(sets.size, 0)
  wanted = union_of(sets)
  for n, moves in choices {
    prove if wanted & moves == 0 { lists_each([], old sets, moves) }
    if wanted & moves == 0 { continue }
    count = choose(sets, moves, edit scratch)
    prove lists_each(scratch[..count], old sets, moves)
    visit(n, scratch[..count])
  }

  sets.truncate(size)
}

inline fn union_of(sets: [MoveSet]) -> MoveSet {
  claim every set in sets {
    every moves: MoveSet {
      if result & moves == 0 { set & moves == 0 }
    }
  }

  var wanted: MoveSet = 0
  for set in sets { wanted |= set }
  wanted
}

// Lists the indexes of the sets that have any of these moves, and returns how many there are.
simd fn choose(sets: [MoveSet], moves: MoveSet, edit chosen: [u16]) -> Size {
  require sets.size <= 1 << 16
  claim chosen.size == (old chosen).size
    and result <= chosen.size
    and lists_each(chosen[..result], sets, moves)

  var count: Size = 0
  for at in 0..sets.size by stride {
    some_sets = sets[at..at + stride]
    var found: u32 = 0
    for k in 0..stride {
      found |= if some_sets[k] & moves != 0 { u32(1) << k } else { 0 }
    }

    var indexes = copy set_bits[found]
    for k in 0..stride { indexes[k] |= u16(at) }
    spec earlier = chosen
    chosen[count..count + stride].copy_from(indexes)
    proof one_more_stride(
      earlier[..count],
      chosen[..count + found.count_ones()],
      sets,
      moves,
      at,
      found,
    )
    count += found.count_ones()
  }

  count
}
