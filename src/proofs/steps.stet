// Why no step is left out of a selection, or out of the lists that are made from one.
part of steps

proof fn gates_keep_steps<C: Coding>(
  coding: C,
  start: Start<C.Node>,
  group: Group,
  choosy: moves.Choosy,
  is_admitted: Bool,
  set: MoveSet,
) {
  require group.choosy.has(choosy)
  require every own: Position {
    every gate in choosy.gates {
      if starts_at(coding, start, own)
          and gate.takes_dancers(own.lanes)
          and gate.takes_facings(own.lanes) {
        is_admitted
      }
    }
  }

  claim keeps_steps(
    coding,
    start,
    group,
    set,
    set & if is_admitted { MoveSet.max_value() } else { ~choosy.moves },
  )
}

spec fn have_sent<C: Coding>(
  coding: C,
  outbox: Outbox<C.Node>,
  starts: [Start<C.Node>],
  chosen: [u16],
  move: Move,
) -> Bool {
  every step: Step {
    every i in chosen {
      if coding.knows_move(move)
          and starts.get(i) is some(start)
          and starts_at(coding, start, step.before)
          and step.is_by(move) {
        has_sent(coding, outbox, step.after)
      }
    }
  }
}

// The list has the index of each set that has any of these moves.
pub spec fn lists_each(chosen: [u16], sets: [MoveSet], moves: MoveSet) -> Bool {
  every i, set in sets {
    set & moves == 0 or any own in chosen { own == i }
  }
}

proof fn one_more_stride(
  earlier: [u16],
  chosen: [u16],
  sets: [MoveSet],
  moves: MoveSet,
  at: Int,
  found: u32,
) {
  require 0 <= at,
    at + stride <= sets.size,
    sets.size <= 1 << 16,
    at % stride == 0,
    found < 1 << stride
  require lists_each(earlier, sets[..at], moves),
    earlier.is_prefix_of(chosen),
    chosen.size == earlier.size + found.count_ones()
  require every k in 0..stride { has_bit32(found, k) == (sets[at + k] & moves != 0) }
  require every k in 0..found.count_ones() {
    chosen[earlier.size + k] == set_bits[found][k] | u16(at)
  }

  claim lists_each(chosen, sets[..at + stride], moves)

  prove every i in at..at + stride {
    if sets[i] & moves != 0 {
      any own in chosen { own == i }
    }
  } by {
    has_rank(found, i - at)
    prove u16(i - at) | u16(at) == i
  }
}

proof fn has_rank(found: u32, k: Int) {
  require found < 1 << stride, 0 <= k < stride, has_bit32(found, k)
  claim any rank in 0..stride { rank < found.count_ones() and set_bits[found][rank] == k }
}
