// Why going back through a shuffle loses no position.
part of shuffle

proof fn gate_keeps(own: Row, gate: Gate, dancers: Row, lanes: Row, allowed: Row) {
  require fits(own, gate, dancers, lanes)
  require every k in 0..lane_count { allowed[k] == lanes[k] & ~gate.facings[k] }
  claim keeps(allowed, own, lanes)
  claim every k in 0..lane_count {
    allowed[k] >= 0x10 and not gate.bans(k, dancers[k] & dancer_bits)
  }
}

proof fn can_end_in(made: Shuffle, from: Position, to: Position, goal: Goal) {
  require made.is_well_formed(), made.leads(from, to), goal.has(to)
  claim every k in 0..lane_count {
    made.turn[k] & ~goal.lanes[k] == 0 and made.added_wait[k] <= goal.patience[k]
  }
}

// The first goal is the second with the figure's turns and waits undone, in the same lanes.
spec fn is_opened(opened: Goal, made: Shuffle, goal: Goal) -> Bool {
  every k in 0..lane_count {
    opened.lanes[k] == goal.lanes[k] | ~made.kept[k]
      and opened.patience[k]
        == min(made.patience[k], (goal.patience[k] -% made.added_wait[k]) | ~made.idle[k])
  }
}

proof fn goes_back(
  made: Shuffle,
  from: Position,
  to: Position,
  goal: Goal,
  opened: Goal,
  lanes: Row,
  patience: Row,
) {
  require made.is_well_formed(), made.leads(from, to), goal.has(to), is_opened(opened, made, goal)
  require every k in 0..lane_count { lanes[k] == opened.lanes[made.target[k] & 15] }
  require every k in 0..lane_count { patience[k] == opened.patience[made.target[k] & 15] }
  claim Goal { lanes, patience, shape: made.from_shape }.has(from)

  prove every k in 0..lane_count {
    from.lanes[made.source[k]] & ~opened.lanes[k] == 0
      and from.lanes[made.source[k]] & dancer_bits == opened.lanes[k] & dancer_bits
  } by {
    lane_goes_back(from.lanes[made.source[k]], made.kept[k], made.turn[k], goal.lanes[k])
  }

  prove every k in 0..lane_count { from.waits[made.source[k]] <= opened.patience[k] }
}

proof fn narrowing_keeps(made: Shuffle, from: Position, goal: Goal, merged: Row) {
  require made.is_well_formed(), from.has_facings(), goal.has(from)
  require any gate in made.gates {
    gate.takes_facings(from.lanes) and gate.takes_dancers(from.lanes)
  }

  require every gate in made.gates {
    if fits(from.lanes, gate, goal.lanes, goal.lanes) { keeps(merged, from.lanes, goal.lanes) }
  }

  require every k in 0..lane_count { merged[k] & ~goal.lanes[k] == 0 }
  claim merged[0] != 0 and Goal { ..goal, lanes: merged }.has(from)

  prove keeps(merged, from.lanes, goal.lanes)
}

proof fn lane_goes_back(lane: u8, kept: u8, turn: u8, wanted: u8) {
  require if turn == 0 { kept == 0xff } else { kept == dancer_bits and turn & dancer_bits == 0 }
  require ((lane & kept) | turn) & ~wanted == 0
  require ((lane & kept) | turn) & dancer_bits == wanted & dancer_bits
  claim lane & ~(wanted | ~kept) == 0 and lane & dancer_bits == (wanted | ~kept) & dancer_bits
}

proof fn has_no_faults(made: Shuffle, goal: Goal, faults: Row) {
  require every k in 0..lane_count {
    faults[k]
      == (made.turn[k] & ~goal.lanes[k]) | made.added_wait[k].saturating_sub(goal.patience[k])
  }

  claim every from: Position {
    if made.leads_into(from, goal) {
      every k in 0..lane_count { faults[k] == 0 }
    }
  }

  prove every from: Position {
    every to: Position {
      if made.is_well_formed() and made.leads(from, to) and goal.has(to) {
        every k in 0..lane_count { faults[k] == 0 }
      }
    }
  } by {
    can_end_in(made, from, to, goal)
  }
}

proof fn loses_nothing(
  made: Shuffle,
  goal: Goal,
  opened: Goal,
  lanes: Row,
  patience: Row,
  merged: Row,
) {
  spec earlier = Goal { lanes: merged, patience, shape: made.from_shape }

  require is_opened(opened, made, goal)
  require every k in 0..lane_count { lanes[k] == opened.lanes[made.target[k] & 15] }
  require every k in 0..lane_count { patience[k] == opened.patience[made.target[k] & 15] }
  require is_merge_of(merged, made.gates, lanes, lanes)

  claim every from: Position {
    if made.leads_into(from, goal) { merged[0] != 0 and earlier.has(from) }
  }

  prove every from: Position {
    every to: Position {
      if made.is_well_formed() and made.leads(from, to) and goal.has(to) {
        merged[0] != 0 and earlier.has(from)
      }
    }
  } by {
    goes_back(made, from, to, goal, opened, lanes, patience)
    narrowing_keeps(made, from, Goal { ..earlier, lanes }, merged)
  }
}

proof fn one_more_gate(
  gates: [Gate],
  done: Size,
  dancers: Row,
  lanes: Row,
  allowed: Row,
  earlier: Row,
  merged: Row,
) {
  require done < gates.size, is_merge_of(earlier, gates[..done], dancers, lanes)
  require every k in 0..lane_count { allowed[k] == lanes[k] & ~gates[done].facings[k] }
  require (every k in 0..lane_count { merged[k] == earlier[k] | allowed[k] })
    or (merged == earlier and any k in 0..lane_count {
      allowed[k] < 0x10 or gates[done].bans(k, dancers[k] & dancer_bits)
    })

  claim is_merge_of(merged, gates[..done + 1], dancers, lanes)

  prove every own: Row {
    if fits(own, gates[done], dancers, lanes) { keeps(merged, own, lanes) }
  } by {
    gate_keeps(own, gates[done], dancers, lanes, allowed)
  }
}
