// Why a search that isn't cut short keeps every position that a dance goes through.
part of search

// It has the same plan and coding, and hasn't forgotten being cut short.
spec fn Search.has_same_plan(self, earlier: Search<C>) -> Bool {
  identical(@plan, earlier.plan)
    and identical(@coding, earlier.coding)
    and (@is_cut_short or not earlier.is_cut_short)
}

spec fn Search.has_position(self, stop: Int, position: Position) -> Bool {
  @layers.get(stop) is some(layer) and any nodes in layer { has_node(@coding, nodes, position) }
}

spec fn run_of<T: Exact>(items: [T], block: Block) -> [T] {
  if block.start <= block.end <= items.size { items[block.start..block.end] } else { [] }
}

// Going forward

spec fn Search.nodes_of(self, block: Block) -> [C.Node] {
  layer = @layers.get(block.link.stop) else return []
  nodes = layer.get(block.shard) else return []
  run_of(nodes, block)
}

// One of the group's moves leads to the position from one of these nodes, and any guide wants it.
spec fn is_successor<C: Coding>(
  coding: C,
  nodes: [C.Node],
  group: Group,
  guide: Guide<C>?,
  position: Position,
) -> Bool {
  is_lawful(coding)
    and knows(coding, group)
    and (if guide is some(own) {
      own.is_ready_for(coding, group) and is_wanted(coding, own.goals, position)
    })
    and any step: Step {
      step.after == position
        and has_node(coding, nodes, step.before)
        and any move in group.moves { step.is_by(move) }
    }
}

spec fn has_successors<C: Coding>(
  coding: C,
  nodes: [C.Node],
  groups: [Group],
  guide: Guide<C>?,
  outbox: Outbox<C.Node>,
) -> Bool {
  every group in groups {
    every position: Position {
      if is_successor(coding, nodes, group, guide, position) { has_sent(coding, outbox, position) }
    }
  }
}

spec fn Search.leads_from(self, block: Block, guide: Guide<C>?, position: Position) -> Bool {
  @plan.families.get(block.link.beats) is some(family) and any group in family.groups {
    is_successor(@coding, @nodes_of(block), group, guide, position)
  }
}

proof fn nodes_are_kept<C: Coding>(finder: Advance<C>, blocks: [Block], layer: Shards<C.Node>) {
  require layer.has_overflowed() or shards.are_gathered(finder, blocks, layer)
  claim layer.has_overflowed() or every block in blocks {
    every position: Position {
      if finder.is_due(block, position) {
        any own in layer.tables { has_node(finder.search.coding, own.entries, position) }
      }
    }
  }
}

// Going back

spec fn goals_of<T: Entry + Plain>(plan: Plan, goal_sets: [Shards<T>], block: Block) -> [T] {
  goals = goal_sets.get(plan.stops.size - 1 - block.link.stop) else return []
  own = goals.tables.get(block.shard) else return []
  run_of(own.entries, block)
}

// One of the moves leads from the position into one of these goals.
spec fn is_predecessor<C: Coding>(
  coding: C,
  goals: [C.Goal],
  moves: [Move],
  position: Position,
) -> Bool {
  any move in moves {
    coding.knows_move(move) and any step: Step {
      step.before == position and step.is_by(move) and has_goal(coding, goals, step.after)
    }
  }
}

spec fn has_predecessors<C: Coding>(
  coding: C,
  goals: [C.Goal],
  moves: [Move],
  outbox: Outbox<C.Goal>,
) -> Bool {
  every position: Position {
    if is_predecessor(coding, goals, moves, position) {
      any goal: C.Goal { coding.has(goal, position) and outbox.has_by_key(goal) }
    }
  }
}

spec fn leads_into<C: Coding>(
  plan: Plan,
  coding: C,
  goal_sets: [Shards<C.Goal>],
  block: Block,
  position: Position,
) -> Bool {
  is_lawful(coding)
    and plan.families.get(block.link.beats) is some(family)
    and any group in family.groups {
      is_predecessor(coding, goals_of(plan, goal_sets, block), group.moves, position)
    }
}

proof fn goals_are_kept<C: Coding>(finder: Retreat<C>, blocks: [Block], kept: Shards<C.Goal>) {
  require kept.has_overflowed() or shards.are_gathered(finder, blocks, kept)
  claim kept.has_overflowed() or every block in blocks {
    every position: Position {
      if finder.is_due(block, position) { is_wanted(finder.coding, kept, position) }
    }
  }
}
