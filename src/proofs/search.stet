// Why a search that isn't cut short keeps every position that a dance goes through.
part of search

// It has the same plan and coding, and hasn't forgotten being cut short.
spec fn Search.has_same_plan(self, earlier: Search<C>) -> Bool {
  identical(@plan, earlier.plan)
    and identical(@coding, earlier.coding)
    and (@is_cut_short or not earlier.is_cut_short)
}

spec fn Search.has_position(self, stop: Int, position: Position) -> Bool {
  @layers.get(stop) is some(layer) and any nodes in layer { has_node(@coding, nodes, position) }
}

spec fn run_of<T: Exact>(items: [T], block: Block) -> [T] {
  if block.start <= block.end <= items.size { items[block.start..block.end] } else { [] }
}

// Going forward

spec fn Search.nodes_of(self, block: Block) -> [C.Node] {
  layer = @layers.get(block.link.stop) else return []
  nodes = layer.get(block.shard) else return []
  run_of(nodes, block)
}

// One of the group's moves leads to the position from one of these nodes, and any guide wants it.
spec fn is_successor<C: Coding>(
  coding: C,
  nodes: [C.Node],
  group: Group,
  guide: Guide<C>?,
  position: Position,
) -> Bool {
  is_lawful(coding)
    and knows(coding, group)
    and (if guide is some(own) {
      own.is_ready_for(coding, group) and is_in_goals(coding, own.goals, position)
    })
    and any step: Step {
      step.after == position
        and has_node(coding, nodes, step.before)
        and any move in group.moves { step.is_by(move) }
    }
}

spec fn has_successors<C: Coding>(
  coding: C,
  nodes: [C.Node],
  groups: [Group],
  guide: Guide<C>?,
  outbox: Outbox<C.Node>,
) -> Bool {
  every group in groups {
    every position: Position {
      if is_successor(coding, nodes, group, guide, position) { has_sent(coding, outbox, position) }
    }
  }
}

spec fn Search.leads_from(self, block: Block, guide: Guide<C>?, position: Position) -> Bool {
  @plan.families.get(block.link.beats) is some(family) and any group in family.groups {
    is_successor(@coding, @nodes_of(block), group, guide, position)
  }
}

proof fn nodes_are_kept<C: Coding>(finder: Advance<C>, blocks: [Block], layer: Shards<C.Node>) {
  require layer.has_overflowed() or shards.are_gathered(finder, blocks, layer)
  claim layer.has_overflowed() or every block in blocks {
    every position: Position {
      if finder.is_due(block, position) {
        any own in layer.tables { has_node(finder.search.coding, own.entries, position) }
      }
    }
  }
}

// Going back

spec fn goals_of<T: Entry + Plain>(plan: Plan, goal_sets: [Shards<T>], block: Block) -> [T] {
  goals = goal_sets.get(plan.stops.size - 1 - block.link.stop) else return []
  own = goals.tables.get(block.shard) else return []
  run_of(own.entries, block)
}

// One of the moves leads from the position into one of these goals.
spec fn is_predecessor<C: Coding>(
  coding: C,
  goals: [C.Goal],
  moves: [Move],
  position: Position,
) -> Bool {
  any move in moves {
    coding.knows_move(move) and any step: Step {
      step.before == position and step.is_by(move) and has_goal(coding, goals, step.after)
    }
  }
}

spec fn has_predecessors<C: Coding>(
  coding: C,
  goals: [C.Goal],
  moves: [Move],
  outbox: Outbox<C.Goal>,
) -> Bool {
  every position: Position {
    if is_predecessor(coding, goals, moves, position) {
      any goal: C.Goal { coding.has(goal, position) and outbox.has_by_key(goal) }
    }
  }
}

spec fn leads_into<C: Coding>(
  plan: Plan,
  coding: C,
  goal_sets: [Shards<C.Goal>],
  block: Block,
  position: Position,
) -> Bool {
  is_lawful(coding)
    and plan.families.get(block.link.beats) is some(family)
    and any group in family.groups {
      is_predecessor(coding, goals_of(plan, goal_sets, block), group.moves, position)
    }
}

proof fn goals_are_kept<C: Coding>(finder: Retreat<C>, blocks: [Block], kept: Shards<C.Goal>) {
  require kept.has_overflowed() or shards.are_gathered(finder, blocks, kept)
  claim kept.has_overflowed() or every block in blocks {
    every position: Position {
      if finder.is_due(block, position) { is_in_goals(finder.coding, kept, position) }
    }
  }
}

// Blocks

// Each of a shard's first `count` entries is in a block, which stays within its `size`.
spec fn are_covered(blocks: [Block], link: Link, shard: Int, count: Int, size: Int) -> Bool {
  every i in 0..count {
    any block in blocks {
      block.link == link
        and block.shard == shard
        and block.start <= i < block.end
        and block.end <= size
    }
  }
}

spec fn Search.are_blocks_before(self, blocks: [Block], stop: Int) -> Bool {
  @plan.stops.get(stop) is some(here) and every link in here.earlier {
    @layers.get(link.stop) is some(layer)
      and every shard, nodes in layer { are_covered(blocks, link, shard, nodes.size, nodes.size) }
  }
}

spec fn are_blocks_after<T: Entry + Plain>(
  plan: Plan,
  blocks: [Block],
  goal_sets: [Shards<T>],
) -> Bool {
  last = plan.stops.size - 1
  plan.stops.get(last - goal_sets.size) is some(here) and every link in here.later {
    goal_sets.get(last - link.stop) is some(goals) and every shard, own in goals.tables {
      are_covered(blocks, link, shard, own.entries.size, own.entries.size)
    }
  }
}

proof fn groups_are_planned(plan: Plan) {
  require plan.is_well_formed()
  claim every _, family in plan.families {
    every group in family.groups { plan.groups().has(group) }
  }

  claim every a in plan.groups() {
    every b in plan.groups() { a.id != b.id or a == b }
  }
}

// The whole search

// Some steps lead from this position at this stop to the finish.
spec fn completes(plan: Plan, stop: Int, position: Position) -> Bool {
  decreases plan.stops.size - stop

  if stop == plan.stops.size - 1 { return plan.finish.has(position) }
  any end in stop + 1..plan.stops.size {
    any after: Position {
      plan.has_step(stop, position, end, after) and completes(plan, end, after)
    }
  }
}

// Each layer so far has every position that a dance goes through.
spec fn Search.has_all_layers(self) -> Bool {
  every stop in 0..@layers.size {
    every position: Position {
      if @plan.reaches(stop, position) and completes(@plan, stop, position) {
        @has_position(stop, position)
      }
    }
  }
}

spec fn has_all_goals<C: Coding>(plan: Plan, coding: C, goals: Shards<C.Goal>, stop: Int) -> Bool {
  every position: Position {
    if completes(plan, stop, position) { is_in_goals(coding, goals, position) }
  }
}

spec fn are_all_goals<C: Coding>(plan: Plan, coding: C, goal_sets: [Shards<C.Goal>]) -> Bool {
  every i, goals in goal_sets { has_all_goals(plan, coding, goals, plan.stops.size - 1 - i) }
}

proof fn starts_whole<C: Coding>(search: Search<C>, goal_sets: [Shards<C.Goal>]) {
  spec (plan, coding) = (search.plan, search.coding)

  require is_coding_for(coding, plan), search.layers.size == 1, search.has_position(0, plan.opening)
  require goal_sets.size == 1,
    table.any_holds(
      goal_sets[0].entries_for(C.Goal.hash_of(coding.finish().key())),
      coding.finish(),
    )

  claim search.has_all_layers() and are_all_goals(plan, coding, goal_sets)
}

proof fn node_has_block<C: Coding>(
  search: Search<C>,
  blocks: [Block],
  link: Link,
  position: Position,
) {
  require search.has_position(link.stop, position)
  require every shard, nodes in search.layers[link.stop] {
    are_covered(blocks, link, shard, nodes.size, nodes.size)
  }

  claim any block in blocks {
    block.link == link and has_node(search.coding, search.nodes_of(block), position)
  }
}

proof fn step_has_block<C: Coding>(
  search: Search<C>,
  blocks: [Block],
  guide: Guide<C>?,
  start: Int,
  step: Step,
) {
  spec (plan, coding) = (search.plan, search.coding)

  require plan.is_well_formed(),
    is_coding_for(coding, plan),
    search.are_blocks_before(blocks, search.layers.size)
  require search.has_position(start, step.before),
    plan.has_step(start, step.before, search.layers.size, step.after)
  require if guide is some(own) {
    is_in_goals(coding, own.goals, step.after)
      and every group in plan.groups() { own.is_ready_for(coding, group) }
  }

  claim any block in blocks { search.leads_from(block, guide, step.after) }

  groups_are_planned(plan)
  prove every link in plan.stops[search.layers.size].earlier {
    if link.stop == start
        and plan.families.get(link.beats) is some(family)
        and family.leads(step.before, step.after) {
      any block in blocks { search.leads_from(block, guide, step.after) }
    }
  } by {
    node_has_block(search, blocks, link, step.before)
    prove every block in blocks {
      every group in plan.families[link.beats].groups {
        every move in group.moves {
          if has_node(coding, search.nodes_of(block), step.before) and step.is_by(move) {
            is_successor(coding, search.nodes_of(block), group, guide, step.after)
          }
        }
      }
    }
  }
}

proof fn one_more_layer<C: Coding>(
  earlier: Search<C>,
  search: Search<C>,
  blocks: [Block],
  guide: Guide<C>?,
) {
  spec (plan, coding, here) = (earlier.plan, earlier.coding, earlier.layers.size)

  require plan.is_well_formed(),
    is_coding_for(coding, plan),
    search.has_same_plan(earlier),
    here >= 1
  require search.layers.size == here + 1,
    identical(search.layers[..here], earlier.layers),
    earlier.are_blocks_before(blocks, here)
  require earlier.is_cut_short or earlier.has_all_layers()
  require earlier.is_cut_short
    or if guide is some(own) {
      has_all_goals(plan, coding, own.goals, here)
        and every group in plan.groups() { own.is_ready_for(coding, group) }
    }

  require search.is_cut_short or every block in blocks {
    every position: Position {
      if earlier.leads_from(block, guide, position) { search.has_position(here, position) }
    }
  }

  claim search.is_cut_short or search.has_all_layers()

  if not search.is_cut_short {
    prove every start in 0..here {
      every before: Position {
        every after: Position {
          if plan.reaches(start, before)
              and plan.has_step(start, before, here, after)
              and completes(plan, here, after) {
            search.has_position(here, after)
          }
        }
      }
    } by {
      prove completes(plan, start, before)
      step_has_block(earlier, blocks, guide, start, Step { before, after })
    }
  }
}

proof fn goal_has_block<C: Coding>(
  plan: Plan,
  coding: C,
  goal_sets: [Shards<C.Goal>],
  blocks: [Block],
  link: Link,
  position: Position,
) {
  require 0 <= plan.stops.size - 1 - link.stop < goal_sets.size

  spec goals = goal_sets[plan.stops.size - 1 - link.stop]

  require is_in_goals(coding, goals, position),
    every shard, own in goals.tables {
      are_covered(blocks, link, shard, own.entries.size, own.entries.size)
    }

  claim any block in blocks {
    block.link == link and has_goal(coding, goals_of(plan, goal_sets, block), position)
  }

  prove any own in goals.tables { has_goal(coding, own.entries, position) }
  prove every shard, own in goals.tables {
    every i, goal in own.entries {
      every block in blocks {
        if coding.has(goal, position)
            and block.link == link
            and block.shard == shard
            and block.start <= i < block.end
            and block.end <= own.entries.size {
          has_goal(coding, goals_of(plan, goal_sets, block), position)
        }
      }
    }
  }
}

proof fn step_back_has_block<C: Coding>(
  plan: Plan,
  coding: C,
  goal_sets: [Shards<C.Goal>],
  blocks: [Block],
  end: Int,
  step: Step,
) {
  spec here = plan.stops.size - 1 - goal_sets.size

  require plan.is_well_formed(),
    is_coding_for(coding, plan),
    are_blocks_after(plan, blocks, goal_sets),
    are_all_goals(plan, coding, goal_sets)
  require plan.has_step(here, step.before, end, step.after), completes(plan, end, step.after)

  claim any block in blocks { leads_into(plan, coding, goal_sets, block, step.before) }

  groups_are_planned(plan)
  prove every link in plan.stops[here].later {
    if link.stop == end
        and plan.families.get(link.beats) is some(family)
        and family.leads(step.before, step.after) {
      any block in blocks { leads_into(plan, coding, goal_sets, block, step.before) }
    }
  } by {
    goal_has_block(plan, coding, goal_sets, blocks, link, step.after)
    prove every block in blocks {
      every group in plan.families[link.beats].groups {
        every move in group.moves {
          if has_goal(coding, goals_of(plan, goal_sets, block), step.after) and step.is_by(move) {
            is_predecessor(coding, goals_of(plan, goal_sets, block), group.moves, step.before)
          }
        }
      }
    }
  }
}

proof fn one_more_goal_set<C: Coding>(
  earlier: Search<C>,
  search: Search<C>,
  blocks: [Block],
  earlier_sets: [Shards<C.Goal>],
  goal_sets: [Shards<C.Goal>],
) {
  spec (plan, coding, count) = (earlier.plan, earlier.coding, earlier_sets.size)

  require plan.is_well_formed(),
    is_coding_for(coding, plan),
    search.has_same_plan(earlier),
    identical(search.layers, earlier.layers)
  require count >= 1,
    goal_sets.size == count + 1,
    identical(goal_sets[..count], earlier_sets),
    are_blocks_after(plan, blocks, earlier_sets)
  require earlier.is_cut_short
    or (earlier.has_all_layers() and are_all_goals(plan, coding, earlier_sets))
  require search.is_cut_short or every block in blocks {
    every position: Position {
      if leads_into(plan, coding, earlier_sets, block, position) {
        is_in_goals(coding, goal_sets[count], position)
      }
    }
  }

  claim search.is_cut_short or (search.has_all_layers() and are_all_goals(plan, coding, goal_sets))

  if not search.is_cut_short {
    here = plan.stops.size - 1 - count
    prove every end in here + 1..plan.stops.size {
      every before: Position {
        every after: Position {
          if plan.has_step(here, before, end, after) and completes(plan, end, after) {
            is_in_goals(coding, goal_sets[count], before)
          }
        }
      }
    } by {
      step_back_has_block(plan, coding, earlier_sets, blocks, end, Step { before, after })
    }
  }
}

proof fn has_an_ending<C: Coding>(search: Search<C>) {
  require is_lawful(search.coding),
    search.layers.size == search.plan.stops.size,
    search.layers.size >= 1
  claim if search.plan.has_dance() and search.has_all_layers() { search.has_ending() }

  prove every end: Position {
    if search.plan.finish.has(end) { completes(search.plan, search.layers.size - 1, end) }
  }
}
