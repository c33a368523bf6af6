// Why a guide keeps every step into a goal, whether it goes by routes or by the filter.
part of guide

spec fn has_route(routes: Shards<Route>, lineup: Lineup, bit: Int) -> Bool {
  any route in routes.entries_for(mix(lineup, 0)) {
    route.lineup == lineup and has_bit32(route.possible, bit)
  }
}

// The selection has each move of the node's route that suits it.
spec fn is_routed<C: Coding>(
  routes: Shards<Route>,
  coding: C,
  node: C.Node,
  group: Group,
  selection: Selection<C>,
) -> Bool {
  every own: Position {
    every bit, move in group.moves {
      if is_lawful(coding)
          and knows(coding, group)
          and coding.is_at(node, own)
          and has_route(routes, lineup_of(own.lanes), bit)
          and move.shuffle.takes_pose(own) {
        selection.has(coding, own, bit)
      }
    }
  }
}

// One of a group's moves, from one of a selection's starts.
spec data Need { start: u16, bit: u8, step: Step }

// It can be danced, and leads into a goal.
spec fn Guide.is_step(self, coding: C, group: Group, starts: [Start<C.Node>], need: Need) -> Bool {
  is_lawful(coding)
    and knows(coding, group)
    and starts.get(need.start) is some(start)
    and starts_at(coding, start, need.step.before)
    and group.moves.get(need.bit) is some(move)
    and need.step.is_by(move)
    and is_in_goals(coding, @goals, need.step.after)
}

spec fn Guide.needs(
  self,
  coding: C,
  group: Group,
  starts: [Start<C.Node>],
  unsure: [MoveSet],
  need: Need,
) -> Bool {
  @is_step(coding, group, starts, need) and is_met(need, unsure)
}

spec fn is_met(need: Need, sets: [MoveSet]) -> Bool {
  sets.get(need.start) is some(set) and has_bit32(set, need.bit)
}

spec fn only_grow(earlier: [MoveSet], sets: [MoveSet]) -> Bool {
  sets.size == earlier.size and every i, set in earlier {
    every bit in 0..32 {
      if has_bit32(set, bit) { has_bit32(sets[i], bit) }
    }
  }
}

spec fn is_doubt_for(doubt: Doubt, hash: u64, group: Group, need: Need) -> Bool {
  doubt.start == need.start
    and hash == goal_hash(need.step.after)
    and group.twins.get(doubt.twins) is some(set)
    and has_bit32(set, need.bit)
}

spec fn is_listed(need: Need, group: Group, doubts: [Doubt], hashes: [u64], count: Int) -> Bool {
  count <= doubts.size
    and count <= hashes.size
    and any i in 0..count { is_doubt_for(doubts[i], hashes[i], group, need) }
}

spec fn leads_into<C: Coding>(
  coding: C,
  goal: C.Goal,
  start: Start<C.Node>,
  group: Group,
  bit: Int,
) -> Bool {
  knows(coding, group) and group.moves.get(bit) is some(move) and any step: Step {
    starts_at(coding, start, step.before) and step.is_by(move) and coding.has(goal, step.after)
  }
}

spec fn are_hashed<N>(hashes: [u64], starts: [Start<N>], chosen: [u16], move: Move) -> Bool {
  every i, own in chosen {
    starts.get(own) is some(start)
      and hashes.get(i)
        == lineup_hash(packed(shuffled(start.dancers, move.shuffle.source)), move.shuffle.to_shape)
  }
}

spec fn are_shortlisted(
  filter: Filter,
  chosen: [u16],
  twins: u16,
  all: [u64],
  hashes: [u64],
  doubts: [Doubt],
) -> Bool {
  chosen.size <= all.size and hashes.size == doubts.size and every i, start in chosen {
    if filter.has(all[i]) {
      any k, doubt in doubts {
        doubt.start == start and doubt.twins == twins and hashes[k] == all[i]
      }
    }
  }
}

// The first of some twins takes the dancers where each of the others does.
proof fn twins_agree<C: Coding>(
  coding: C,
  group: Group,
  start: Start<C.Node>,
  twins: u16,
  dancers: position.Row,
) {
  require twins < group.twins.size, group.twins[twins].trailing_zeros() < group.moves.size

  spec set = group.twins[twins]
  spec made = group.moves[set.trailing_zeros()].shuffle

  require every k in 0..position.lane_count { dancers[k] == start.dancers[made.source[k] & 15] }

  claim every step: Step {
    every bit, move in group.moves {
      if knows(coding, group)
          and has_bit32(set, bit)
          and starts_at(coding, start, step.before)
          and step.is_by(move) {
        are_dancers_of(dancers, step.after) and step.after.shape == made.to_shape
      }
    }
  } by {
    drops_lowest32(set)
    prove move.shuffle.source == made.source and move.shuffle.to_shape == made.to_shape
    dancers_follow(move.shuffle, step, start.dancers, dancers)
  }
}

proof fn hashes_get_past<C: Coding>(
  guide: Guide<C>,
  coding: C,
  group: Group,
  starts: [Start<C.Node>],
  chosen: [u16],
  twins: u16,
  all: [u64],
) {
  require twins < group.twins.size,
    group.twins[twins].trailing_zeros() < group.moves.size,
    all.size == chosen.size

  spec move = group.moves[group.twins[twins].trailing_zeros()]

  require are_hashed(all, starts, chosen, move)

  claim are_needed(guide, coding, group, starts, chosen, twins, all)

  prove every need: Need {
    every i, start in chosen {
      if guide.is_step(coding, group, starts, need)
          and has_bit32(group.twins[twins], need.bit)
          and start == need.start {
        all[i] == goal_hash(need.step.after) and guide.filter.has(all[i])
      }
    }
  } by {
    twins_agree(
      coding,
      group,
      starts[start],
      twins,
      shuffled(starts[start].dancers, move.shuffle.source),
    )
    prove are_dancers_of(shuffled(starts[start].dancers, move.shuffle.source), need.step.after)
    prove all[i] == goal_hash(need.step.after)
  }
}

spec fn are_needed<C: Coding>(
  guide: Guide<C>,
  coding: C,
  group: Group,
  starts: [Start<C.Node>],
  chosen: [u16],
  twins: u16,
  all: [u64],
) -> Bool {
  twins < group.twins.size and all.size == chosen.size and every need: Need {
    every i, start in chosen {
      if guide.is_step(coding, group, starts, need)
          and has_bit32(group.twins[twins], need.bit)
          and start == need.start {
        all[i] == goal_hash(need.step.after) and guide.filter.has(all[i])
      }
    }
  }
}

proof fn doubts_are_listed<C: Coding>(
  guide: Guide<C>,
  coding: C,
  group: Group,
  starts: [Start<C.Node>],
  chosen: [u16],
  twins: u16,
  all: [u64],
  doubts: [Doubt],
  hashes: [u64],
  count: Size,
  added: Size,
) {
  require are_needed(guide, coding, group, starts, chosen, twins, all),
    count + added <= doubts.size,
    count + added <= hashes.size
  require are_shortlisted(
    guide.filter,
    chosen,
    twins,
    all,
    hashes[count..count + added],
    doubts[count..count + added],
  )
  claim every need: Need {
    if guide.is_step(coding, group, starts, need)
        and has_bit32(group.twins[twins], need.bit)
        and chosen.has(need.start) {
      is_listed(need, group, doubts, hashes, count + added)
    }
  }
}

proof fn routes_select<C: Coding>(
  guide: Guide<C>,
  coding: C,
  nodes: [C.Node],
  group: Group,
  routed: Selection<C>,
  selection: Selection<C>,
) {
  require guide.routes.has(group.id),
    every node in nodes {
      is_routed(guide.routes[group.id], coding, node, group, routed)
    }

  require identical(selection.starts, routed.starts),
    steps.all_keep_steps(coding, routed.starts, group, routed.moves, selection.moves)
  claim guide.is_selected(coding, nodes, group, selection)

  prove every step: Step {
    every bit, move in group.moves {
      if is_lawful(coding)
          and knows(coding, group)
          and guide.is_ready_for(coding, group)
          and has_node(coding, nodes, step.before)
          and step.is_by(move)
          and is_in_goals(coding, guide.goals, step.after) {
        selection.has(coding, step.before, bit)
      }
    }
  } by {
    prove has_route(guide.routes[group.id], lineup_of(step.before.lanes), bit)
    prove routed.has(coding, step.before, bit)
  }
}

proof fn settling_selects<C: Coding>(
  guide: Guide<C>,
  coding: C,
  nodes: [C.Node],
  group: Group,
  whole: Selection<C>,
  sure: [MoveSet],
  aside: [MoveSet],
  selection: Selection<C>,
) {
  require guide.is_selected(coding, nodes, group, whole), identical(selection.starts, whole.starts)
  require sure.size == whole.moves.size,
    sure.size <= aside.size,
    aside.size <= u16.max_value(),
    every i, set in whole.moves { sure[i] | aside[i] == set }
  require only_grow(sure, selection.moves),
    every need: Need {
      if guide.needs(coding, group, whole.starts, aside, need) { is_met(need, selection.moves) }
    }

  claim guide.is_selected(coding, nodes, group, selection)

  prove every step: Step {
    every bit, move in group.moves {
      every i, start in whole.starts {
        if is_lawful(coding)
            and knows(coding, group)
            and step.is_by(move)
            and is_in_goals(coding, guide.goals, step.after)
            and starts_at(coding, start, step.before)
            and has_bit32(whole.moves.get(i) else 0, bit) {
          has_bit32(selection.moves.get(i) else 0, bit)
        }
      }
    }
  } by {
    need = Need { start: u16(i), bit: u8(bit), step }
    prove has_bit32(sure[i], bit) or guide.needs(coding, group, whole.starts, aside, need)
  }
}

// Looking up the key finds the goal of each need that this doubt is for.
spec fn has_goals_for<C: Coding>(
  guide: Guide<C>,
  coding: C,
  group: Group,
  starts: [Start<C.Node>],
  doubt: Doubt,
  hash: u64,
  found: C.Goal?,
) -> Bool {
  every need: Need {
    if guide.is_step(coding, group, starts, need) and is_doubt_for(doubt, hash, group, need) {
      found is some(goal) and leads_into(coding, goal, starts[need.start], group, need.bit)
    }
  }
}

proof fn goals_have_hashes<C: Coding>(
  guide: Guide<C>,
  coding: C,
  group: Group,
  starts: [Start<C.Node>],
) {
  claim every need: Need {
    if guide.is_step(coding, group, starts, need) {
      guide.goals.has_hash(goal_hash(need.step.after))
    }
  }
}

// It's still ready for any group that it was, unless another of these has that group's number.
pub spec fn Guide.stays_ready(self, earlier: Guide<C>, coding: C, groups: [Group]) -> Bool {
  every group: Group {
    if is_lawful(coding)
        and knows(coding, group)
        and earlier.is_ready_for(coding, group)
        and every other in groups { other.id != group.id or other == group } {
      @is_ready_for(coding, group)
    }
  }
}

spec fn are_covered(runs: [Run], shard: Int, count: Int) -> Bool {
  every i in 0..count {
    any run in runs {
      run.shard == shard and run.start <= i < run.start + goals_per_job
    }
  }
}

spec fn goals_in<T: Entry + Plain>(goals: Shards<T>, run: Run) -> [T] {
  own = goals.tables.get(run.shard) else return []
  if run.start > own.entries.size {
    []
  } else {
    own.entries[run.start..].first_items(goals_per_job)
  }
}

// This move of the group leads from the lineup into one of the goals.
spec fn is_route_into<C: Coding>(
  coding: C,
  goals: [C.Goal],
  group: Group,
  lineup: Lineup,
  bit: Int,
) -> Bool {
  is_lawful(coding)
    and knows(coding, group)
    and group.moves.get(bit) is some(move)
    and any step: Step {
      step.is_by(move)
        and lineup_of(step.before.lanes) == lineup
        and has_goal(coding, goals, step.after)
    }
}

// The outbox has the routes by the group's first few moves.
spec fn has_routes<C: Coding>(
  coding: C,
  goals: [C.Goal],
  group: Group,
  count: Int,
  outbox: Outbox<Route>,
) -> Bool {
  every lineup: Lineup {
    every bit in 0..count {
      if is_route_into(coding, goals, group, lineup, bit) {
        any route: Route {
          route.lineup == lineup and has_bit32(route.possible, bit) and outbox.has_by_key(route)
        }
      }
    }
  }
}

proof fn routes_are_found<C: Coding>(finder: Routing<C>, runs: [Run], found: Shards<Route>) {
  spec (coding, goals, group) = (finder.coding, finder.goals, finder.group)

  require every shard, own in goals.tables { are_covered(runs, shard, own.entries.size) }
  require shards.are_gathered(finder, runs, found)

  claim every step: Step {
    every bit, move in group.moves {
      if is_lawful(coding)
          and knows(coding, group)
          and step.is_by(move)
          and is_in_goals(coding, goals, step.after) {
        has_route(found, lineup_of(step.before.lanes), bit)
      }
    }
  } by {
    item = (lineup_of(step.before.lanes), u8(bit))
    goal_has_run(coding, goals, runs, step.after)
    prove any run in runs { finder.is_due(run, item) }
    prove shards.is_kept(finder, found, item)
  }
}

proof fn goal_has_run<C: Coding>(
  coding: C,
  goals: Shards<C.Goal>,
  runs: [Run],
  position: Position,
) {
  require every shard, own in goals.tables { are_covered(runs, shard, own.entries.size) }
  require is_in_goals(coding, goals, position)
  claim any run in runs { has_goal(coding, goals_in(goals, run), position) }

  prove any own in goals.tables { has_goal(coding, own.entries, position) }
}
