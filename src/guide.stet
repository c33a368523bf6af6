// Keeps a late layer within its stop's goals, and looks up as few of them as it can.
//
// If there are few goals, it goes back from each once, and notes the routes into them. Most goals
// take whatever facings and waits a move can leave, so a node's route settles most of its moves. A
// move that isn't settled has to get past a Bloom filter before its goal is looked up.
part proofs/guide

import ./bit_sets { drops_lowest32 }
import ./coding {
  Coding, Placed, Step, are_dancers_of, dancers_follow, goal_hash, is_lawful, knows,
}
import ./filter { Filter }
import ./moves { Family, Group, Move, MoveSet }
import ./position { Lineup, Position, lineup_hash, lineup_of, packed, shuffled }
import ./shards { Finder, Outbox, Shards }
import ./steps { Selection, Start, has_goal, has_node, starts_at }
import ./table { Entry, mix }

// Routes are worth finding if they'll be tried from this many nodes for each goal.
const nodes_per_routed_goal = 12

// A job goes back from this many goals.
const goals_per_job = 256

// The moves of one group that lead from this lineup to a goal's. Those that are `sure` lead into
// the goal from any node that they suit.
data Route { lineup: Lineup, possible: MoveSet, sure: MoveSet }

Route is Entry {
  Key = Lineup
  spec fn key(self) -> Lineup { @lineup }
  spec fn hash_of(key: Lineup) -> u64 { mix(key, 0) }
  spec fn includes(self, other: Route) -> Bool { other.possible & ~@possible == 0 }

  fn key_hash(self) -> u64 { mix(@lineup, 0) }
  fn has_same_key(self, other: Route) -> Bool { @lineup == other.lineup }

  fn merge(edit self, other: Route) {
    @possible |= other.possible
    @sure |= other.sure
  }
}

pub type Guide<C: Coding> {
  pub readonly goals: Shards<C.Goal>,
  filter: Filter,
  routes: Map<u32, Shards<Route>>,  // by group
}
  claim every own in @goals.tables {
    every goal in own.entries { @filter.has(C.Goal.hash_of(goal.key())) }
  }

// A lookup of this position would find a goal that has it.
pub spec fn is_in_goals<C: Coding>(coding: C, goals: Shards<C.Goal>, position: Position) -> Bool {
  has_goal(coding, goals.entries_for(goal_hash(position)), position)
}

// If it has routes for this group, they have each of its steps into a goal.
pub spec fn Guide.is_ready_for(self, coding: C, group: Group) -> Bool {
  routes = @routes.get(group.id) else return true
  every step: Step {
    every bit, move in group.moves {
      if step.is_by(move) and is_in_goals(coding, @goals, step.after) {
        has_route(routes, lineup_of(step.before.lanes), bit)
      }
    }
  }
}

// The selection has each of the group's steps from one of these nodes into a goal.
pub spec fn Guide.is_selected(
  self,
  coding: C,
  nodes: [C.Node],
  group: Group,
  selection: Selection<C>,
) -> Bool {
  every step: Step {
    every bit, move in group.moves {
      if is_lawful(coding)
          and knows(coding, group)
          and @is_ready_for(coding, group)
          and has_node(coding, nodes, step.before)
          and step.is_by(move)
          and is_in_goals(coding, @goals, step.after) {
        selection.has(coding, step.before, bit)
      }
    }
  }
}

// A start whose goal has to be looked up, for one of a group's sets of twins.
type Doubt { start: u16, twins: u16 }

// Scratch space, which can be used for one block after another.
pub type Checklist {
  unsure: List<MoveSet>,
  chosen: List<u16>,
  hashes: List<u64>,
  doubts: List<Doubt>,
}

pub fn Checklist.new() -> Checklist { Checklist { unsure: [], chosen: [], hashes: [], doubts: [] } }

pub fn Guide.new<C: Coding>(take goals: Shards<C.Goal>) -> Guide<C> {
  claim identical(result.goals, goals) and every coding: C {
    every group: Group { result.is_ready_for(coding, group) }
  }

  Guide { filter: Filter.of(goals), goals, routes: Map() }
}

// Says how many nodes this family's moves will be tried from. It keeps no more routes than that, so
// that a book with many figures still fits in about the search's room.
pub fn Guide.prepare(edit self, coding: C, family: Family, node_count: Int) {
  claim identical(@goals, old @goals) and @stays_ready(old self, coding, family.groups)

  if node_count < nodes_per_routed_goal * @goals.size() { return }

  jobs = runs_in(@goals)
  room = u32(node_count / family.groups.size)
  for group in family.groups {
    finder = Routing<C> { coding, goals: @goals, group }
    found = shards.gather(finder, jobs, room)
    if found.has_overflowed() { return }
    proof routes_are_found(finder, jobs, found)
    @routes[group.id] = found
  }
}

// A run of one shard's goals.
data Run { shard: Size, start: Size }

fn runs_in<T: Entry + Plain>(goals: Shards<T>) -> List<Run> {
  claim every shard, own in goals.tables { are_covered(result, shard, own.entries.size) }

  var runs = List<Run>()
  for shard, own in goals.tables {
    for start in 0..own.entries.size by goals_per_job {
      invariant every earlier in 0..shard {
        are_covered(runs, earlier, goals.tables[earlier].entries.size)
      }

      invariant are_covered(runs, shard, min(start, own.entries.size))

      runs.push(Run { shard, start })
    }
  }

  runs
}

// Finds the routes by one group's moves.
type Routing<C: Coding> { coding: read C, goals: read Shards<C.Goal>, group: read Group }

Routing<C: Coding> is Finder {
  Job = Run
  Found = Route
  Item = (Lineup, u8)

  spec fn is_for(self, hash: u64, route: Route, item: (Lineup, u8)) -> Bool {
    hash == mix(item.0, 0) and route.lineup == item.0 and has_bit32(route.possible, item.1)
  }

  spec fn is_due(self, run: Run, item: (Lineup, u8)) -> Bool {
    is_route_into(@coding, goals_in(@goals, run), @group, item.0, item.1)
  }

  fn find(self, runs: [Run], edit outbox: Outbox<Route>) {
    for done, run in runs {
      invariant outbox.extends(old outbox) and shards.are_done(self, runs[..done], outbox)

      goals = @goals.tables[run.shard].entries[run.start..].first_items(goals_per_job)
      add_routes(@coding, goals, @group, edit outbox)
    }
  }
}

simd fn add_routes<C: Coding>(
  coding: C,
  goals: [C.Goal],
  group: Group,
  edit outbox: Outbox<Route>,
) {
  claim outbox.extends(old outbox) and has_routes(coding, goals, group, group.moves.size, outbox)

  for bit, move in group.moves {
    invariant outbox.extends(old outbox) and has_routes(coding, goals, group, bit, outbox)

    widest = coding.widest_after(move)
    steps.add_predecessors(coding, goals, move, edit outbox, (goal, earlier) => {
      sure = MoveSet(Int(coding.covers(goal, widest))) << bit
      Route { lineup: earlier.lineup(), possible: MoveSet(1) << bit, sure }
    })
  }
}

// Selects the steps by this group's moves that lead from these nodes into a goal.
pub simd fn Guide.select(
  self,
  coding: C,
  nodes: [C.Node],
  group: Group,
  edit selection: Selection<C>,
  edit checklist: Checklist,
) {
  claim @is_selected(coding, nodes, group, selection)

  edit unsure = checklist.unsure
  unsure.clear()
  if @routes.get(group.id) is some(routes) {
    follow_routes(routes, coding, nodes, group, edit selection, edit unsure, edit checklist.hashes)
    spec routed = selection
    selection.apply_gates(coding, group)
    proof routes_select(self, coding, nodes, group, routed, selection)
  } else {
    selection.select_all(coding, nodes, group)
    unsure.grow_to(nodes.size, MoveSet.max_value())
  }

  spec whole = selection
  set_aside(edit selection.moves, edit unsure)
  spec (sure, aside) = (selection.moves, unsure)
  @settle(coding, group, edit selection, edit checklist)
  proof settling_selects(self, coding, nodes, group, whole, sure, aside, selection)
}

// Selects the moves that the nodes' routes have, and notes which of those aren't sure.
inline fn follow_routes<C: Coding>(
  routes: Shards<Route>,
  coding: C,
  nodes: [C.Node],
  group: Group,
  edit selection: Selection<C>,
  edit unsure: List<MoveSet>,
  edit hashes: List<u64>,
) {
  claim selection.moves.size == selection.starts.size
  claim every node in nodes { is_routed(routes, coding, node, group, selection) }

  hashes.grow_to(nodes.size, 0)
  for i, node in nodes {
    invariant hashes.size >= nodes.size
      and every j in 0..i { hashes[j] == mix(nodes[j].lineup(), 0) }

    hashes[i] = route_from(node.lineup()).key_hash()
  }

  selection.clear()
  var lookups = routes.look_up(hashes[..nodes.size])
  while lookups.next() is some(i) {
    invariant lookups.is_for(routes, hashes[..nodes.size])
      and selection.moves.size == selection.starts.size
    invariant every j, node in nodes {
      lookups.is_pending(j) or is_routed(routes, coding, node, group, selection)
    }

    route = lookups.find(i, route_from(nodes[i].lineup())) else continue
    selection.add(coding, nodes, i, group, route.possible)
    unsure.push(~route.sure)
  }
}

inline fn route_from(lineup: Lineup) -> Route { Route { lineup, possible: 0, sure: 0 } }

// Moves each unsure move from the first list's sets to the second's.
inline fn set_aside(edit sets: [MoveSet], edit unsure: [MoveSet]) {
  claim sets.size <= unsure.size and every i, set in old sets { sets[i] | unsure[i] == set }

  for i, edit moves in sets {
    unsure[i] &= moves
    moves ^= unsure[i]
  }
}

// Puts back in the selection each unsure move that does lead into a goal.
simd fn Guide.settle(
  self,
  coding: C,
  group: Group,
  edit selection: Selection<C>,
  edit checklist: Checklist,
) {
  claim (old checklist).unsure.size <= u16.max_value()  // So a doubt can name any start.
  claim identical(selection.starts, (old selection).starts)
    and only_grow((old selection).moves, selection.moves)
  claim every need: Need {
    if @needs(coding, group, selection.starts, (old checklist).unsure, need) {
      is_met(need, selection.moves)
    }
  }

  starts = selection.starts
  count = @list_doubts(coding, group, starts, edit checklist)
  Checklist { unsure, hashes, doubts, .. } = checklist
  proof goals_have_hashes(self, coding, group, starts)
  var lookups = @goals.look_up(hashes[..count])
  while lookups.next() is some(i) {
    invariant lookups.is_for(@goals, hashes[..count])
      and only_grow((old selection).moves, selection.moves)
    invariant every need: Need {
      every j in 0..count {
        if @needs(coding, group, starts, unsure, need)
            and is_doubt_for(doubts[j], hashes[j], group, need) {
          lookups.is_pending(j) or is_met(need, selection.moves)
        }
      }
    }

    Doubt { start, twins } = doubts[i]
    made = first_twin(group, twins).shuffle
    dancers = shuffled(starts[start].dancers, made.source)
    proof twins_agree(coding, group, starts[start], twins, dancers)
    found = lookups.find(i, coding.key_for(dancers, made.to_shape))
    prove has_goals_for(self, coding, group, starts, doubts[i], hashes[i], found)
    goal = found else continue
    selection.moves[start] |= moves_into(
      coding,
      goal,
      starts[start],
      group,
      unsure[start] & group.twins[twins],
    )
  }
}

// Lists each start and set of twins that has an unsure move, and whose goal gets past the filter.
// Returns how many there are.
inline fn Guide.list_doubts(
  self,
  coding: C,
  group: Group,
  starts: [Start<C.Node>],
  edit checklist: Checklist,
) -> Size {
  spec unsure = (old checklist).unsure
  claim unsure.size <= u16.max_value()
  claim checklist.unsure == unsure
    and result <= checklist.hashes.size
    and result <= checklist.doubts.size
  claim every need: Need {
    if @needs(coding, group, starts, unsure, need) {
      is_listed(need, group, checklist.doubts, checklist.hashes, result)
    }
  }

  edit hashes = checklist.hashes
  edit doubts = checklist.doubts
  var count: Size = 0
  steps.each_choice(group.twins, edit checklist.unsure, edit checklist.chosen, (twins, chosen) => {
    invariant count <= hashes.size and count <= doubts.size
    invariant every need: Need {
      every earlier, set in group.twins {
        if earlier < twins
            and has_bit32(set, need.bit)
            and @needs(coding, group, starts, unsure, need) {
          is_listed(need, group, doubts, hashes, count)
        }
      }
    }

    count = @add_doubts(coding, group, starts, chosen, u16(twins), count, edit hashes, edit doubts)
  })

  count
}

// Adds to the first `count` hashes and doubts, and returns how many there then are.
inline fn Guide.add_doubts(
  self,
  coding: C,
  group: Group,
  starts: [Start<C.Node>],
  chosen: [u16],
  twins: u16,
  count: Size,
  edit hashes: List<u64>,
  edit doubts: List<Doubt>,
) -> Size {
  require count <= hashes.size, count <= doubts.size
  claim count <= result <= hashes.size and result <= doubts.size and twins < group.twins.size
  claim every i in 0..count {
    hashes[i] == (old hashes)[i] and doubts[i] == (old doubts)[i]
  }

  claim every need: Need {
    if @is_step(coding, group, starts, need)
        and has_bit32(group.twins[twins], need.bit)
        and chosen.has(need.start) {
      is_listed(need, group, doubts, hashes, result)
    }
  }

  end = count + chosen.size
  hashes.grow_to(end, 0)
  doubts.grow_to(end, Doubt { start: 0, twins: 0 })
  hash_lineups(@filter, starts, chosen, first_twin(group, twins), edit hashes[count..end])
  spec all = hashes[count..end]
  proof hashes_get_past(self, coding, group, starts, chosen, twins, all)
  added = shortlist(@filter, chosen, twins, edit hashes[count..end], edit doubts[count..end])
  proof doubts_are_listed(
    self, coding, group, starts, chosen, twins, all, doubts, hashes, count, added,
  )
  count + added
}

inline fn first_twin(group: Group, twins: u16) -> read Move {
  group.moves[group.twins[twins].trailing_zeros()]
}

// Returns those of the moves that lead from the start into the goal.
inline fn moves_into<C: Coding>(
  coding: C,
  goal: C.Goal,
  start: Start<C.Node>,
  group: Group,
  moves: MoveSet,
) -> MoveSet {
  claim every bit in 0..32 {
    if has_bit32(moves, bit) and leads_into(coding, goal, start, group, bit) {
      has_bit32(result, bit)
    }
  }

  var left = moves, found: MoveSet = 0
  while left != 0 {
    invariant every bit in 0..32 {
      if has_bit32(moves, bit) and leads_into(coding, goal, start, group, bit) {
        has_bit32(found, bit) or has_bit32(left, bit)
      }
    }

    bit = left.trailing_zeros()
    proof drops_lowest32(left)
    left &= left - 1
    (node, _) = coding.after(start.node, start.dancers, group.moves[bit])
    is_within = coding.covers(goal, coding.goal_at(node))
    prove is_within or not leads_into(coding, goal, start, group, bit)
    found |= MoveSet(Int(is_within)) << bit
  }

  found
}

// Works out the hash of the goal that each of these steps needs, and starts fetching its bits.
simd fn hash_lineups<N>(
  filter: Filter,
  starts: [Start<N>],
  chosen: [u16],
  move: Move,
  edit hashes: [u64],
) {
  require hashes.size == chosen.size
  claim are_hashed(hashes, starts, chosen, move)

  for i, start in chosen {
    invariant are_hashed(hashes, starts, chosen[..i], move)

    lineup = packed(shuffled(starts[start].dancers, move.shuffle.source))
    hashes[i] = lineup_hash(lineup, move.shuffle.to_shape)
    filter.prefetch(hashes[i])
  }
}

// Moves the hashes that get past the filter to the front, and returns how many there are.
simd fn shortlist(
  filter: Filter,
  chosen: [u16],
  twins: u16,
  edit hashes: [u64],
  edit doubts: [Doubt],
) -> Size {
  require hashes.size == chosen.size, doubts.size == chosen.size
  claim result <= chosen.size
    and are_shortlisted(filter, chosen, twins, old hashes, hashes[..result], doubts[..result])

  var count: Size = 0
  for i, start in chosen {
    invariant count <= i and every j in i..chosen.size { hashes[j] == (old hashes)[j] }

    hash = hashes[i]
    hashes[count] = hash
    doubts[count] = Doubt { start, twins }
    count += Int(filter.may_have(hash))
  }

  count
}
