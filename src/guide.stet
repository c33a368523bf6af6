// Keeps a late layer within its stop's goals, and looks up as few of them as it can.
//
// If there are few goals, it goes back from each once, and notes the routes into them. Most goals
// take whatever facings and waits a move can leave, so a node's route settles most of its moves. A
// move that isn't settled has to get past a Bloom filter before its goal is looked up.
import ./coding { Coding, Placed }
import ./filter { Filter }
import ./moves { Family, Group, Move, MoveSet }
import ./position { Lineup, lineup_hash, packed, shuffled }
import ./shards { Outbox, Shards }
import ./steps { Selection, Start }
import ./table { Entry, mix }

// Routes are worth finding if they'll be tried from this many nodes for each goal.
const nodes_per_routed_goal = 12

// A job goes back from this many goals.
const goals_per_job = 256

// The moves of one group that lead from this lineup to a goal's. Those that are `sure` lead into
// the goal from any node that they suit.
data Route { lineup: Lineup, possible: MoveSet, sure: MoveSet }

Route is Entry {
  Key = Lineup
  spec fn key(self) -> Lineup { @lineup }
  spec fn hash_of(key: Lineup) -> u64 { mix(key, 0) }
  spec fn includes(self, other: Route) -> Bool { other.possible & ~@possible == 0 }

  fn key_hash(self) -> u64 { mix(@lineup, 0) }
  fn has_same_key(self, other: Route) -> Bool { @lineup == other.lineup }

  fn merge(edit self, other: Route) {
    @possible |= other.possible
    @sure |= other.sure
  }
}

pub type Guide<C: Coding> {
  goals: Shards<C.Goal>,
  filter: Filter,
  routes: Map<u32, Shards<Route>>,  // by group
}

// A start whose goal has to be looked up, for one of a group's sets of twins.
type Doubt { start: u16, twins: u16 }

// Scratch space, which can be used for one block after another.
pub type Checklist {
  unsure: List<MoveSet>,
  chosen: List<u16>,
  hashes: List<u64>,
  doubts: List<Doubt>,
}

pub fn Checklist.new() -> Checklist { Checklist { unsure: [], chosen: [], hashes: [], doubts: [] } }

pub fn Guide.new<C: Coding>(take goals: Shards<C.Goal>) -> Guide<C> {
  Guide { filter: Filter.of(goals), goals, routes: Map() }
}

// Says how many nodes this family's moves will be tried from. It keeps no more routes than that, so
// that a book with many figures still fits in about the search's room.
pub fn Guide.prepare(edit self, coding: C, family: Family, node_count: Int) {
  if node_count < nodes_per_routed_goal * @goals.size() { return }

  var jobs = List<[C.Goal]>()
  for own in @goals.tables {
    for part in own.entries.chunks(goals_per_job) { jobs.push(part) }
  }

  room = u32(node_count / family.groups.size)
  for group in family.groups {
    found = shards.gather<Route, [C.Goal]>(jobs, room, (parts, edit outbox) => {
      for goals in parts { add_routes(coding, goals, group, edit outbox) }
    })

    if found.has_overflowed() { return }
    @routes[group.id] = found
  }
}

simd fn add_routes<C: Coding>(
  coding: C,
  goals: [C.Goal],
  group: Group,
  edit outbox: Outbox<Route>,
) {
  for bit, move in group.moves {
    widest = coding.widest_after(move)
    steps.add_predecessors(coding, goals, move, edit outbox, (goal, earlier) => {
      sure = MoveSet(Int(coding.covers(goal, widest))) << bit
      Route { lineup: earlier.lineup(), possible: MoveSet(1) << bit, sure }
    })
  }
}

// Selects the steps by this group's moves that lead from these nodes into a goal.
pub simd fn Guide.select(
  self,
  coding: C,
  nodes: [C.Node],
  group: Group,
  edit selection: Selection<C>,
  edit checklist: Checklist,
) {
  edit unsure = checklist.unsure
  unsure.clear()
  if @routes.get(group.id) is some(routes) {
    edit hashes = checklist.hashes
    hashes.grow_to(nodes.size, 0)
    for i, node in nodes { hashes[i] = key_for(node.lineup()).key_hash() }

    selection.clear()
    routes.each_found(
      hashes[..nodes.size],
      i => key_for(nodes[i].lineup()),
      (i, _, route) => {
        selection.add(coding, nodes, i, group, route.possible)
        unsure.push(~route.sure)
      },
    )

    selection.apply_gates(coding, group)
  } else {
    selection.select_all(coding, nodes, group)
    unsure.grow_to(nodes.size, MoveSet.max_value())
  }

  for i, edit moves in selection.moves {
    unsure[i] &= moves
    moves ^= unsure[i]
  }

  @settle(coding, group, edit selection, edit checklist)
}

inline fn key_for(lineup: Lineup) -> Route { Route { lineup, possible: 0, sure: 0 } }

// Puts back in the selection each unsure move that does lead into a goal.
simd fn Guide.settle(
  self,
  coding: C,
  group: Group,
  edit selection: Selection<C>,
  edit checklist: Checklist,
) {
  edit hashes = checklist.hashes
  edit doubts = checklist.doubts
  starts = selection.starts
  var count: Size = 0
  steps.each_choice(group.twins, edit checklist.unsure, edit checklist.chosen, (twins, chosen) => {
    end = count + chosen.size
    hashes.grow_to(end, 0)
    doubts.grow_to(end, Doubt { start: 0, twins: 0 })
    move = group.moves[group.twins[twins].trailing_zeros()]
    hash_lineups(@filter, starts, chosen, move, edit hashes[count..end])
    count += shortlist(
      @filter,
      chosen,
      u16(twins),
      edit hashes[count..end],
      edit doubts[count..end],
    )
  })

  unsure = checklist.unsure
  @goals.each_found(
    hashes[..count],
    i => {
      Doubt { start, twins } = doubts[i]
      key_after(
        coding,
        starts[start],
        group.moves[(unsure[start] & group.twins[twins]).trailing_zeros()],
      )
    },
    (i, key, goal) => {
      Doubt { start, twins } = doubts[i]
      var left = unsure[start] & group.twins[twins], wanted = copy key
      loop {
        selection.moves[start] |= MoveSet(Int(coding.covers(goal, wanted))) << left.trailing_zeros()
        left &= left - 1
        if left == 0 { break }
        wanted = key_after(coding, starts[start], group.moves[left.trailing_zeros()])
      }
    },
  )
}

inline fn key_after<C: Coding>(coding: C, start: Start<C.Node>, move: Move) -> C.Goal {
  coding.key_of(coding.after(start.node, start.dancers, move).0)
}

// Works out the hash of the goal that each of these steps needs, and starts fetching its bits.
simd fn hash_lineups<N>(
  filter: Filter,
  starts: [Start<N>],
  chosen: [u16],
  move: Move,
  edit hashes: [u64],
) {
  require hashes.size == chosen.size

  for i, start in chosen {
    lineup = packed(shuffled(starts[start].dancers, move.shuffle.source))
    hashes[i] = lineup_hash(lineup, move.shuffle.to_shape)
    filter.prefetch(hashes[i])
  }
}

// Moves the hashes that get past the filter to the front, and returns how many there are.
simd fn shortlist(
  filter: Filter,
  chosen: [u16],
  twins: u16,
  edit hashes: [u64],
  edit doubts: [Doubt],
) -> Size {
  require hashes.size == chosen.size, doubts.size == chosen.size

  var count: Size = 0
  for i, start in chosen {
    hash = hashes[i]
    hashes[count] = hash
    doubts[count] = Doubt { start, twins }
    count += Int(filter.may_have(hash))
  }

  count
}
