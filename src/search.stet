// Counts the dances that fit. Each stop in the music has a layer: the positions that the set can be
// in there, each with the number of ways to reach it. Dances that come to the same position share
// all the work after it.
//
// Layers grow with each figure, so the search works from both ends. It adds a layer after the
// opening or goals before the finish, whichever is less work, until the two meet. The layers from
// there on keep only the positions that are in their stop's goals.
//
// If there are more positions than it has room for, it goes on with a random part of them.
part proofs/search

import random { Rng }
import ./coding { Coding, Counted, Step, is_coding_for, is_lawful, knows }
import ./guide { Checklist, Guide, is_in_goals }
import ./moves { Family, Group, Move }
import ./plan { Plan }
import ./position { Position }
import ./schedule { Link }
import ./shards { Finder, Outbox, Shards }
import ./steps { Selection, has_goal, has_node, has_sent }
import ./table { Entry }

// A block has about this many pairs of an entry and a figure. Blocks are taken in a random order,
// so this decides which cards a seed gives.
const block_work = 8192

// At 18 to 31 bytes for each position or goal, this is about 400 MB. The wide coding takes twice
// that.
pub const default_room: u32 = 16_000_000

// A count stops here, and then means "at least this many".
pub const too_many = u64.max_value()

// A run of one shard's entries, and the length of the figures to try on them.
pub data Block { link: Link, shard: Size, start: Size, end: Size }

pub type Search<C: Coding> {
  pub readonly plan: Plan,
  pub readonly coding: C,

  // A layer has a list of nodes for each of its shards. The last has only those at the finish.
  pub readonly layers: List<List<List<C.Node>>>,
  pub readonly is_cut_short: Bool,  // If so, there may be more dances than were counted.
  room: Int,                        // how many more positions and goals it may keep
  rng: Rng,
}

pub fn Search.run<C: Coding>(take plan: Plan, take coding: C, room: u32, seed: Int) -> Search<C> {
  proved require plan.is_well_formed() and is_coding_for(coding, plan)
  claim if plan.has_dance() { result.is_cut_short or result.has_ending() }

  spec (given_plan, given_coding) = (plan, coding)
  var search = Search<C> {
    plan,
    layers: [[[coding.opening()]]],
    coding,
    is_cut_short: false,
    room,
    rng: random.new(seed),
  }

  // Layers that are kept within goals tend to be small, but they need some room saved for them.
  saved = Int(room) / 4
  search.room -= saved

  // The last of these is for the earliest stop that has any.
  var goal_sets: List<Shards<C.Goal>> = [shards.only(search.coding.finish())]
  proof starts_whole(search, goal_sets)
  for gap in reverse 1..search.plan.stops.size - 1 {
    invariant search.layers.size >= 1
      and goal_sets.size >= 1
      and search.layers.size + goal_sets.size + gap == given_plan.stops.size + 1

    // Until room runs out, the layers and the goals have every position that a dance goes through.
    invariant search.is_cut_short
      or (search.has_all_layers() and are_all_goals(given_plan, given_coding, goal_sets))

    forward = search.blocks_before(search.layers.size)
    backward = search.blocks_after(goal_sets)
    spec (earlier, earlier_sets, blocks) = (search, goal_sets, (forward, backward))
    if search.work_in(forward) <= search.work_in(backward) {
      search.advance(forward, none, search.share_of_room(gap))
      proof one_more_layer(earlier, search, blocks.0, none)
    } else {
      goal_sets.push(search.retreat(backward, goal_sets, search.share_of_room(gap)))
      proof one_more_goal_set(earlier, search, blocks.1, earlier_sets, goal_sets)
    }
  }

  search.room += saved
  while goal_sets.pop() is some(goals) {
    invariant search.layers.size >= 1
      and search.layers.size + goal_sets.size == given_plan.stops.size
    invariant search.is_cut_short
      or (search.has_all_layers() and are_all_goals(given_plan, given_coding, goal_sets))

    share = search.share_of_room(goal_sets.size + 1)
    freed = goals.size()
    guide = search.guide_to(goals)
    blocks = search.blocks_before(search.layers.size)
    spec (earlier, given) = (search, (blocks, guide))
    search.advance(blocks, guide, share)
    proof one_more_layer(earlier, search, given.0, given.1)
    search.room += freed
  }

  proof has_an_ending(search)
  search
}

// Some dance was counted.
pub spec fn Search.has_ending(self) -> Bool {
  @layers.last() is some(layer) and any nodes in layer {
    any node in nodes { node.ways() > 0 }
  }
}

// Returns each shard's nodes at the finish.
pub fn Search.endings(self) -> [List<C.Node>] { @layers[@layers.size - 1] }

pub inline fn Search.nodes_in(self, block: Block) -> [C.Node] {
  @layers[block.link.stop][block.shard][block.start..block.end]
}

pub fn Search.dance_count(self) -> u64 {
  claim if @has_ending() { result > 0 }

  var total: u64 = 0
  for nodes in @endings() {
    for node in nodes { total = total.saturating_add(node.ways()) }
  }

  total
}

// Divides up the positions from which one figure leads to this stop.
fn Search.blocks_before(self, stop: Size) -> List<Block> {
  claim @are_blocks_before(result, stop)

  @plan.stops[stop].earlier.flat_map(link => @runs_from(link, @block_size(link)))
}

// Divides the layer that a link comes from into runs of this size.
pub fn Search.runs_from(self, link: Link, size: Size) -> List<Block> {
  claim @layers.get(link.stop) is some(layer)
    and every shard, nodes in layer { are_covered(result, link, shard, nodes.size, nodes.size) }

  runs_of(link, @layers[link.stop].map(nodes => nodes.size), size)
}

// Divides up the goals that are one figure on from the latest stop that has none yet.
fn Search.blocks_after(self, goal_sets: [Shards<C.Goal>]) -> List<Block> {
  claim are_blocks_after(@plan, result, goal_sets)

  last = @plan.stops.size - 1
  @plan.stops[last - goal_sets.size].later.flat_map(link => {
    runs_of(
      link,
      goal_sets[last - link.stop].tables.map(own => own.entries.size),
      @block_size(link),
    )
  })
}

pub fn Search.block_size(self, link: Link) -> Size {
  block_work.ceil_div(@plan.families[link.beats].figure_count)
}

fn runs_of(link: Link, shard_sizes: [Int], step: Size) -> List<Block> {
  claim every shard, size in shard_sizes { are_covered(result, link, shard, size, size) }

  var blocks = List<Block>()
  for shard, size in shard_sizes {
    for start in 0..size by step {
      blocks.push(Block { link, shard, start, end: min(start + step, size) })
    }
  }

  blocks
}

// Returns how many pairs of an entry and a figure these blocks have.
fn Search.work_in(self, blocks: [Block]) -> Int {
  blocks.sum(block => (block.end - block.start) * @plan.families[block.link.beats].figure_count)
}

// What a small layer doesn't use is left for the larger ones after it. Every layer gets some room.
fn Search.share_of_room(self, layers_left: Size) -> u32 { u32(max(@room / layers_left, 1)) }

// Takes the next stop's goals.
fn Search.guide_to(self, take goals: Shards<C.Goal>) -> Guide<C> {
  proved require @plan.is_well_formed() and is_coding_for(@coding, @plan)
  claim identical(result.goals, goals)
    and every group in @plan.groups() { result.is_ready_for(@coding, group) }

  spec given = goals
  var guide = Guide<C>.new(goals)
  for link in @plan.stops[@layers.size].earlier {
    invariant identical(guide.goals, given)
      and every group in @plan.groups() { guide.is_ready_for(@coding, group) }

    proof groups_are_planned(@plan)
    node_count = @layers[link.stop].sum(nodes => nodes.size)
    guide.prepare(@coding, @plan.families[link.beats], node_count)
  }

  guide
}

// Adds the next stop's layer.
fn Search.advance(edit self, take blocks: List<Block>, guide: Guide<C>?, room: u32) {
  claim @has_same_plan(old self)
    and @layers.size == (old @layers).size + 1
    and identical(@layers[..@layers.size - 1], old @layers)
  claim @is_cut_short or every block in blocks {
    every position: Position {
      if (old self).leads_from(block, guide, position) { @has_position(@layers.size - 1, position) }
    }
  }

  @rng.shuffle(edit blocks)
  finder = Advance<C> { search: self, guide }
  layer = shards.gather(finder, blocks, room)
  proof nodes_are_kept(finder, blocks, layer)
  @account_for(layer)
  @layers.push(layer.into_entries())
}

// Finds the nodes that one figure leads to from each block. With a guide, those have to be in
// goals.
type Advance<C: Coding> { search: read Search<C>, guide: read Guide<C>? }

Advance<C: Coding> is Finder {
  Job = Block
  Found = C.Node
  Item = Position

  spec fn is_for(self, _hash: u64, node: C.Node, position: Position) -> Bool {
    @search.coding.is_at(node, position)
  }

  spec fn is_due(self, block: Block, position: Position) -> Bool {
    @search.leads_from(block, @guide, position)
  }

  fn find(self, blocks: [Block], edit outbox: Outbox<C.Node>) {
    var selection = Selection<C>.new(), checklist = Checklist.new()
    for done, block in blocks {
      invariant outbox.extends(old outbox) and shards.are_done(self, blocks[..done], outbox)

      nodes = @search.nodes_in(block)
      family = @search.plan.families[block.link.beats]
      @add_successors(nodes, family, edit selection, edit checklist, edit outbox)
    }
  }
}

inline fn Advance.add_successors(
  self,
  nodes: [C.Node],
  family: Family,
  edit selection: Selection<C>,
  edit checklist: Checklist,
  edit outbox: Outbox<C.Node>,
) {
  claim outbox.extends(old outbox)
    and has_successors(@search.coding, nodes, family.groups, @guide, outbox)

  coding = @search.coding
  for done, group in family.groups {
    invariant outbox.extends(old outbox)
      and has_successors(coding, nodes, family.groups[..done], @guide, outbox)

    if @guide is some(guide) {
      guide.select(coding, nodes, group, edit selection, edit checklist)
    } else {
      selection.select_all(coding, nodes, group)
    }

    selection.add_successors(coding, group, edit outbox)
  }
}

// Returns the goals for one stop further from the finish.
fn Search.retreat(
  edit self,
  take blocks: List<Block>,
  goal_sets: [Shards<C.Goal>],
  room: u32,
) -> Shards<C.Goal> {
  claim @has_same_plan(old self) and identical(@layers, old @layers)
  claim @is_cut_short or every block in blocks {
    every position: Position {
      if leads_into(@plan, @coding, goal_sets, block, position) {
        is_in_goals(@coding, result, position)
      }
    }
  }

  @rng.shuffle(edit blocks)
  finder = Retreat<C> { plan: @plan, coding: @coding, goal_sets }
  earlier = shards.gather(finder, blocks, room)
  proof goals_are_kept(finder, blocks, earlier)
  @account_for(earlier)
  earlier
}

// Finds the goals from which one figure leads into each block's.
type Retreat<C: Coding> { plan: read Plan, coding: read C, goal_sets: [Shards<C.Goal>] }

Retreat<C: Coding> is Finder {
  Job = Block
  Found = C.Goal
  Item = Position

  spec fn is_for(self, hash: u64, goal: C.Goal, position: Position) -> Bool {
    hash == C.Goal.hash_of(goal.key()) and @coding.has(goal, position)
  }

  spec fn is_due(self, block: Block, position: Position) -> Bool {
    leads_into(@plan, @coding, @goal_sets, block, position)
  }

  fn find(self, blocks: [Block], edit outbox: Outbox<C.Goal>) {
    for done, block in blocks {
      invariant outbox.extends(old outbox) and shards.are_done(self, blocks[..done], outbox)

      later = @goal_sets[@plan.stops.size - 1 - block.link.stop].tables[block.shard].entries
      add_predecessors(
        @coding,
        later[block.start..block.end],
        @plan.families[block.link.beats],
        edit outbox,
      )
    }
  }
}

fn Search.account_for<C: Coding, T: Entry + Plain>(edit self, kept: Shards<T>) {
  claim @has_same_plan(old self)
    and identical(@layers, old @layers)
    and (@is_cut_short or not kept.has_overflowed())

  @room -= kept.size()
  if kept.has_overflowed() { @is_cut_short = true }
}

simd fn add_predecessors<C: Coding>(
  coding: C,
  later: [C.Goal],
  family: Family,
  edit outbox: Outbox<C.Goal>,
) {
  claim outbox.extends(old outbox)
    and every group in family.groups { has_predecessors(coding, later, group.moves, outbox) }

  for group in family.groups {
    spec earlier_outbox = outbox
    for bit, move in group.moves {
      invariant outbox.extends(earlier_outbox)
        and has_predecessors(coding, later, group.moves[..bit], outbox)

      steps.add_predecessors(coding, later, move, edit outbox, (_, earlier) => earlier)
    }
  }
}
