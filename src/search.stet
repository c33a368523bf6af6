// Counts the dances that fit. Each stop in the music has a layer: the positions that the set can be
// in there, each with the number of ways to reach it. Dances that come to the same position share
// all the work after it.
//
// Layers grow with each figure, so the search works from both ends. It adds a layer after the
// opening or goals before the finish, whichever is less work, until the two meet. The layers from
// there on keep only the positions that are in their stop's goals.
import ./book { Beats, Book }
import ./goals { Goal }
import ./position { Position }
import ./repertoire { Repertoire }
import ./schedule { Link, Stop }
import ./shuffle { Shuffle }
import ./table { Entry, Table, mix }

// A block's successors stay in the cache while they're sorted out.
const block_size = 512

const prefetch_distance = 16

// A count stops here, and then means "at least this many".
pub const too_many = u64.max_value()

pub data Node { position: Position, ways: u64 }

pub Node is Entry {
  fn key_hash(self) -> u64 {
    Position { lanes, waits, shape } = @position
    mix(
      mix(lanes.load_le64(0), lanes.load_le64(8)) ^ u64(shape),
      mix(waits.load_le64(0), waits.load_le64(8)),
    )
  }

  fn has_same_key(self, other: Node) -> Bool { @position == other.position }
  fn merge(edit self, other: Node) { @ways = @ways.saturating_add(other.ways) }
}

// A run of one layer's entries, and the length of the figures to try on them.
pub data Block { link: Link, start: Size, end: Size }

pub type Search {
  pub readonly shuffles: Map<Beats, List<Shuffle>>,
  pub readonly stops: List<Stop>,
  pub readonly layers: List<List<Node>>,  // The last has only positions that are at the finish.
}

pub fn Search.run(book: Book) -> Search {
  Repertoire { opening, finish, shuffles } = Repertoire.of(book)
  by_length = shuffles.group_by(made => made.beats)
  var search = Search {
    stops: schedule.stops(book.phrases, by_length.keys()),
    shuffles: by_length,
    layers: [[Node { position: opening, ways: 1 }]],
  }

  // The last of these is for the earliest stop that has any.
  var goal_sets: List<Table<Goal>> = [Table.new()]
  goal_sets[0].add_all([finish])
  while search.layers.size + goal_sets.size < search.stops.size {
    forward = search.blocks_before(search.layers.size)
    backward = search.blocks_after(goal_sets)
    if search.work_in(forward) <= search.work_in(backward) {
      search.advance(forward, none)
    } else {
      goal_sets.push(search.retreat(backward, goal_sets))
    }
  }

  while goal_sets.pop() is some(guide) {
    search.advance(search.blocks_before(search.layers.size), guide)
  }

  search
}

pub fn Search.dance_count(self) -> u64 {
  var total: u64 = 0
  for node in @layers[@layers.size - 1] { total = total.saturating_add(node.ways) }
  total
}

// Divides up the positions from which one figure leads to this stop.
pub fn Search.blocks_before(self, stop: Size) -> List<Block> {
  @stops[stop].earlier.flat_map(link => blocks_of(link, @layers[link.stop].size))
}

// Divides up the goals that are one figure on from the latest stop that has none yet.
fn Search.blocks_after(self, goal_sets: [Table<Goal>]) -> List<Block> {
  last = @stops.size - 1
  @stops[last - goal_sets.size].later.flat_map(link => {
    blocks_of(link, goal_sets[last - link.stop].entries.size)
  })
}

fn blocks_of(link: Link, size: Size) -> List<Block> {
  List.filled_by(size.ceil_div(block_size), i => {
    Block { link, start: i * block_size, end: min((i + 1) * block_size, size) }
  })
}

// Returns how many shuffles these blocks will try.
fn Search.work_in(self, blocks: [Block]) -> Int {
  blocks.sum(block => (block.end - block.start) * @shuffles[block.link.beats].size)
}

// Adds the next stop's layer.
fn Search.advance(edit self, blocks: [Block], guide: Table<Goal>?) {
  var layer = Table<Node>.new(), found = List<Node>()
  for block in blocks {
    found.clear()
    nodes = @layers[block.link.stop][block.start..block.end]
    add_successors(nodes, @shuffles[block.link.beats], edit found)
    if guide is some(wanted) { keep_within(wanted, edit found) }
    layer.add_all(found)
  }

  @layers.push(layer.entries)
}

// Returns the goals for one stop further from the finish.
fn Search.retreat(self, blocks: [Block], goal_sets: [Table<Goal>]) -> Table<Goal> {
  var earlier = Table<Goal>.new(), found = List<Goal>()
  for block in blocks {
    found.clear()
    later = goal_sets[@stops.size - 1 - block.link.stop].entries[block.start..block.end]
    add_predecessors(later, @shuffles[block.link.beats], edit found)
    earlier.add_all(found)
  }

  earlier
}

simd fn keep_within(guide: Table<Goal>, edit found: List<Node>) {
  var kept = 0
  for i in 0..found.size {
    if found.get(i + prefetch_distance) is some(later) {
      guide.prefetch(goals.key_of(later.position))
    }

    if goals.includes(guide, found[i].position) {
      found[kept] = found[i]
      kept += 1
    }
  }

  found.truncate(kept)
}

simd fn add_successors(nodes: [Node], shuffles: [Shuffle], edit found: List<Node>) {
  for made in shuffles {
    for node in nodes {
      if made.after(node.position) is some(position) {
        found.push(Node { position, ways: node.ways })
      }
    }
  }
}

simd fn add_predecessors(later: [Goal], shuffles: [Shuffle], edit found: List<Goal>) {
  for made in shuffles {
    for goal in later {
      if made.before(goal) is some(earlier) { found.push(earlier) }
    }
  }
}
