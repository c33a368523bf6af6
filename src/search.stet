// Counts the dances that fit. Each stop in the music has a layer: the positions that the set can be
// in there, each with the number of ways to reach it. Dances that come to the same position share
// all the work after it.
//
// Layers grow with each figure, so the search works from both ends. It adds a layer after the
// opening or goals before the finish, whichever is less work, until the two meet. The layers from
// there on keep only the positions that are in their stop's goals.
//
// If there are more positions than it has room for, it goes on with a random part of them.
import random { Rng }
import ./book { Beats, Book }
import ./goals { Goal }
import ./position { Position }
import ./repertoire { Repertoire }
import ./schedule { Link, Stop }
import ./shuffle { Shuffle }
import ./table { Entry, Table, mix }

// A block's successors stay in the cache while they're sorted out.
const block_size = 512

// At 48 to 64 bytes for each position or goal, this is about a gigabyte.
pub const default_room: u32 = 16_000_000

const prefetch_distance = 16

// A count stops here, and then means "at least this many".
pub const too_many = u64.max_value()

pub data Node { position: Position, ways: u64 }

pub Node is Entry {
  fn key_hash(self) -> u64 {
    Position { lanes, waits, shape } = @position
    mix(
      mix(lanes.load_le64(0), lanes.load_le64(8)) ^ u64(shape),
      mix(waits.load_le64(0), waits.load_le64(8)),
    )
  }

  fn has_same_key(self, other: Node) -> Bool { @position == other.position }
  fn merge(edit self, other: Node) { @ways = @ways.saturating_add(other.ways) }
}

// A run of one layer's entries, and the length of the figures to try on them.
pub data Block { link: Link, start: Size, end: Size }

pub type Search {
  pub readonly shuffles: Map<Beats, List<Shuffle>>,
  pub readonly stops: List<Stop>,
  pub readonly layers: List<List<Node>>,  // The last has only positions that are at the finish.
  pub readonly is_cut_short: Bool,        // If so, there may be more dances than were counted.
  room: Int,                              // how many more positions and goals it may keep
  rng: Rng,
}

pub fn Search.run(book: Book, room: u32 = default_room, seed: Int = 1) -> Search {
  Repertoire { opening, finish, shuffles } = Repertoire.of(book)
  by_length = shuffles.group_by(made => made.beats)
  var search = Search {
    stops: schedule.stops(book.phrases, by_length.keys()),
    shuffles: by_length,
    layers: [[Node { position: opening, ways: 1 }]],
    is_cut_short: false,
    room,
    rng: random.new(seed),
  }

  // Layers that are kept within goals tend to be small, but they need some room saved for them.
  saved = Int(room) / 4
  search.room -= saved

  // The last of these is for the earliest stop that has any.
  var goal_sets: List<Table<Goal>> = [Table.new(1)]
  goal_sets[0].add_all([finish])
  for gap in reverse 1..search.stops.size - 1 {
    forward = search.blocks_before(search.layers.size)
    backward = search.blocks_after(goal_sets)
    if search.work_in(forward) <= search.work_in(backward) {
      search.advance(forward, none, search.share_of_room(gap))
    } else {
      goal_sets.push(search.retreat(backward, goal_sets, search.share_of_room(gap)))
    }
  }

  search.room += saved
  while goal_sets.pop() is some(guide) {
    share = search.share_of_room(goal_sets.size + 1)
    search.advance(search.blocks_before(search.layers.size), guide, share)
    search.room += guide.entries.size
  }

  search
}

pub fn Search.dance_count(self) -> u64 {
  var total: u64 = 0
  for node in @layers[@layers.size - 1] { total = total.saturating_add(node.ways) }
  total
}

// Divides up the positions from which one figure leads to this stop.
pub fn Search.blocks_before(self, stop: Size) -> List<Block> {
  @stops[stop].earlier.flat_map(link => blocks_of(link, @layers[link.stop].size))
}

// Divides up the goals that are one figure on from the latest stop that has none yet.
fn Search.blocks_after(self, goal_sets: [Table<Goal>]) -> List<Block> {
  last = @stops.size - 1
  @stops[last - goal_sets.size].later.flat_map(link => {
    blocks_of(link, goal_sets[last - link.stop].entries.size)
  })
}

fn blocks_of(link: Link, size: Size) -> List<Block> {
  List.filled_by(size.ceil_div(block_size), i => {
    Block { link, start: i * block_size, end: min((i + 1) * block_size, size) }
  })
}

// Returns how many shuffles these blocks will try.
fn Search.work_in(self, blocks: [Block]) -> Int {
  blocks.sum(block => (block.end - block.start) * @shuffles[block.link.beats].size)
}

// What a small layer doesn't use is left for the larger ones after it. Every layer gets some room.
fn Search.share_of_room(self, layers_left: Size) -> u32 { u32(max(@room / layers_left, 1)) }

// Adds the next stop's layer.
fn Search.advance(edit self, take blocks: List<Block>, guide: Table<Goal>?, room: u32) {
  @rng.shuffle(edit blocks)
  layer = gather<Node>(blocks, room, (block, edit found) => {
    nodes = @layers[block.link.stop][block.start..block.end]
    add_successors(nodes, @shuffles[block.link.beats], edit found)
    if guide is some(wanted) { keep_within(wanted, edit found) }
  })

  @account_for(layer)
  @layers.push(layer.entries)
}

// Returns the goals for one stop further from the finish.
fn Search.retreat(
  edit self,
  take blocks: List<Block>,
  goal_sets: [Table<Goal>],
  room: u32,
) -> Table<Goal> {
  @rng.shuffle(edit blocks)
  earlier = gather<Goal>(blocks, room, (block, edit found) => {
    later = goal_sets[@stops.size - 1 - block.link.stop].entries[block.start..block.end]
    add_predecessors(later, @shuffles[block.link.beats], edit found)
  })

  @account_for(earlier)
  earlier
}

fn Search.account_for<T: Entry + Plain>(edit self, kept: Table<T>) {
  @room -= kept.entries.size
  if kept.has_overflowed { @is_cut_short = true }
}

// Merges what `expand` finds in each block, until there's no room for more.
fn gather<T: Entry + Plain>(
  blocks: [Block],
  room: u32,
  expand: fn(Block, edit List<T>),
) -> Table<T> {
  var gathered = Table<T>.new(room), found = List<T>()
  for block in blocks {
    found.clear()
    expand(block, edit found)
    gathered.add_all(found)
    if gathered.has_overflowed { break }
  }

  gathered
}

simd fn keep_within(guide: Table<Goal>, edit found: List<Node>) {
  var kept = 0
  for i in 0..found.size {
    if found.get(i + prefetch_distance) is some(later) {
      guide.prefetch(goals.key_of(later.position))
    }

    if goals.includes(guide, found[i].position) {
      found[kept] = found[i]
      kept += 1
    }
  }

  found.truncate(kept)
}

simd fn add_successors(nodes: [Node], shuffles: [Shuffle], edit found: List<Node>) {
  for made in shuffles {
    for node in nodes {
      if made.after(node.position) is some(position) {
        found.push(Node { position, ways: node.ways })
      }
    }
  }
}

simd fn add_predecessors(later: [Goal], shuffles: [Shuffle], edit found: List<Goal>) {
  for made in shuffles {
    for goal in later {
      if made.before(goal) is some(earlier) { found.push(earlier) }
    }
  }
}
