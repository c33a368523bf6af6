// Counts the dances that fit. Each stop in the music has a layer: the positions that the set can be
// in there, each with the number of ways to reach it. Dances that come to the same position share
// all the work after it.
import ./book { Beats, Book }
import ./position { Goal, Position }
import ./repertoire { Repertoire }
import ./schedule { Link, Stop }
import ./shuffle { Shuffle }
import ./table { Entry, Table, mix }

// A block's successors stay in the cache while they're sorted out.
const block_size = 512

// A count stops here, and then means "at least this many".
pub const too_many = u64.max_value()

pub data Node { position: Position, ways: u64 }

pub Node is Entry {
  fn key_hash(self) -> u64 {
    Position { lanes, waits, shape } = @position
    mix(
      mix(lanes.load_le64(0), lanes.load_le64(8)) ^ u64(shape),
      mix(waits.load_le64(0), waits.load_le64(8)),
    )
  }

  fn has_same_key(self, other: Node) -> Bool { @position == other.position }
  fn merge(edit self, other: Node) { @ways = @ways.saturating_add(other.ways) }
}

// A run of one layer's entries, and the length of the figures to try on them.
pub data Block { link: Link, start: Size, end: Size }

pub type Search {
  pub readonly shuffles: Map<Beats, List<Shuffle>>,
  pub readonly stops: List<Stop>,
  pub readonly layers: List<List<Node>>,  // The last has only positions that are at the finish.
}

pub fn Search.run(book: Book) -> Search {
  Repertoire { opening, finish, shuffles } = Repertoire.of(book)
  by_length = shuffles.group_by(made => made.beats)
  var search = Search {
    stops: schedule.stops(book.phrases, by_length.keys()),
    shuffles: by_length,
    layers: [[Node { position: opening, ways: 1 }]],
  }

  while search.layers.size < search.stops.size { search.advance() }
  search.layers[search.layers.size - 1].retain(node => finish.has(node.position))
  search
}

pub fn Search.dance_count(self) -> u64 {
  var total: u64 = 0
  for node in @layers[@layers.size - 1] { total = total.saturating_add(node.ways) }
  total
}

// Divides up the positions from which one figure leads to this stop.
pub fn Search.blocks_before(self, stop: Size) -> List<Block> {
  var blocks = List<Block>()
  for link in @stops[stop].earlier {
    size = @layers[link.stop].size
    for start in 0..size by block_size {
      blocks.push(Block { link, start, end: min(start + block_size, size) })
    }
  }

  blocks
}

// Adds the next stop's layer.
fn Search.advance(edit self) {
  var layer = Table<Node>.new(), found = List<Node>()
  for block in @blocks_before(@layers.size) {
    found.clear()
    nodes = @layers[block.link.stop][block.start..block.end]
    add_successors(nodes, @shuffles[block.link.beats], edit found)
    layer.add_all(found)
  }

  @layers.push(layer.entries)
}

simd fn add_successors(nodes: [Node], shuffles: [Shuffle], edit found: List<Node>) {
  for made in shuffles {
    for node in nodes {
      if made.after(node.position) is some(position) {
        found.push(Node { position, ways: node.ways })
      }
    }
  }
}
