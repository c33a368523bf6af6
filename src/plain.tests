// The plain version of the search, with Maps on one core. It fixes which positions are kept when
// room runs out, and the order of each layer, and so which cards a seed gives.
import random { Rng }
import ./book { Beats, Book }
import ./goals { Goal }
import ./position { Position, Row, ShapeId }
import ./repertoire { Repertoire }
import ./schedule { Link, Stop }
import ./shuffle { Shuffle }

// Both have a Map for each shard.
type Layer = List<Map<Position, u64>>
type Goals = List<Map<(Row, ShapeId), Goal>>

pub data PlainBlock { link: Link, shard: Size, start: Size, end: Size }

pub data PlainSearch {
  shuffles: Map<Beats, List<Shuffle>>,
  stops: List<Stop>,
  layers: List<Layer>,
  goal_sets: Map<Int, Goals>,  // by stop
  is_cut_short: Bool,
  room: Int,
  rng: Rng,
}

pub fn PlainSearch.run(book: Book, room: u32, seed: Int) -> PlainSearch {
  Repertoire { opening, finish, shuffles } = Repertoire.of(book)
  by_length = shuffles.group_by(made => made.beats)
  stops = schedule.stops(book.phrases, by_length.keys())
  saved = Int(room) / 4
  var search = PlainSearch {
    shuffles: by_length,
    stops,
    layers: [[Map.of_pairs([(opening, u64(1))])]],
    goal_sets: Map(),
    is_cut_short: false,
    room: Int(room) - saved,
    rng: random.new(seed),
  }

  var late = stops.size - 1
  search.goal_sets[late] = [Map.of_pairs([(lineup(finish.lanes, finish.shape), finish)])]
  while search.layers.size < late {
    share = max(search.room / (late - search.layers.size), 1)
    forward = search.blocks_before(search.layers.size)
    backward = stops[late - 1].later.flat_map(link => {
      search.blocks_of(link, search.goal_sets[link.stop].map(own => own.size))
    })

    if search.work_in(forward) <= search.work_in(backward) {
      search.advance(forward, share)
    } else {
      late -= 1
      search.retreat(late, backward, share)
    }
  }

  search.room += saved
  for stop in late..stops.size {
    search.advance(search.blocks_before(stop), max(search.room / (stops.size - stop), 1))
    search.room += search.goal_sets[stop].sum(own => own.size)
  }

  search
}

// Returns the positions at this stop and the ways to reach each, one shard after another.
pub fn PlainSearch.nodes_at(self, stop: Size) -> List<(Position, u64)> {
  @layers[stop].flat_map(own => own.map((position, ways) => (position, ways)))
}

pub fn PlainSearch.blocks_before(self, stop: Size) -> List<PlainBlock> {
  @stops[stop].earlier.flat_map(link => @blocks_of(link, @layers[link.stop].map(own => own.size)))
}

fn PlainSearch.blocks_of(self, link: Link, sizes: [Int]) -> List<PlainBlock> {
  step = 8192.ceil_div(@shuffles[link.beats].size)
  var blocks = List<PlainBlock>()
  for shard, size in sizes {
    for start in 0..size by step {
      blocks.push(PlainBlock { link, shard, start, end: min(start + step, size) })
    }
  }

  blocks
}

fn PlainSearch.work_in(self, blocks: [PlainBlock]) -> Int {
  blocks.sum(block => (block.end - block.start) * @shuffles[block.link.beats].size)
}

// Returns each figure that can be danced from each of the block's positions, with where it leads
// and the ways to reach its start.
pub fn PlainSearch.steps_from(self, block: PlainBlock) -> List<(Position, Size, Position, u64)> {
  own = @layers[block.link.stop][block.shard]
  var steps = List<(Position, Size, Position, u64)>()
  for made in @shuffles[block.link.beats] {
    for i in block.start..block.end {
      before = own.key_at(i)
      if position_after(made, before) is some(after) {
        steps.push((before, made.figure, after, own[before]))
      }
    }
  }

  steps
}

fn PlainSearch.advance(edit self, take blocks: List<PlainBlock>, room: Int) {
  @rng.shuffle(edit blocks)
  var layer: Layer = List.filled(shard_count(blocks, room), Map()), is_full = false
  for round in blocks.chunks(16) {
    if is_full { break }
    for (_, _, after, ways) in round.flat_map(block => @steps_from(block)) {
      if @goal_sets.get(@layers.size) is some(guide) and not includes(guide, after) { continue }
      own_room = room / layer.size
      edit own = layer[shard_of(position_hash(after), layer.size)]
      if own.has(after) or own.size < own_room {
        own[after] = ways.saturating_add(own.get(after) else 0)
      } else {
        is_full = true
      }
    }
  }

  @room -= layer.sum(own => own.size)
  if is_full { @is_cut_short = true }
  @layers.push(layer)
}

fn PlainSearch.goals_from(self, block: PlainBlock) -> List<Goal> {
  own = @goal_sets[block.link.stop][block.shard]
  later = List.filled_by(block.end - block.start, i => own[own.key_at(block.start + i)])
  @shuffles[block.link.beats].flat_map(made => later.filter_map(goal => made.before(goal)))
}

fn PlainSearch.retreat(edit self, stop: Int, take blocks: List<PlainBlock>, room: Int) {
  @rng.shuffle(edit blocks)
  var found: Goals = List.filled(shard_count(blocks, room), Map()), is_full = false
  for round in blocks.chunks(16) {
    if is_full { break }
    for goal in round.flat_map(block => @goals_from(block)) {
      key = lineup(goal.lanes, goal.shape)
      own_room = room / found.size
      edit own = found[shard_of(lineup_hash(key), found.size)]
      if own.has(key) or own.size < own_room {
        edit merged = own.get_or_insert(key, goal)
        for k in 0..16 {
          merged.lanes[k] |= goal.lanes[k]
          merged.patience[k] = max(merged.patience[k], goal.patience[k])
        }
      } else {
        is_full = true
      }
    }
  }

  @room -= found.sum(own => own.size)
  if is_full { @is_cut_short = true }
  @goal_sets[stop] = found
}

// Returns none if the figure can't start from here, or would keep someone waiting too long.
pub fn position_after(made: Shuffle, before: Position) -> Position? {
  if not made.suits(before) or not made.gates.any(gate => gate.admits(before.lanes)) { return none }
  made.apply(before)
}

pub fn is_within(position: Position, goal: Goal) -> Bool {
  for k, lane in position.lanes {
    has_facing = lane & ~goal.lanes[k] == 0
    if not has_facing or position.waits[k] > goal.patience[k] { return false }
  }

  lineup(position.lanes, position.shape) == lineup(goal.lanes, goal.shape)
}

fn includes(guide: Goals, position: Position) -> Bool {
  key = lineup(position.lanes, position.shape)
  guide[shard_of(lineup_hash(key), guide.size)].get(key) is some(goal) and is_within(position, goal)
}

fn lineup(lanes: Row, shape: ShapeId) -> (Row, ShapeId) {
  var dancers = copy lanes
  for edit lane in dancers { lane &= 15 }
  (dancers, shape)
}

fn shard_count(blocks: [PlainBlock], room: Int) -> Int {
  if blocks.size >= 16 and room >= 16_384 { 16 } else { 1 }
}

fn shard_of(hash: u64, count: Int) -> Int { Int(hash >> 32) % count }

fn lineup_hash(key: (Row, ShapeId)) -> u64 {
  mix(key.0.load_le64(0) | (key.0.load_le64(8) << 4), u64(key.1))
}

fn position_hash(position: Position) -> u64 {
  Position { lanes, waits, shape } = position
  mix(
    mix(lanes.load_le64(0), lanes.load_le64(8)) ^ u64(shape),
    mix(waits.load_le64(0), waits.load_le64(8)),
  )
}

fn mix(a: u64, b: u64) -> u64 {
  x = a ^ 0x9e37_79b9_7f4a_7c15
  y = b ^ 0xd6e8_feb8_6659_fd93
  (x *% y) ^ x.mul_high(y)
}
