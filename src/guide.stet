// Keeps a late layer within its stop's goals. Most steps lead to no goal, so each has to get past a
// quick test before its goal is looked up. That's a sieve if there are few goals, and otherwise a
// Bloom filter.
import parallel
import ./book { Beats }
import ./coding { Coding, Placed }
import ./moves { Family, MoveSet }
import ./position { lineup_hash, lineup_of, shuffled }
import ./shards { Outbox, Shards }
import ./sieve { Sieve }
import ./steps { Stepper }
import ./table { Entry, prefetch_distance }

// A sieve is worth making if the layer before has this many nodes for each goal.
const nodes_per_sifted_goal = 12

const filter_bits_per_goal = 8

pub type Guide<C: Coding> { goals: Shards<C.Goal>, sieves: Map<Beats, Sieve>, filter: List<u64> }

// The figures of one length, and how many nodes they'll be tried from.
pub data Approach { beats: Beats, family: read Family, nodes: Int }

// A step that got past the quick test, with the hash of the goal that it needs.
type Candidate { hash: u64, start: u16, move: u32 }

// Scratch space, which can be used for one block after another.
pub type Shortlist { candidates: List<Candidate>, guesses: List<u32> }

pub fn Shortlist.new() -> Shortlist { Shortlist { candidates: [], guesses: [] } }

pub fn Guide.new<C: Coding>(
  coding: C,
  take goals: Shards<C.Goal>,
  approaches: [Approach],
) -> Guide<C> {
  sifted = approaches.filter(approach => approach.nodes >= nodes_per_sifted_goal * goals.size())
  made =
    parallel.map(sifted, approach => (approach.beats, sieve_for(coding, goals, approach.family)))
  var sieves = Map<Beats, Sieve>()
  for (beats, sieve) in take made { sieves[beats] = sieve }
  Guide { filter: filter_for(goals), goals, sieves }
}

simd fn sieve_for<C: Coding>(coding: C, goals: Shards<C.Goal>, family: Family) -> Sieve {
  var sieve = Sieve.new(goals.size() * family.figure_count / 2)
  for own in goals.tables {
    for group in family.groups {
      for bit, move in group.moves {
        for goal in own.entries {
          (leads_there, earlier) = coding.before(goal, move)
          sieve.add(earlier.lineup(), MoveSet(Int(leads_there)) << bit)
        }
      }
    }
  }

  sieve
}

// Each shard has its own part of the filter, so they can be filled side by side.
fn filter_for<T: Entry + Plain>(goals: Shards<T>) -> List<u64> {
  per_shard = goals.size() * filter_bits_per_goal / (64 * goals.tables.size) + 1
  size = per_shard * goals.tables.size
  var filter = List.filled(size, u64(0))
  filter.parallel_chunks(per_shard, (first, edit words) => {
    for goal in goals.tables[first / per_shard].entries {
      hash = goal.key_hash()
      words[word_for(hash, size) - first] |= bits_for(hash)
    }
  })

  filter
}

inline fn word_for(hash: u64, size: Size) -> Int {
  Int(shards.by_shard_first(hash).mul_high(u64(size)))
}

inline fn bits_for(hash: u64) -> u64 {
  (u64(1) << Int(hash & 63)) | (u64(1) << Int((hash >> 40) & 63)) | (u64(1) << Int(hash >> 58))
}

// Adds each position that one of the family's moves leads to from these nodes, if it's in a goal.
pub simd fn Guide.add_successors(
  self,
  coding: C,
  nodes: [C.Node],
  beats: Beats,
  family: Family,
  edit stepper: Stepper<C>,
  edit shortlist: Shortlist,
  edit outbox: Outbox<C.Node>,
) {
  edit candidates = shortlist.candidates
  sieve = @sieves.get(beats)
  var count = 0
  stepper.each_move(coding, nodes, family, sieve, (move, starts, chosen) => {
    candidates.grow_to(count + chosen.size + prefetch_distance, Candidate {
      hash: 0,
      start: 0,
      move: 0,
    })

    source = copy move.shuffle.source
    shape = move.shuffle.to_shape
    id = move.id
    if sieve is none {
      for start in chosen {
        hash = lineup_hash(lineup_of(shuffled(starts[start].lanes, source)), shape)
        candidates[count] = Candidate { hash, start, move: id }
        count += Int(bits_for(hash) & ~@filter[word_for(hash, @filter.size)] == 0)
      }
    } else {
      for start in chosen {
        hash = lineup_hash(lineup_of(shuffled(starts[start].lanes, source)), shape)
        candidates[count] = Candidate { hash, start, move: id }
        count += 1
      }
    }
  })

  for candidate in candidates[..min(count, prefetch_distance)] {
    @goals.table_for(candidate.hash).prefetch(candidate.hash)
  }

  shortlist.guesses.grow_to(count, 0)
  for i in 0..count {
    later = candidates[i + prefetch_distance].hash
    @goals.table_for(later).prefetch(later)
    own = @goals.table_for(candidates[i].hash)
    guess = own.guess(candidates[i].hash)
    own.prefetch_entry(guess)
    shortlist.guesses[i] = guess
  }

  for i, candidate in candidates[..count] {
    start = stepper.starts[candidate.start]
    (node, hash) = coding.after(start.node, start.lanes, family.move(candidate.move))
    key = coding.key_of(node)
    own = @goals.table_for(candidate.hash)
    index = own.find_from(shortlist.guesses[i], key) else continue
    if coding.has(own.entries[index], node) { outbox.add(hash, node) }
  }
}
