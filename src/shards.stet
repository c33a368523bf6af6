// A large table in several shards, so that all cores can fill it without a lock. Each round has two
// phases. First some jobs each sort what they find by the shard that it belongs to, and then each
// shard takes in what's meant for it. The result is the same on any number of cores.
import ./table { Entry, Table }

const shard_count = 16
const jobs_per_round = 16

// With less room than this, one shard could fill up long before the others.
const min_sharded_room = 1024 * shard_count

// The number of tables is a power of two.
pub type Shards<T: Entry + Plain> { pub readonly tables: List<Table<T>> }

type Outbox<T> { found: List<T>, by_shard: List<List<T>> }

// Merges the entries that `run` adds for each job, until there's no room for more.
pub fn gather<T: Entry + Plain, J>(
  jobs: [J],
  room: u32,
  run: pure fn(J, edit List<T>),
) -> Shards<T> {
  count = if jobs.size >= jobs_per_round and room >= min_sharded_room { shard_count } else { 1 }
  var tables = List.filled_by(count, _ => Table<T>.new(room / u32(count)))
  var outboxes = List.filled_by(min(jobs.size, jobs_per_round), _ => {
    Outbox<T> { found: [], by_shard: List.filled(count, List<T>()) }
  })

  for round in jobs.chunks(jobs_per_round) {
    outboxes.truncate(round.size)
    outboxes.parallel_each((i, edit outbox) => {
      outbox.found.clear()
      run(round[i], edit outbox.found)
      outbox.sort_out()
    })

    tables.parallel_each((shard, edit own) => {
      for outbox in outboxes { own.add_all(outbox.by_shard[shard]) }
    })

    if tables.any(own => own.has_overflowed) { break }
  }

  Shards { tables }
}

pub fn Shards.size(self) -> Int { @tables.sum(own => own.entries.size) }

pub fn Shards.has_overflowed(self) -> Bool { @tables.any(own => own.has_overflowed) }

// Returns the table that has this key, if any does.
pub inline fn Shards.table_for(self, key: T) -> read Table<T> {
  @tables[shard_of(key, @tables.size)]
}

// Returns each shard's entries, and frees the slots.
pub fn Shards.into_entries(take self) -> List<List<T>> {
  var lists = List<List<T>>()
  for own in take @tables { lists.push(own.into_entries()) }
  lists
}

fn Outbox.sort_out<T: Entry + Plain>(edit self) {
  for edit sorted in @by_shard { sorted.clear() }
  for entry in @found { @by_shard[shard_of(entry, @by_shard.size)].push(entry) }
}

// It takes the hash's high half, because the tables use the low one.
inline fn shard_of<T: Entry>(key: T, count: Size) -> Int { Int(key.key_hash() >> 32) & (count - 1) }
