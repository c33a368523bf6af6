data Tally { key: u32, count: Int }

Tally is Entry {
  Key = u32
  spec fn key(self) -> u32 { @key }
  spec fn hash_of(key: u32) -> u64 { table.mix(key, 0) }
  spec fn includes(self, _other: Tally) -> Bool { true }

  fn key_hash(self) -> u64 { table.mix(@key, 0) }
  fn has_same_key(self, other: Tally) -> Bool { @key == other.key }
  fn merge(edit self, other: Tally) { @count += other.count }
}

// Each job is the keys that it finds.
data Tallying {}

Tallying is Finder {
  Job = List<Int>
  Found = Tally
  Item = u32

  spec fn is_for(self, _hash: u64, tally: Tally, key: u32) -> Bool { tally.key == key }
  spec fn is_due(self, job: List<Int>, key: u32) -> Bool { job.has(key) }

  fn find(self, jobs: [List<Int>], edit outbox: Outbox<Tally>) {
    for keys in jobs {
      for key in keys {
        found = Tally { key: u32(key), count: 1 }
        outbox.add(found.key_hash(), found)
      }
    }
  }
}

// Job n finds the 1,000 keys from 500 * n on, so most keys are found by two jobs at once.
fn overlapping(job_count: Size, room: u32) -> Shards<Tally> {
  gather(Tallying {}, List.filled_by(job_count, n => List.filled_by(1000, i => 500 * n + i)), room)
}

test "what the jobs find is merged, in one shard or in many" {
  job_count = each(1, 15, 16, 35)
  gathered = overlapping(job_count, 100_000)
  key_count = 500 * job_count + 500
  expect gathered.tables.size == if job_count < 16 { 1 } else { 16 }
  expect gathered.size() == key_count and not gathered.has_overflowed()
  for key in 0..key_count {
    wanted = Tally { key: u32(key), count: if 500 <= key < key_count - 500 { 2 } else { 1 } }
    own = gathered.table_for(wanted.key_hash())
    expect own.find(wanted) is some(index) and own.entries[index] == wanted
  }
}

test "it nearly fills its room, and says that there was more" {
  room = each(u32(1), 5000, 20_000)
  gathered = overlapping(50, room)
  expect gathered.has_overflowed() and Int(room) * 9 / 10 <= gathered.size() <= room
}

test "no jobs find nothing" { expect overlapping(0, 10).into_entries() == [[]] }

test "it stops with the round in which a shard overflows, however long the batch" {
  room = each(u32(300), 2000, 2001)
  gathered = gather(Tallying {}, List.filled_by(5000, n => [0, max(n - 999, 0)].list()), room)

  // Every job finds key 0, and the first 1,000 find it twice.
  jobs_run = (Int(room) + 1000).round_up(jobs_per_round)
  expect gathered.size() == room and gathered.tables[0].entries[0].count == jobs_run + 1000
}
