data Key { number: Int }

Key is Entry {
  Key = Int
  spec fn key(self) -> Int { @number }
  spec fn hash_of(key: Int) -> u64 { table.mix(u64(key), 0) }
  spec fn includes(self, _other: Key) -> Bool { true }

  fn key_hash(self) -> u64 { table.mix(u64(@number), 0) }
  fn has_same_key(self, other: Key) -> Bool { @number == other.number }
  fn merge(edit self, _other: Key) {}
}

// Each job finds a hundred keys of its own.
data Hundreds {}

Hundreds is shards.Finder {
  Job = Int
  Found = Key
  Item = Int

  spec fn is_for(self, _hash: u64, key: Key, number: Int) -> Bool { key.number == number }
  spec fn is_due(self, job: Int, number: Int) -> Bool { number.floor_div(100) == job }

  fn find(self, jobs: [Int], edit outbox: shards.Outbox<Key>) {
    for n in jobs {
      for number in 100 * n..100 * n + 100 { outbox.add(Key { number }.key_hash(), Key { number }) }
    }
  }
}

test "it has every key, and few others, from one shard or from many" {
  job_count = each(0, 1, 20)
  keys = shards.gather(Hundreds {}, List.filled_by(job_count, n => n), 100_000)
  filter = Filter.of(keys)
  found =
    List.filled_by(100 * job_count + 1000, number => filter.may_have(Key { number }.key_hash()))
  expect found[..100 * job_count].all(is_found => is_found)
  expect found[100 * job_count..].count(is_found => is_found) < 100
}
