// With few hashes, keys collide, and with the largest they also wrap around the end of the table.
type Hashing = good | few | largest
data Tally { key: u8, count: Int, hashing: Hashing }

fn hash_by(hashing: Hashing, key: u8) -> u64 {
  match hashing {
    :good => mix(key, 0)
    :few => mix(key % 3, 0)
    :largest => u64.max_value()
  }
}

Tally is Entry {
  Key = (Hashing, u8)
  spec fn key(self) -> (Hashing, u8) { (@hashing, @key) }
  spec fn hash_of(key: (Hashing, u8)) -> u64 { hash_by(key.0, key.1) }
  spec fn includes(self, _other: Tally) -> Bool { true }

  fn key_hash(self) -> u64 { hash_by(@hashing, @key) }
  fn has_same_key(self, other: Tally) -> Bool { @key == other.key and @hashing == other.hashing }
  fn merge(edit self, other: Tally) { @count += other.count }
}

fn expect_same_as_map(batches: [List<u8>], hashing: Hashing) {
  var tallies = Table<Tally>.new(256), model = Map<u8, Int>()
  for batch in batches {
    tallies.add_all(batch.map(key => Tally { key, count: 1, hashing }))
    for key in batch { model.increment(key) }
  }

  expect tallies.entries.map(tally => (tally.key, tally.count))
    == model.map((key, count) => (key, count))
  for key in 0..256 {
    expect tallies.find(Tally { key: u8(key), count: 0, hashing }) == model.keys().find(u8(key))
  }
}

test "it counts as the built-in Map does" (batches: List<List<u8>>, hashing: Hashing) {
  expect_same_as_map(batches, hashing)
}

test "it keeps every entry as it grows" {
  expect_same_as_map([List.filled_by(500, i => u8(i * 7 % 200))], each(Hashing.all))
}

test "a full table turns away new keys, and still merges the ones that it has" {
  var tallies = Table<Tally>.new(2)
  tallies.add_all([u8(1), 2, 1].map(key => Tally { key, count: 1, hashing: :good }))
  expect not tallies.has_overflowed

  tallies.add_all([u8(3), 2].map(key => Tally { key, count: 1, hashing: :good }))
  expect tallies.has_overflowed and tallies.entries.map(tally => tally.count) == [2, 2]
}
