// Why a table loses no entry, and finds each one.
part of table

spec fn hashes_of<T: Entry>(entries: [T]) -> [u64] { entries.map(entry => T.hash_of(entry.key())) }

spec fn are_hashes<T: Entry>(hashes: [u64], start: Int, keys: [T]) -> Bool {
  every i, key in keys { hashes.get(start + i) == T.hash_of(key.key()) }
}

spec fn home_for(hash: u64, bucket_count: Int) -> Int { (Int(hash) * bucket_count) >> 64 }

spec fn is_high_mask(bits: u32) -> Bool { ~bits & (~bits +% 1) == 0 }

// A search that began at `start` has been through this bucket, by the time it comes to `end`.
spec fn is_passed(at: Int, start: Int, end: Int) -> Bool {
  if start <= end { start <= at < end } else { at >= start or at < end }
}

spec fn are_full(buckets: [Bucket], start: Int, end: Int) -> Bool {
  every at, bucket in buckets {
    if is_passed(at, start, end) { bucket[bucket_size - 1] != empty }
  }
}

// The entry that has this index and this hash has a slot in this bucket.
spec fn is_at(buckets: [Bucket], tag_bits: u32, index: Int, hash: u64, at: Int) -> Bool {
  0 <= at < buckets.size
    and are_full(buckets, home_for(hash, buckets.size), at)
    and any k in 0..bucket_size {
      buckets[at][k] & tag_bits == tag_of(hash, tag_bits)
        and buckets[at][k] & ~tag_bits == index + 1
    }
}

spec fn is_tidy(bucket: Bucket, tag_bits: u32) -> Bool {
  every k in 0..bucket_size {
    bucket[k] == empty or (bucket[k] & ~tag_bits != 0 and every i in 0..k { bucket[i] != empty })
  }
}

spec fn are_slots_for(buckets: [Bucket], tag_bits: u32, hashes: [u64]) -> Bool {
  is_high_mask(tag_bits)
    and (every bucket in buckets { is_tidy(bucket, tag_bits) })
    and every index, hash in hashes {
      any at in 0..buckets.size { is_at(buckets, tag_bits, index, hash, at) }
    }
}

spec fn Table.is_slot_of(self, slot: u32, key: T, hash: u64) -> Bool {
  slot & @tag_bits == tag_of(hash, @tag_bits)
    and @entries.get(Int(slot & ~@tag_bits) - 1) is some(entry)
    and identical(entry.key(), key.key())
}

// If the key has an entry, a search that has come to this bucket hasn't gone past its slot.
spec fn Table.is_not_passed(self, key: T, end: Int) -> Bool {
  hash = T.hash_of(key.key())
  every index, entry in @entries {
    every at in 0..@buckets.size {
      if identical(entry.key(), key.key()) and is_at(@buckets, @tag_bits, index, hash, at) {
        not is_passed(at, home_for(hash, @buckets.size), end)
      }
    }
  }
}

// What a search learns from a bucket that doesn't have its key.
proof fn probe<T: Entry + Plain>(table: Table<T>, key: T, at: Int) {
  spec hash = T.hash_of(key.key())
  claim if 0 <= at < table.buckets.size
      and table.is_not_passed(key, at)
      and every k in 0..bucket_size { not table.is_slot_of(table.buckets[at][k], key, hash) } {
    table.is_not_passed(key, if at + 1 == table.buckets.size { 0 } else { at + 1 })
      and (table.buckets[at][bucket_size - 1] != empty or not has_key(table.entries, key))
  }

  claim if 0 <= at < table.buckets.size {
    is_tidy(table.buckets[at], table.tag_bits) and table.entries.size <= table.room
  }

  prove every index, entry in table.entries {
    hashes_of(table.entries)[index] == T.hash_of(entry.key())
  }
}

proof fn guess_is_taken<T: Entry + Plain>(table: Table<T>, hash: u64, matches: u32) {
  spec start = home_for(hash, table.buckets.size)

  require 0 <= start < table.buckets.size

  spec bucket = table.buckets[start]
  spec first = (matches | (1 << (bucket_size - 1))).trailing_zeros() % bucket_size

  require every k in 0..32 {
    has_bit32(matches, k)
      == (k < bucket_size and bucket[k] & table.tag_bits == tag_of(hash, table.tag_bits))
  }

  claim every entry in table.entries {
    if T.hash_of(entry.key()) == hash { bucket[first] & ~table.tag_bits != 0 }
  }

  prove every index, entry in table.entries {
    hashes_of(table.entries)[index] == T.hash_of(entry.key())
  }

  prove every k in 0..bucket_size {
    if has_bit32(matches, k) { first <= k }
  }
}

proof fn hashes_stay<T: Entry>(earlier: [T], entries: [T]) {
  require entries.size == earlier.size,
    every i, entry in entries { identical(entry.key(), earlier[i].key()) }
  claim hashes_of(entries) == hashes_of(earlier)
}

proof fn one_more_slot(
  earlier: [Bucket],
  buckets: [Bucket],
  tag_bits: u32,
  hashes: [u64],
  hash: u64,
  at: Int,
  k: Int,
) {
  require are_slots_for(earlier, tag_bits, hashes), hashes.size < ~tag_bits
  require fills_slot(
    earlier,
    buckets,
    home_for(hash, earlier.size),
    at,
    k,
    tag_of(hash, tag_bits) | u32(hashes.size + 1),
  )
  claim are_slots_for(buckets, tag_bits, hashes + [hash])

  slot_has_both(hash, tag_bits, u32(hashes.size + 1))
  prove is_at(buckets, tag_bits, hashes.size, hash, at)
  prove every index, own in hashes {
    every place in 0..earlier.size {
      if is_at(earlier, tag_bits, index, own, place) { is_at(buckets, tag_bits, index, own, place) }
    }
  }
}

proof fn slot_has_both(hash: u64, tag_bits: u32, number: u32) {
  spec slot = tag_of(hash, tag_bits) | number

  require is_high_mask(tag_bits), 1 <= number <= ~tag_bits

  claim slot & tag_bits == tag_of(hash, tag_bits) and slot & ~tag_bits == number and slot != empty
}

proof fn one_more_entry<T: Entry>(
  earlier: [Bucket],
  buckets: [Bucket],
  tag_bits: u32,
  entries: [T],
  entry: T,
  at: Int,
  k: Int,
) {
  spec hash = T.hash_of(entry.key())

  require are_slots_for(earlier, tag_bits, hashes_of(entries)), entries.size < ~tag_bits
  require fills_slot(
    earlier,
    buckets,
    home_for(hash, earlier.size),
    at,
    k,
    tag_of(hash, tag_bits) | u32(entries.size + 1),
  )

  claim are_slots_for(buckets, tag_bits, hashes_of(entries + [entry]))

  one_more_slot(earlier, buckets, tag_bits, hashes_of(entries), hash, at, k)
  prove hashes_of(entries + [entry]) == hashes_of(entries) + [hash]
}

// Just one slot has changed, which was the first empty one from the home bucket on.
spec fn fills_slot(
  earlier: [Bucket],
  buckets: [Bucket],
  start: Int,
  at: Int,
  k: Int,
  slot: u32,
) -> Bool {
  0 <= at < earlier.size
    and 0 <= k < bucket_size
    and are_full(earlier, start, at)
    and earlier[at][k] == empty
    and (every i in 0..k { earlier[at][i] != empty })
    and buckets.size == earlier.size
    and (every i, bucket in buckets { i == at or bucket == earlier[i] })
    and every i in 0..bucket_size {
      buckets[at][i] == if i == k { slot } else { earlier[at][i] }
    }
}

// It's the earlier table with these keys merged in, apart from those that have a bit in `left`.
spec fn Table.has_merged(self, earlier: Table<T>, keys: [T], left: u64) -> Bool {
  @entries.size == earlier.entries.size
    and @room == earlier.room
    and @has_overflowed == earlier.has_overflowed
    and (every i, entry in @entries { identical(entry.key(), earlier.entries[i].key()) })
    and (every part: T {
      if any_holds(earlier.entries, part) { any_holds(@entries, part) }
    })
    and every part: T {
      every i, key in keys {
        if not has_bit(left, i) and holds(key, part) { any_holds(@entries, part) }
      }
    }
}

// It has taken the keys that have a bit in `misses` and none in `left`.
spec fn Table.has_added(self, earlier: Table<T>, keys: [T], misses: u64, left: u64) -> Bool {
  @grows_from(earlier, keys)
    and (@has_overflowed or every part: T {
      if any_holds(earlier.entries, part) { any_holds(@entries, part) }
    })
    and (@has_overflowed or every part: T {
      every i, key in keys {
        if has_bit(misses, i) and not has_bit(left, i) and holds(key, part) {
          any_holds(@entries, part)
        }
      }
    })
}

proof fn one_more_pass<T: Entry + Plain>(
  first: Table<T>,
  earlier: Table<T>,
  merged: Table<T>,
  table: Table<T>,
  batch: [T],
  start: Int,
  keys: [T],
  misses: u64,
) {
  require 0 <= start < batch.size, identical(keys, batch[start..].first_items(pass_size))
  require earlier.has_taken(first, batch.first_items(start)),
    merged.has_merged(earlier, keys, misses),
    table.has_added(merged, keys, misses, 0)
  claim table.has_taken(first, batch.first_items(start + pass_size))
}
