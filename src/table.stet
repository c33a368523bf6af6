// A hash table that merges entries with the same key. The entries are packed in the order that they
// came. A key's slot is in a bucket that's searched with one vector compare, and has part of the
// key's hash, so a miss seldom reads an entry at all.
//
// A large table isn't in the cache, so it works on many keys at once. Each pass over them starts
// fetching what the next pass will read, and has no branch that's hard to predict.
part proofs/table

import masks
import ./bit_sets { drops_lowest }

const bucket_size = 8
const empty: u32 = 0

// While the table grows, a bucket is fetched this many keys ahead of its turn.
const prefetch_distance = 24

// The passes take this many keys at a time, so that a u64 has a bit for each.
pub const pass_size = 64

// Slots fill from the first. Each has its entry's index plus 1, and above that a tag from the hash.
type Bucket = [u32; bucket_size]

// Cores slow each other down if they write within two cache lines of each other. This keeps the
// items of a list that far apart.
pub const spacer_size = 128
pub type Spacer = [u8; spacer_size]

pub trait Entry {
  type Key
  spec key(self) -> Self.Key
  spec hash_of(key: Self.Key) -> u64

  // This has all that the other has, leaving aside their keys.
  spec includes(self, other: Self) -> Bool

  key_hash(self) -> u64
    claim result == Self.hash_of(@key())

  has_same_key(self, other: Self) -> Bool
    claim result == identical(@key(), other.key())

  merge(edit self, other: Self)
    claim if identical((old self).key(), other.key()) {
      identical(@key(), other.key()) and every part: Self {
        if holds(old self, part) or holds(other, part) { holds(self, part) }
      }
    }
}

// The entry is the part, or could have had it merged in.
pub spec fn holds<T: Entry>(entry: T, part: T) -> Bool {
  identical(entry, part) or (identical(entry.key(), part.key()) and entry.includes(part))
}

pub spec fn any_holds<T: Entry>(entries: [T], part: T) -> Bool {
  any entry in entries { holds(entry, part) }
}

pub spec fn has_key<T: Entry>(entries: [T], other: T) -> Bool {
  any entry in entries { identical(entry.key(), other.key()) }
}

pub spec fn keys_differ<T: Entry>(entries: [T]) -> Bool {
  every j in 0..entries.size {
    every i in 0..j { not identical(entries[i].key(), entries[j].key()) }
  }
}

pub type Table<T: Entry + Plain> {
  buckets: List<Bucket>,
  tag_bits: u32,
  capacity: Int,           // how many entries the buckets are for
  pub readonly room: u32,  // the most entries that it may have
  pub readonly entries: List<T>,
  pub readonly has_overflowed: Bool,  // whether a new key was turned away
  spacer: Spacer = [0; spacer_size],
}
  // Each key has one entry, which a lookup will find.
  claim keys_differ(@entries) and are_slots_for(@buckets, @tag_bits, hashes_of(@entries))
  claim @entries.size <= @room and @entries.size <= @capacity <= ~@tag_bits

// It's the earlier table with these entries merged in, unless it has overflowed.
pub spec fn Table.has_taken(self, earlier: Table<T>, batch: [T]) -> Bool {
  @grows_from(earlier, batch)
    and (@has_overflowed or every part: T {
      if any_holds(earlier.entries, part) or any_holds(batch, part) { any_holds(@entries, part) }
    })
}

// Keys keep their places, any new ones are from the batch, and it only overflows when it's full.
pub spec fn Table.grows_from(self, earlier: Table<T>, batch: [T]) -> Bool {
  @room == earlier.room
    and @entries.size >= earlier.entries.size
    and (every i, entry in @entries {
      if i < earlier.entries.size {
        identical(entry.key(), earlier.entries[i].key())
      } else {
        has_key(batch, entry)
      }
    })
    and (@has_overflowed == earlier.has_overflowed or (@has_overflowed and @entries.size == @room))
}

pub fn Table.new<T: Entry + Plain>(room: u32) -> Table<T> {
  claim result.entries.is_empty() and result.room == room and not result.has_overflowed

  Table {
    buckets: [[empty; bucket_size]],
    tag_bits: u32.max_value(),
    capacity: 0,
    room,
    entries: [],
    has_overflowed: false,
  }
}

// Mixes two words so that each of their bits affects both ends of the result. It chooses shards
// too, so a change here would change which cards a seed gives.
pub inline fn mix(a: u64, b: u64) -> u64 {
  x = a ^ 0x9e37_79b9_7f4a_7c15
  y = b ^ 0xd6e8_feb8_6659_fd93
  (x *% y) ^ x.mul_high(y)
}

pub fn Table.room_left(self) -> Int { Int(@room) - @entries.size }

// If it has to grow, it grows to `expected` entries at once.
pub simd fn Table.add_all(edit self, batch: [T], expected: Int = 0) {
  claim @has_taken(old self, batch)

  // Half of `hashes` is for this pass and half for the next, and they swap each time.
  var hashes = [u64(0); 2 * pass_size], guesses = [u32(0); pass_size]
  for i, key in batch.first_items(pass_size) {
    hashes[i] = key.key_hash()
    @prefetch(hashes[i])
  }

  for start in 0..batch.size by pass_size {
    // The earlier passes' keys are all in, and this pass's hashes are ready.
    invariant @has_taken(old self, batch.first_items(start))
    invariant start >= batch.size
      or are_hashes(hashes, start & pass_size, batch[start..].first_items(pass_size))

    keys = batch[start..].first_items(pass_size)
    now = start & pass_size
    for i in 0..keys.size {
      guesses[i] = @guess(hashes[now + i])
      @prefetch_entry(guesses[i])
    }

    for i, key in batch[start + keys.size..].first_items(pass_size) {
      hash = key.key_hash()
      hashes[pass_size - now + i] = hash
      @prefetch(hash)
    }

    spec earlier = self
    misses = @merge_hits(keys, guesses)
    needed = min(@entries.size + misses.count_ones(), Int(@room))
    if needed > @capacity { @resize(min(max(expected, needed * 3 / 2), Int(@room))) }
    spec merged = self
    @add_misses(keys, misses, hashes, now)
    proof one_more_pass(old self, earlier, merged, self, batch, start, keys, misses)
  }
}

// Merges can come in any order, but new keys have to be added in theirs. So this only merges the
// keys whose guesses are right, and returns a bit for each of the rest.
inline fn Table.merge_hits(edit self, keys: [T], guesses: [u32; pass_size]) -> u64 {
  proved require 1 <= keys.size <= pass_size
  claim @has_merged(old self, keys, result)

  var hits = hits_in(guesses, keys.size), misses = hits ^ first_bits(keys.size)
  while hits != 0 {
    invariant @has_merged(old self, keys, hits | misses)

    i = hits.trailing_zeros()
    spec (earlier, left) = (self, hits | misses)
    hits &= hits - 1
    edit entry = @entries[guesses[i] - 1]
    if entry.has_same_key(keys[i]) { entry.merge(keys[i]) } else { misses |= u64(1) << i }
    proof hashes_stay(earlier.entries, @entries)
    prove every k in 0..pass_size { k == i or has_bit(hits | misses, k) == has_bit(left, k) }
  }

  misses
}

// The keys' hashes start at `now`.
inline fn Table.add_misses(
  edit self,
  keys: [T],
  misses: u64,
  hashes: [u64; 2 * pass_size],
  now: Int,
) {
  proved require are_hashes(hashes, now, keys)
  proved require min(@entries.size + misses.count_ones(), @room) <= @capacity
  claim @has_added(old self, keys, misses, 0)

  var left = misses
  while left != 0 {
    invariant @has_added(old self, keys, misses, left)
    invariant min(@entries.size + left.count_ones(), @room) <= @capacity

    i = left.trailing_zeros()
    proof drops_lowest(left)
    left &= left - 1
    @add(keys[i], hashes[now + i])
  }
}

// Returns the index of the entry that has the same key.
pub inline fn Table.find(self, key: T) -> Size? {
  claim if result is some(index) {
    index < @entries.size and identical(@entries[index].key(), key.key())
  }

  claim if result is none { not has_key(@entries, key) }

  hash = key.key_hash()
  var at = home(@buckets, hash)
  loop {
    invariant @is_not_passed(key, at)

    proof probe(self, key, at)
    if @find_in(@buckets[at], key, hash) is some(index) { return index }
    if @buckets[at][bucket_size - 1] == empty { return none }
    at = next(@buckets, at)
  }
}

// Like `find`, but it tries a guess first.
pub inline fn Table.find_from(self, guess: u32, key: T) -> Size? {
  claim if result is some(index) {
    index < @entries.size and identical(@entries[index].key(), key.key())
  }

  claim if result is none { not has_key(@entries, key) }

  if @entries.get(Int(guess) - 1) is some(entry) and entry.has_same_key(key) { return guess - 1 }
  @find(key)
}

pub inline fn Table.prefetch(self, hash: u64) { @buckets.prefetch(home(@buckets, hash)) }

pub inline fn Table.prefetch_entry(self, guess: u32) { @entries.prefetch(Int(guess) - 1) }

// Returns 0 only if no key has this hash. Otherwise it returns 1 more than the index of an entry,
// which is probably the one that has it.
pub inline fn Table.guess(self, hash: u64) -> u32 {
  claim if result == 0 {
    every entry in @entries { T.hash_of(entry.key()) != hash }
  }

  // With no match it takes the last slot, which is empty unless keys may have spilled from here.
  bucket = @buckets[home(@buckets, hash)]
  proof guess_is_taken(self, hash, @matches(bucket, hash))
  bucket[(@matches(bucket, hash) | (1 << (bucket_size - 1))).trailing_zeros() % bucket_size]
    & ~@tag_bits
}

// Returns a bit for each of the first `count` guesses that names an entry.
pub inline fn hits_in(guesses: [u32; pass_size], count: Int) -> u64 {
  claim if 1 <= count <= pass_size {
    every i in 0..pass_size { has_bit(result, i) == (i < count and guesses[i] != 0) }
  }

  masks.bitmask_x64(i => guesses[i] != 0) & first_bits(count)
}

inline fn first_bits(count: Int) -> u64 {
  claim every i in 0..pass_size { has_bit(result, i) == (i < count) }

  u64.max_value() >> (pass_size - count)
}

// Gives back the room that was set aside for entries that never came, if it's worth a copy.
pub fn Table.trim(edit self) {
  claim identical(self, old self)

  if @entries.size < @capacity * 3 / 4 { @entries.shrink_to_fit() }
}

pub fn Table.into_entries(take self) -> List<T> { take @entries }

// It goes by the hash's top bits, and the tag is from its low half.
inline fn home(buckets: [Bucket], hash: u64) -> Int { Int(hash.mul_high(u64(buckets.size))) }

inline fn next(buckets: [Bucket], at: Int) -> Int {
  if at + 1 == buckets.size { 0 } else { at + 1 }
}

// No tag is 0, so none matches an empty slot.
inline fn tag_of(hash: u64, tag_bits: u32) -> u32 { (u32.wrap(hash) | 0x8000_0000) & tag_bits }

// Returns a bit for each slot that has this hash's tag.
inline fn Table.matches(self, bucket: Bucket, hash: u64) -> u32 {
  claim every k in 0..32 {
    has_bit32(result, k) == (k < bucket_size and bucket[k] & @tag_bits == tag_of(hash, @tag_bits))
  }

  tag = tag_of(hash, @tag_bits)
  var found: u32 = 0
  for k in 0..bucket_size {
    found |= if bucket[k] & @tag_bits == tag { u32(1) << k } else { 0 }
  }

  found
}

inline fn first_empty(bucket: Bucket) -> Int {
  claim result >= 0 and (result >= bucket_size or bucket[result] == empty)
  claim every k in 0..bucket_size { k >= result or bucket[k] != empty }

  var found: u32 = 0
  for k in 0..bucket_size {
    found |= if bucket[k] == empty { u32(1) << k } else { 0 }
  }

  found.trailing_zeros()
}

inline fn Table.find_in(self, bucket: Bucket, key: T, hash: u64) -> Size? {
  claim if result is some(index) {
    index < @entries.size and identical(@entries[index].key(), key.key())
  }

  claim if result is none {
    every k in 0..bucket_size { not @is_slot_of(bucket[k], key, hash) }
  }

  var matches = @matches(bucket, hash)
  while matches != 0 {
    invariant every k in 0..bucket_size {
      has_bit32(matches, k) or not @is_slot_of(bucket[k], key, hash)
    }

    index = Int(bucket[matches.trailing_zeros()] & ~@tag_bits) - 1
    if @entries[index].has_same_key(key) { return index }
    matches &= matches - 1
  }

  none
}

inline fn Table.add(edit self, entry: T, hash: u64) {
  proved require hash == T.hash_of(entry.key())
  proved require min(@entries.size + 1, @room) <= @capacity
  claim @has_taken(old self, [entry]) and @entries.size <= (old @entries).size + 1

  var at = home(@buckets, hash)
  loop {
    invariant identical(self, old self) and @is_not_passed(entry, at)
    invariant are_full(@buckets, home_for(hash, @buckets.size), at)

    proof probe(self, entry, at)
    if @find_in(@buckets[at], entry, hash) is some(index) {
      @entries[index].merge(entry)
      proof hashes_stay((old self).entries, @entries)
      return
    }

    k = first_empty(@buckets[at])
    if k < bucket_size {
      if @entries.size == @room {
        @has_overflowed = true
      } else {
        @entries.push(entry)
        @buckets[at][k] = tag_of(hash, @tag_bits) | u32(@entries.size)
        proof one_more_entry(old @buckets, @buckets, @tag_bits, old @entries, entry, at, k)
      }

      return
    }

    at = next(@buckets, at)
  }
}

// At least a third of the slots stay empty.
simd fn Table.resize(edit self, capacity: Int) {
  proved require @entries.size <= capacity <= @room
  claim @capacity == capacity and identical(@entries, old @entries)

  @capacity = capacity
  @entries.reserve_exact(capacity - @entries.size)
  @tag_bits = u32.max_value() <<% capacity.bit_width()
  prove capacity <= ~@tag_bits and is_high_mask(@tag_bits)
  @buckets = List.filled(3 * capacity / (2 * bucket_size) + 1, [empty; bucket_size])
  for index, entry in @entries {
    invariant are_slots_for(@buckets, @tag_bits, hashes_of(@entries)[..index])

    if @entries.get(index + prefetch_distance) is some(later) {
      @buckets.prefetch(home(@buckets, later.key_hash()))
    }

    hash = entry.key_hash()
    var at = home(@buckets, hash)
    while @buckets[at][bucket_size - 1] != empty {
      invariant are_full(@buckets, home_for(hash, @buckets.size), at)

      at = next(@buckets, at)
    }

    k = first_empty(@buckets[at])
    spec earlier = @buckets
    @buckets[at][k] = tag_of(hash, @tag_bits) | u32(index + 1)
    proof one_more_slot(earlier, @buckets, @tag_bits, hashes_of(@entries)[..index], hash, at, k)
  }
}
