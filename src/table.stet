// A hash table that merges entries with the same key. The entries are packed in the order that they
// came. A key's slot is in a bucket that's searched with one vector compare, and has part of the
// key's hash, so a miss seldom reads an entry at all.
//
// A large table isn't in the cache, so it works on many keys at once. Each pass over them starts
// fetching what the next pass will read, and has no branch that's hard to predict.
import masks

const bucket_size = 8
const empty: u32 = 0

// While the table grows, a bucket is fetched this many keys ahead of its turn.
const prefetch_distance = 24

// The passes take this many keys at a time, so that a u64 has a bit for each.
pub const pass_size = 64

// Slots fill from the first. Each has its entry's index plus 1, and above that a tag from the hash.
type Bucket = [u32; bucket_size]

// Cores slow each other down if they write within two cache lines of each other. This keeps the
// items of a list that far apart.
pub const spacer_size = 128
pub type Spacer = [u8; spacer_size]

pub trait Entry {
  key_hash(self) -> u64
  has_same_key(self, other: Self) -> Bool
  merge(edit self, other: Self)
}

pub type Table<T: Entry + Plain> {
  buckets: List<Bucket>,
  tag_bits: u32,
  capacity: Int,  // how many entries the buckets are for
  room: u32,      // the most entries that it may have
  pub readonly entries: List<T>,
  pub readonly has_overflowed: Bool,  // whether a new key was turned away
  spacer: Spacer = [0; spacer_size],
}

pub fn Table.new<T: Entry + Plain>(room: u32) -> Table<T> {
  Table {
    buckets: [[empty; bucket_size]],
    tag_bits: u32.max_value(),
    capacity: 0,
    room,
    entries: [],
    has_overflowed: false,
  }
}

// Mixes two words so that each of their bits affects both ends of the result. It chooses shards
// too, so a change here would change which cards a seed gives.
pub inline fn mix(a: u64, b: u64) -> u64 {
  x = a ^ 0x9e37_79b9_7f4a_7c15
  y = b ^ 0xd6e8_feb8_6659_fd93
  (x *% y) ^ x.mul_high(y)
}

pub fn Table.room_left(self) -> Int { Int(@room) - @entries.size }

// If it has to grow, it grows to `expected` entries at once.
pub simd fn Table.add_all(edit self, batch: [T], expected: Int = 0) {
  // Half of `hashes` is for this pass and half for the next, and they swap each time.
  var hashes = [u64(0); 2 * pass_size], guesses = [u32(0); pass_size]
  for i, key in batch.first_items(pass_size) {
    hashes[i] = key.key_hash()
    @prefetch(hashes[i])
  }

  for start in 0..batch.size by pass_size {
    keys = batch[start..].first_items(pass_size)
    now = start & pass_size
    for i in 0..keys.size {
      guesses[i] = @guess(hashes[now + i])
      @prefetch_entry(guesses[i])
    }

    for i, key in batch[start + keys.size..].first_items(pass_size) {
      hash = key.key_hash()
      hashes[pass_size - now + i] = hash
      @prefetch(hash)
    }

    // Merges can come in any order, but new keys have to be added in theirs.
    var hits = hits_in(guesses, keys.size), misses = hits ^ first_bits(keys.size)
    while hits != 0 {
      i = hits.trailing_zeros()
      hits &= hits - 1
      edit entry = @entries[guesses[i] - 1]
      if entry.has_same_key(keys[i]) { entry.merge(keys[i]) } else { misses |= u64(1) << i }
    }

    needed = min(@entries.size + misses.count_ones(), Int(@room))
    if needed > @capacity { @resize(min(max(expected, needed * 3 / 2), Int(@room))) }
    while misses != 0 {
      i = misses.trailing_zeros()
      misses &= misses - 1
      @add(keys[i], hashes[now + i])
    }
  }
}

// Returns the index of the entry that has the same key.
pub inline fn Table.find(self, key: T) -> Size? {
  hash = key.key_hash()
  var at = @home(hash)
  loop {
    if @find_in(@buckets[at], key, hash) is some(index) { return index }
    if @buckets[at][bucket_size - 1] == empty { return none }
    at = @next(at)
  }
}

// Like `find`, but it tries a guess first.
pub inline fn Table.find_from(self, guess: u32, key: T) -> Size? {
  if @entries.get(Int(guess) - 1) is some(entry) and entry.has_same_key(key) { return guess - 1 }
  @find(key)
}

pub inline fn Table.prefetch(self, hash: u64) { @buckets.prefetch(@home(hash)) }

pub inline fn Table.prefetch_entry(self, guess: u32) { @entries.prefetch(Int(guess) - 1) }

// Returns 0 only if no key has this hash. Otherwise it returns 1 more than the index of an entry,
// which is probably the one that has it.
pub inline fn Table.guess(self, hash: u64) -> u32 {
  // With no match it takes the last slot, which is empty unless keys may have spilled from here.
  bucket = @buckets[@home(hash)]
  bucket[(@matches(bucket, hash) | (1 << (bucket_size - 1))).trailing_zeros() % bucket_size]
    & ~@tag_bits
}

// Returns a bit for each of the first `count` guesses that names an entry.
pub inline fn hits_in(guesses: [u32; pass_size], count: Int) -> u64 {
  masks.bitmask_x64(i => guesses[i] != 0) & first_bits(count)
}

inline fn first_bits(count: Int) -> u64 { u64.max_value() >> (pass_size - count) }

// Gives back the room that was set aside for entries that never came, if it's worth a copy.
pub fn Table.trim(edit self) {
  if @entries.size < @capacity * 3 / 4 { @entries.shrink_to_fit() }
}

pub fn Table.into_entries(take self) -> List<T> { take @entries }

// It goes by the hash's top bits, and the tag is from its low half.
inline fn Table.home(self, hash: u64) -> Int { Int(hash.mul_high(u64(@buckets.size))) }

inline fn Table.next(self, at: Int) -> Int {
  if at + 1 == @buckets.size { 0 } else { at + 1 }
}

// No tag is 0, so none matches an empty slot.
inline fn Table.tag_of(self, hash: u64) -> u32 { (u32.wrap(hash) | 0x8000_0000) & @tag_bits }

// Returns a bit for each slot that has this hash's tag.
inline fn Table.matches(self, bucket: Bucket, hash: u64) -> u32 {
  tag = @tag_of(hash)
  var found: u32 = 0
  for k in 0..bucket_size {
    found |= if bucket[k] & @tag_bits == tag { u32(1) << k } else { 0 }
  }

  found
}

inline fn first_empty(bucket: Bucket) -> Int {
  var found: u32 = 0
  for k in 0..bucket_size {
    found |= if bucket[k] == empty { u32(1) << k } else { 0 }
  }

  found.trailing_zeros()
}

inline fn Table.find_in(self, bucket: Bucket, key: T, hash: u64) -> Size? {
  var matches = @matches(bucket, hash)
  while matches != 0 {
    index = Int(bucket[matches.trailing_zeros()] & ~@tag_bits) - 1
    if @entries[index].has_same_key(key) { return index }
    matches &= matches - 1
  }

  none
}

inline fn Table.add(edit self, entry: T, hash: u64) {
  var at = @home(hash)
  loop {
    if @find_in(@buckets[at], entry, hash) is some(index) {
      @entries[index].merge(entry)
      return
    }

    k = first_empty(@buckets[at])
    if k < bucket_size {
      if @entries.size == @room {
        @has_overflowed = true
      } else {
        @entries.push(entry)
        @buckets[at][k] = @tag_of(hash) | u32(@entries.size)
      }

      return
    }

    at = @next(at)
  }
}

// At least a third of the slots stay empty.
simd fn Table.resize(edit self, capacity: Int) {
  @capacity = capacity
  @entries.reserve_exact(capacity - @entries.size)
  @tag_bits = u32.max_value() <<% capacity.bit_width()
  @buckets = List.filled(3 * capacity / (2 * bucket_size) + 1, [empty; bucket_size])
  for index, entry in @entries {
    if @entries.get(index + prefetch_distance) is some(later) { @prefetch(later.key_hash()) }
    hash = entry.key_hash()
    var at = @home(hash)
    while @buckets[at][bucket_size - 1] != empty { at = @next(at) }
    k = first_empty(@buckets[at])
    @buckets[at][k] = @tag_of(hash) | u32(index + 1)
  }
}
