// A hash table that merges entries with the same key. The entries are packed in the order that they
// came, and each slot has part of its entry's hash, so a miss seldom reads an entry at all.

const empty: u64 = 0
const initial_slots = 16

// A slot is fetched twice this many keys ahead of its turn, and its entry this many.
pub const prefetch_distance = 12

pub trait Entry {
  key_hash(self) -> u64
  has_same_key(self, other: Self) -> Bool
  merge(edit self, other: Self)
}

// A slot's high half is the low half of the hash, and its low half is the entry's index plus 1. The
// number of slots is a power of two, and at least half of them are empty.
pub type Table<T: Entry + Plain> {
  slots: List<u64>,
  room: u32,  // the most entries that it may have
  pub readonly entries: List<T>,
  pub readonly has_overflowed: Bool,  // whether a new key was turned away
}

pub fn Table.new<T: Entry + Plain>(room: u32) -> Table<T> {
  Table { slots: List.filled(initial_slots, empty), room, entries: [], has_overflowed: false }
}

// Mixes two words so that each of their bits affects both ends of the result.
pub inline fn mix(a: u64, b: u64) -> u64 {
  x = a ^ 0x9e37_79b9_7f4a_7c15
  y = b ^ 0xd6e8_feb8_6659_fd93
  (x *% y) ^ x.mul_high(y)
}

pub fn Table.add_all(edit self, batch: [T]) {
  for i, entry in batch {
    // A large table isn't in the cache, so start fetching for later entries now.
    if batch.get(i + 2 * prefetch_distance) is some(later) { @prefetch_slot(later) }
    if batch.get(i + prefetch_distance) is some(sooner) { @prefetch_entry(sooner) }

    tag = tag_of(entry)
    at = @slot_for(entry, tag)
    if @slots[at] != empty {
      @entries[index_in(@slots[at])].merge(entry)
    } else if @entries.size == @room {
      @has_overflowed = true
    } else {
      @entries.push(entry)
      @slots[at] = tag | u64(u32(@entries.size))
      if @entries.size > @slots.size / 2 { @grow() }
    }
  }
}

// Returns the index of the entry that has the same key.
pub inline fn Table.find(self, key: T) -> Size? {
  slot = @slots[@slot_for(key, tag_of(key))]
  if slot == empty { none } else { index_in(slot) }
}

pub inline fn Table.prefetch_slot(self, key: T) { @slots.prefetch(home(tag_of(key), @slots.size)) }

// Most entries are in the first slot that's tried, so this looks no further.
pub inline fn Table.prefetch_entry(self, key: T) {
  slot = @slots[home(tag_of(key), @slots.size)]
  if slot != empty { @entries.prefetch(index_in(slot)) }
}

pub fn Table.into_entries(take self) -> List<T> { take @entries }

inline fn tag_of<T: Entry>(entry: T) -> u64 { entry.key_hash() <<% 32 }

inline fn index_in(slot: u64) -> Size { Int(slot & 0xffff_ffff) - 1 }

// It goes by the top bits, so growing a table reads and writes its slots nearly in order.
inline fn home(tag: u64, slot_count: Size) -> Int { Int(tag.mul_high(u64(slot_count))) }

// Returns the slot that has this key, or else the empty one where it belongs.
inline fn Table.slot_for(self, key: T, tag: u64) -> Int {
  var at = home(tag, @slots.size)
  loop {
    slot = @slots[at]
    if slot == empty { return at }
    if (slot ^ tag) >> 32 == 0 and @entries[index_in(slot)].has_same_key(key) { return at }
    at = (at + 1) & (@slots.size - 1)
  }
}

fn Table.grow(edit self) {
  var larger = List.filled(2 * @slots.size, empty)
  for slot in @slots {
    if slot == empty { continue }
    var at = home(slot & 0xffff_ffff_0000_0000, larger.size)
    while larger[at] != empty { at = (at + 1) & (larger.size - 1) }
    larger[at] = slot
  }

  @slots = larger
}
