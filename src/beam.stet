// A table that merges entries with the same key. If they don't all fit in its room, it keeps those
// with the most merit.
import sorted

// All cores share about this many pairs of an entry and a figure, before their finds are merged.
const batch_work = 1 << 17

pub trait Merging { merge(edit self, other: Self) }

pub data Candidate<K, V> { key: K, value: V, merit: F64 }

// An entry has the most merit of any candidate that was merged into it.
type Kept<V> { value: V, merit: F64 }

pub type Beam<K: Key, V: Merging + Plain> {
  entries: Map<K, Kept<V>>,
  room: Size,

  // This is the most merit of any entry that was dropped. A candidate with no more can be skipped.
  pub readonly bar: F64?,
}

pub fn Beam.new<K: Key, V: Merging + Plain>(room: Size) -> Beam<K, V> {
  Beam { entries: Map(), room, bar: none }
}

pub fn Beam.add_all(edit self, take candidates: List<Candidate<K, V>>) {
  for candidate in take candidates {
    Candidate { key, value, merit } = take candidate
    if edit @entries.get(key) is some(kept) {
      kept.value.merge(value)
      kept.merit = max(kept.merit, merit)
    } else {
      @entries.put(key, Kept { value, merit })
    }
  }

  // Thinning visits every entry, so it's put off until there's plenty to drop.
  if @entries.size > @room + @room / 2 { @thin() }
}

fn Beam.thin(edit self) {
  var merits = @entries.map((_, kept) => kept.merit)
  sorted.select_nth(edit merits, @room, (a, b) => a > b)
  bar = merits[@room]
  @entries.retain((_, kept) => kept.merit > bar)
  @bar = max(bar, @bar else bar)
}

// Returns what fits in the room, and whether anything was ever dropped.
pub fn Beam.finish(take self) -> (List<(K, V)>, Bool) {
  if @entries.size > @room { @thin() }
  var found = List<(K, V)>()
  found.reserve_exact(@entries.size)
  for (key, kept) in take (take @entries).into_list() { found.push((key, kept.value)) }
  (found, @bar is not none)
}

// Returns how many entries to try this many figures on at once.
pub fn batch_size(figure_count: Size) -> Size { batch_work.ceil_div(figure_count + 1) }

// Takes the ways to reach a candidate, and a guess at its chance of being part of a dance. With
// `luck` at random, how likely it is to be kept goes up with both.
pub inline fn merit_of(ways: u64, chance: F64, luck: u64) -> F64 {
  F64(ways) * chance / F64(luck | 1)
}
