// A table that merges entries with the same key. If they don't all fit in its room, it keeps those
// with the most merit.
import sorted

// All cores share about this many pairs of an entry and a figure, before their finds are merged.
const batch_work = 1 << 17

pub trait Merging {
  type Id: Key

  // Whether a value may be kept under this key, and what the two then stand for.
  type Item
  spec is_for(self, key: Self.Id) -> Bool
  spec has(self, key: Self.Id, item: Self.Item) -> Bool

  merge(edit self, other: Self)
    claim every key: Self.Id {
      if (old self).is_for(key) and other.is_for(key) {
        @is_for(key) and every item: Self.Item {
          if (old self).has(key, item) or other.has(key, item) { @has(key, item) }
        }
      }
    }
}

pub data Candidate<V: Merging> { key: V.Id, value: V, merit: F64 }

// An entry has the most merit of any candidate that was merged into it.
type Kept<V> { value: V, merit: F64 }

pub type Beam<V: Merging + Plain> {
  entries: Map<V.Id, Kept<V>>,
  room: Size,

  // This is the most merit of any entry that was dropped. A candidate with no more can be skipped.
  pub readonly bar: F64?,
}
  claim every key, kept in @entries { kept.value.is_for(key) }

// It has the item, unless it has dropped something.
pub spec fn Beam.covers(self, item: V.Item) -> Bool {
  @bar is not none or any key: V.Id {
    @entries.get(key) is some(kept) and kept.value.has(key, item)
  }
}

pub spec fn Beam.extends(self, earlier: Beam<V>) -> Bool {
  (@bar is not none or earlier.bar is none) and every item: V.Item {
    if earlier.covers(item) { @covers(item) }
  }
}

pub spec fn are_sound<V: Merging>(candidates: [Candidate<V>]) -> Bool {
  every own in candidates { own.value.is_for(own.key) }
}

pub spec fn any_has<V: Merging>(candidates: [Candidate<V>], item: V.Item) -> Bool {
  any own in candidates { own.value.has(own.key, item) }
}

pub fn Beam.new<V: Merging + Plain>(room: Size) -> Beam<V> {
  Beam { entries: Map(), room, bar: none }
}

pub fn Beam.add_all(edit self, take lists: List<List<Candidate<V>>>) {
  proved require every candidates in lists { are_sound(candidates) }
  claim @extends(old self) and every candidates in lists {
    every item: V.Item {
      if any_has(candidates, item) { @covers(item) }
    }
  }

  for candidates in take lists {
    spec (before, given) = (self, candidates)
    for i, candidate in take candidates {
      invariant @extends(before) and every item: V.Item {
        if any_has(given[..i], item) { @covers(item) }
      }

      @add(candidate)
    }
  }
}

inline fn Beam.add(edit self, take candidate: Candidate<V>) {
  proved require candidate.value.is_for(candidate.key)
  claim @extends(old self) and every item: V.Item {
    if candidate.value.has(candidate.key, item) { @covers(item) }
  }

  Candidate { key, value, merit } = take candidate
  if edit @entries.get(key) is some(kept) {
    kept.value.merge(value)
    kept.merit = max(kept.merit, merit)
  } else {
    @entries.put(key, Kept { value, merit })
  }

  // Thinning visits every entry, so it's put off until there's plenty to drop.
  if @entries.size > @room + @room / 2 { @thin() }
}

fn Beam.thin(edit self) {
  claim @bar is not none

  var merits = @entries.map((_, kept) => kept.merit)
  sorted.select_nth(edit merits, @room, (a, b) => a > b)
  bar = merits[@room]
  @entries.retain((_, kept) => kept.merit > bar)
  @bar = max(bar, @bar else bar)
}

// Returns what fits in the room, and whether anything was ever dropped.
pub fn Beam.finish(take self) -> (List<(V.Id, V)>, Bool) {
  claim every (key, value) in result.0 { value.is_for(key) }
  claim result.1 or every item: V.Item {
    if @covers(item) {
      any (key, value) in result.0 { value.has(key, item) }
    }
  }

  if @entries.size > @room { @thin() }
  var found = List<(V.Id, V)>()
  found.reserve_exact(@entries.size)
  for (key, kept) in take (take @entries).into_list() { found.push((key, kept.value)) }
  (found, @bar is not none)
}

// Returns how many entries to try this many figures on at once.
pub fn batch_size(figure_count: Size) -> Size { batch_work.ceil_div(figure_count + 1) }

// Takes the ways to reach a candidate, and a guess at its chance of being part of a dance. With
// `luck` at random, how likely it is to be kept goes up with both. The root lets them count for
// more than luck does.
pub inline fn merit_of(ways: u64, chance: F64, luck: u64) -> F64 {
  F64(ways) * chance / F64(luck | 1).sqrt()
}
