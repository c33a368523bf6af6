// A large table in several shards, so that all cores can fill it without a lock. It's filled in two
// phases that take turns. First a batch of jobs sort what they find by the shard that it belongs
// to, and then each shard takes in what's meant for it, in the jobs' order.
//
// The result is as if the jobs ran one after another, up to the end of the round in which a shard
// first overflows. So it's the same on any number of cores, and for any size of batch.
part proofs/shards

import ./bit_sets { drops_lowest }
import ./table { Entry, Spacer, Table, any_holds, pass_size, spacer_size }

// These three decide what's kept and in what order, and so which cards a seed gives.
const shard_count = 16
const jobs_per_round = 16

// With less room than this, one shard could fill up long before the others.
const min_sharded_room = 1024 * shard_count

// A batch should find about this many entries, and be shared out among this many outboxes.
const batch_entries = 400_000
const batch_outboxes = 32

type Shard = Int where 0 <= it < shard_count

// The number of tables is a power of two.
pub type Shards<T: Entry + Plain> { pub readonly tables: List<Table<T>> }
  claim 1 <= @tables.size <= shard_count

// These are the entries that a key with this hash is looked for among.
pub spec fn Shards.entries_for(self, hash: u64) -> [T] {
  @tables[shard_of(hash, @tables.size - 1)].entries
}

pub spec fn Shards.has_hash(self, hash: u64) -> Bool {
  any entry in @entries_for(hash) { T.hash_of(entry.key()) == hash }
}

// What some jobs in a row have found. They're all in one round.
pub type Outbox<T> {
  by_shard: [List<T>; shard_count],
  last_shard: Shard,
  spacer: Spacer = [0; spacer_size],
}

// An entry that was added with this hash holds the part.
pub spec fn Outbox.has<T: Entry>(self, hash: u64, part: T) -> Bool {
  any_holds(@by_shard[shard_of(hash, @last_shard)], part)
}

pub spec fn Outbox.has_by_key<T: Entry>(self, part: T) -> Bool { @has(T.hash_of(part.key()), part) }

pub spec fn Outbox.extends<T: Entry>(self, earlier: Outbox<T>) -> Bool {
  @last_shard == earlier.last_shard and every hash: u64 {
    every part: T {
      if earlier.has(hash, part) { @has(hash, part) }
    }
  }
}

// Work that's split into jobs, each of which finds some entries.
pub trait Finder {
  type Job
  type Found: Entry + Plain

  // What the entries stand for, and which of those each job has to find.
  type Item
  spec is_for(self, hash: u64, entry: Self.Found, item: Self.Item) -> Bool
  spec is_due(self, job: Self.Job, item: Self.Item) -> Bool

  find(self, jobs: [Self.Job], edit outbox: Outbox<Self.Found>)
    claim outbox.extends(old outbox) and are_done(self, jobs, outbox)
}

pub spec fn is_sent<F: Finder>(finder: F, outbox: Outbox<F.Found>, item: F.Item) -> Bool {
  any hash: u64 {
    any entry: F.Found { finder.is_for(hash, entry, item) and outbox.has(hash, entry) }
  }
}

pub spec fn are_done<F: Finder>(finder: F, jobs: [F.Job], outbox: Outbox<F.Found>) -> Bool {
  every job in jobs {
    every item: F.Item {
      if finder.is_due(job, item) { is_sent(finder, outbox, item) }
    }
  }
}

pub spec fn is_kept<F: Finder>(finder: F, shards: Shards<F.Found>, item: F.Item) -> Bool {
  any hash: u64 {
    any entry: F.Found {
      finder.is_for(hash, entry, item) and any_holds(shards.entries_for(hash), entry)
    }
  }
}

pub spec fn are_gathered<F: Finder>(finder: F, jobs: [F.Job], shards: Shards<F.Found>) -> Bool {
  every job in jobs {
    every item: F.Item {
      if finder.is_due(job, item) { is_kept(finder, shards, item) }
    }
  }
}

// Merges the entries that are found for each job, until there's no room for more.
pub fn gather<F: Finder>(finder: F, jobs: [F.Job], room: u32) -> Shards<F.Found> {
  claim result.has_overflowed() or are_gathered(finder, jobs, result)

  count = if jobs.size >= jobs_per_round and room >= min_sharded_room { shard_count } else { 1 }
  var shards = Shards { tables: List.filled_by(count, _ => Table<F.Found>.new(room / u32(count))) }
  var outboxes = List<Outbox<F.Found>>(), done = 0, rounds = 1, expected = 0
  while done < jobs.size and not shards.has_overflowed() {
    invariant shards.tables.size == count
      and every outbox in outboxes { outbox.last_shard == count - 1 }
    invariant 0 <= done <= jobs.size
      and (shards.has_overflowed() or are_gathered(finder, jobs[..done], shards))

    batch = jobs[done..].first_items(rounds * jobs_per_round)
    per_outbox = min(1 << (batch.size / (2 * batch_outboxes)).bit_width(), jobs_per_round)
    used = batch.size.ceil_div(per_outbox)
    outboxes.grow_to(used, Outbox<F.Found> {
      by_shard: [List<F.Found>(); shard_count],
      last_shard: count - 1,
    })

    share_out(finder, batch, per_outbox, edit outboxes[..used])

    before = shards.size()
    spec earlier = shards
    shards.take_in(outboxes[..used], jobs_per_round / per_outbox, expected)
    proof one_more_batch(finder, jobs, done, batch, outboxes[..used], earlier, shards)
    done += batch.size

    // Size the next batch and the tables by how this one went. New keys only get rarer.
    found = outboxes[..used].sum(outbox => outbox.by_shard.sum(entries => entries.size))
    added = shards.size() - before
    until_full = (Int(room) - shards.size()) * rounds / (added + 1) + 1
    expected = (shards.size() + added * (jobs.size - done) / batch.size) / count
    rounds = max(min(min(batch_entries * rounds / (found + 1), until_full), 4 * rounds), 1)
  }

  shards.trim()
  shards
}

// Empties each outbox, and fills it with what its share of the jobs find.
fn share_out<F: Finder>(
  finder: F,
  jobs: [F.Job],
  per_outbox: Size,
  edit outboxes: [Outbox<F.Found>],
) {
  proved require jobs.size <= outboxes.size * per_outbox
  claim every i, outbox in outboxes { outbox.last_shard == (old outboxes)[i].last_shard }
  claim every job in jobs {
    any outbox in outboxes { are_done(finder, [job], outbox) }
  }

  outboxes.parallel_each((i, edit outbox) => {
    invariant every j, job in jobs {
      j >= i * per_outbox or any k in 0..i { are_done(finder, [job], outboxes[k]) }
    }

    for edit found in outbox.by_shard { found.clear() }
    finder.find(jobs.chunk_up_to(i, per_outbox), edit outbox)
  })
}

fn Shards.trim(edit self) {
  claim identical(self, old self)

  @tables.parallel_each((_, edit own) => own.trim())
}

pub fn only<T: Entry + Plain>(entry: T) -> Shards<T> {
  claim any_holds(result.entries_for(T.hash_of(entry.key())), entry)

  var own = Table<T>.new(2)  // A table that's never full can't overflow.
  own.add_all([entry])
  prove any_holds([entry], entry)
  Shards { tables: [own] }
}

// It takes as many rounds at once as it can, if only the last of them could overflow a shard.
fn Shards.take_in(edit self, outboxes: [Outbox<T>], per_round: Size, expected: Int) {
  claim @has_taken(old self, outboxes)

  var start = 0
  while start < outboxes.size and not @has_overflowed() {
    end = start + @safe_count(outboxes[start..], per_round)
    @add_all(outboxes[start..end], expected)
    start = end
  }
}

// Returns how many of the outboxes are in the rounds up to the first that could overflow a shard.
fn Shards.safe_count(self, outboxes: [Outbox<T>], per_round: Size) -> Size {
  var count: Size = 0, left = @tables.map(own => own.room_left())
  while count < outboxes.size and left.all(room => room >= 0) {
    for outbox in outboxes[count..].first_items(per_round) {
      for shard, edit room in left { room -= outbox.by_shard[shard].size }
      count += 1
    }
  }

  count
}

fn Shards.add_all(edit self, outboxes: [Outbox<T>], expected: Int) {
  claim @has_taken(old self, outboxes)

  @tables.parallel_each((shard, edit own) => add_share(edit own, outboxes, shard, expected))
}

fn add_share<T: Entry + Plain>(
  edit own: Table<T>,
  outboxes: [Outbox<T>],
  shard: Shard,
  expected: Int,
) {
  claim has_share(own, old own, outboxes, shard)

  for outbox in outboxes { own.add_all(outbox.by_shard[shard], expected) }
}

pub fn Shards.size(self) -> Int { @tables.sum(own => own.entries.size) }

pub fn Shards.has_overflowed(self) -> Bool { @tables.any(own => own.has_overflowed) }

// Looks up many keys at once, a pass at a time as a table does. `hits` has a bit for each of this
// pass's hashes that's still to be tried.
pub type Lookups<T: Entry + Plain> {
  pub readonly shards: read Shards<T>,
  pub readonly hashes: [u64],
  start: Int = -pass_size,
  hits: u64 = 0,
  guesses: [u32; pass_size] = [0; pass_size],
}

pub spec fn Lookups.is_pending(self, i: Int) -> Bool {
  i >= @start + pass_size or has_bit(@hits, i - @start)
}

pub spec fn Lookups.is_for(self, shards: Shards<T>, hashes: [u64]) -> Bool {
  identical(@shards, shards) and @hashes == hashes
}

pub inline fn Shards.look_up(self, hashes: [u64]) -> Lookups<T> {
  claim result.is_for(self, hashes) and every i in 0..hashes.size { result.is_pending(i) }

  for hash in hashes.first_items(pass_size) { @table_for(hash).prefetch(hash) }
  Lookups { shards: self, hashes }
}

// Returns the index of the next hash that may have an entry.
pub inline fn Lookups.next(edit self) -> Int? {
  claim @is_for(old @shards, old @hashes)
  claim every i, hash in @hashes {
    if (old self).is_pending(i) and @shards.has_hash(hash) {
      result is some(found) and (found == i or @is_pending(i))
    }
  }

  while @hits == 0 {
    invariant every i, hash in @hashes {
      if (old self).is_pending(i) and @shards.has_hash(hash) { @is_pending(i) }
    }

    @start += pass_size
    if @start >= @hashes.size { return none }
    @hits = @shards.guess_pass(@hashes[@start..], edit @guesses)
  }

  i = @hits.trailing_zeros()
  proof drops_lowest(@hits)
  @hits &= @hits - 1
  @start + i
}

// Takes the index that `next` just returned and its key, and returns the entry for that key.
pub inline fn Lookups.find(self, i: Int, key: T) -> read T? {
  claim 0 <= i < @hashes.size and every entry in @shards.entries_for(@hashes[i]) {
    if identical(entry.key(), key.key()) { result is some(found) and identical(found, entry) }
  }

  own = @shards.table_for(@hashes[i])
  own.entries[try own.find_from(@guesses[i & (pass_size - 1)], key)]
}

// Guesses at the first pass of these hashes, and starts fetching the buckets for the second.
inline fn Shards.guess_pass(self, hashes: [u64], edit guesses: [u32; pass_size]) -> u64 {
  claim every i, hash in hashes {
    if i < pass_size and @has_hash(hash) { has_bit(result, i) }
  }

  now = hashes.first_items(pass_size)
  for i, hash in now {
    invariant every j in 0..i { guesses[j] != 0 or not @has_hash(now[j]) }

    own = @table_for(hash)
    guesses[i] = own.guess(hash)
    own.prefetch_entry(guesses[i])
  }

  for hash in hashes[now.size..].first_items(pass_size) { @table_for(hash).prefetch(hash) }
  table.hits_in(guesses, now.size)
}

// Returns the table that has the key with this hash, if any does.
pub inline fn Shards.table_for(self, hash: u64) -> read Table<T> {
  @tables[shard_of(hash, @tables.size - 1)]
}

// Returns each shard's entries, and frees the slots.
pub fn Shards.into_entries(take self) -> List<List<T>> {
  claim result.size == @tables.size
    and every i, own in @tables { identical(result[i], own.entries) }

  var lists = List<List<T>>()
  for own in take @tables { lists.push(own.into_entries()) }
  lists
}

// The hash chooses the shard, so it has to be the same for entries that have the same key.
pub inline fn Outbox.add<T: Entry>(edit self, hash: u64, take entry: T) {
  claim @extends(old self) and @has(hash, entry)

  @by_shard[shard_of(hash, @last_shard)].push(entry)
}

// Rearranges a hash so that all of one shard's are in a range, if there are several shards.
pub inline fn by_shard_first(hash: u64) -> u64 { hash.rotate_left(28) }

// It takes bits from the middle of the hash, because the tables use both ends.
inline fn shard_of(hash: u64, last_shard: Shard) -> Shard { Int(hash >> 32) & last_shard }
