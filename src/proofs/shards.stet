// Why gathering keeps all that the jobs find, unless a shard overflows.
part of shards

// The table has what it had, and what the outboxes have for this shard.
spec fn has_share<T: Entry + Plain>(
  own: Table<T>,
  earlier: Table<T>,
  outboxes: [Outbox<T>],
  shard: Int,
) -> Bool {
  0 <= shard < shard_count
    and (own.has_overflowed
      or (not earlier.has_overflowed and every part: T {
        if any_holds(earlier.entries, part)
            or any outbox in outboxes { any_holds(outbox.by_shard[shard], part) } {
          any_holds(own.entries, part)
        }
      }))
}

spec fn Shards.has_taken(self, earlier: Shards<T>, outboxes: [Outbox<T>]) -> Bool {
  @tables.size == earlier.tables.size
    and (@has_overflowed()
      or every shard, own in @tables { has_share(own, earlier.tables[shard], outboxes, shard) })
}

proof fn one_more_batch<F: Finder>(
  finder: F,
  jobs: [F.Job],
  done: Int,
  batch: [F.Job],
  outboxes: [Outbox<F.Found>],
  earlier: Shards<F.Found>,
  shards: Shards<F.Found>,
) {
  require 0 <= done, done + batch.size <= jobs.size, identical(batch, jobs[done..done + batch.size])
  require are_gathered(finder, jobs[..done], earlier), shards.has_taken(earlier, outboxes)
  require every outbox in outboxes { outbox.last_shard == shards.tables.size - 1 }
  require every job in batch {
    any outbox in outboxes { are_done(finder, [job], outbox) }
  }

  claim shards.has_overflowed() or are_gathered(finder, jobs[..done + batch.size], shards)

  if not shards.has_overflowed() {
    prove every hash: u64 {
      every part: F.Found {
        if any_holds(earlier.entries_for(hash), part)
            or any outbox in outboxes { outbox.has(hash, part) } {
          any_holds(shards.entries_for(hash), part)
        }
      }
    }

    prove every item: F.Item {
      if is_kept(finder, earlier, item)
          or any outbox in outboxes { is_sent(finder, outbox, item) } {
        is_kept(finder, shards, item)
      }
    }
  }
}
