// A Bloom filter of a table's keys, by their hashes. It's a small part of the table's size, so much
// more of it stays in the cache. Each key has two bits, in one word.
import ./shards { Shards }
import ./table { Entry }

const bits_per_key = 8

pub type Filter { words: List<u64> }

// Each shard has its own run of words, so they can be filled side by side.
pub fn Filter.of<T: Entry + Plain>(keys: Shards<T>) -> Filter {
  per_shard = keys.size() * bits_per_key / (64 * keys.tables.size) + 1
  size = per_shard * keys.tables.size
  var words = List.filled(size, u64(0))
  words.parallel_chunks(per_shard, (first, edit own) => {
    for key in keys.tables[first / per_shard].entries {
      hash = key.key_hash()
      own[word_for(hash, size) - first] |= (u64(1) << low_bit(hash)) | (u64(1) << high_bit(hash))
    }
  })

  Filter { words }
}

pub inline fn Filter.prefetch(self, hash: u64) { @words.prefetch(word_for(hash, @words.size)) }

// Returns false only if no key has this hash.
pub inline fn Filter.may_have(self, hash: u64) -> Bool {
  word = @words[word_for(hash, @words.size)]
  (word >> low_bit(hash)) & (word >> high_bit(hash)) & 1 == 1
}

inline fn word_for(hash: u64, size: Size) -> Int {
  Int(shards.by_shard_first(hash).mul_high(u64(size)))
}

inline fn low_bit(hash: u64) -> Int { Int(hash & 63) }

inline fn high_bit(hash: u64) -> Int { Int(hash >> 58) }
