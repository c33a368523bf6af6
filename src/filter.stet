// A Bloom filter of a table's keys, by their hashes. It's a small part of the table's size, so much
// more of it stays in the cache. Each key has two bits, in one word.
import ./shards { Shards }
import ./table { Entry }

const bits_per_key = 8

pub type Filter { words: List<u64> }

pub spec fn Filter.has(self, hash: u64) -> Bool {
  is_marked(@words, word_for(hash, @words.size), hash)
}

spec fn is_marked(words: [u64], at: Int, hash: u64) -> Bool {
  words.get(at) is some(word) and has_bit(word, low_bit(hash)) and has_bit(word, high_bit(hash))
}

// Each shard has its own run of words, so they can be filled side by side.
pub fn Filter.of<T: Entry + Plain>(keys: Shards<T>) -> Filter {
  claim every own in keys.tables {
    every key in own.entries { result.has(T.hash_of(key.key())) }
  }

  per_shard = keys.size() * bits_per_key / (64 * keys.tables.size) + 1
  size = per_shard * keys.tables.size
  var words = List.filled(size, u64(0))
  words.parallel_chunks(per_shard, (first, edit own) => {
    invariant every shard, keyed in keys.tables {
      shard * per_shard >= first or every key in keyed.entries {
        word_for(T.hash_of(key.key()), size) < first
          and is_marked(words, word_for(T.hash_of(key.key()), size), T.hash_of(key.key()))
      }
    }

    mark(edit own, first, size, keys.tables[first / per_shard].entries)
  })

  Filter { words }
}

// Takes the words from `first` on, of a filter that has `size` in all.
fn mark<T: Entry>(edit words: [u64], first: Int, size: Size, keys: [T]) {
  claim are_marked(words, first, size, keys)

  for done, key in keys {
    invariant are_marked(words, first, size, keys[..done])

    hash = key.key_hash()
    words[word_for(hash, size) - first] |= (u64(1) << low_bit(hash)) | (u64(1) << high_bit(hash))
  }
}

spec fn are_marked<T: Entry>(words: [u64], first: Int, size: Size, keys: [T]) -> Bool {
  every key in keys {
    is_marked(words, word_for(T.hash_of(key.key()), size) - first, T.hash_of(key.key()))
  }
}

pub inline fn Filter.prefetch(self, hash: u64) { @words.prefetch(word_for(hash, @words.size)) }

// Returns false only if no key has this hash.
pub inline fn Filter.may_have(self, hash: u64) -> Bool {
  claim result == @has(hash)

  word = @words[word_for(hash, @words.size)]
  (word >> low_bit(hash)) & (word >> high_bit(hash)) & 1 == 1
}

inline fn word_for(hash: u64, size: Size) -> Int {
  Int(shards.by_shard_first(hash).mul_high(u64(size)))
}

inline fn low_bit(hash: u64) -> Int { Int(hash & 63) }

inline fn high_bit(hash: u64) -> Int { Int(hash >> 58) }
