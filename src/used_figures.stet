// The figures that have been danced, and so can't come again if there are to be no repeats.
import ./table { mix }

// It has a bit for each figure that it tracks, by its position in the book.
pub type UsedFigures { pub readonly words: List<u64> }

pub spec fn has_figure(used: UsedFigures, figure: Int) -> Bool {
  used.words.get(figure / 64) is some(word) and has_bit(word, figure % 64)
}

pub spec fn with_figure(used: UsedFigures, figure: Size) -> UsedFigures {
  word = used.words.get(figure / 64) else return used
  UsedFigures { words: used.words.with_item_at(figure / 64, word | (u64(1) << (figure % 64))) }
}

// Both track the same figures, and each one that `few` has is in `many` too.
pub spec fn is_among(few: UsedFigures, many: UsedFigures) -> Bool {
  opaque

  few.words.size == many.words.size
    and every i in 0..few.words.size { few.words[i] & ~many.words[i] == 0 }
}

pub proof fn among_is_transitive(a: UsedFigures, b: UsedFigures, c: UsedFigures) {
  about is_among(a, b), is_among(b, c)
  claim if is_among(a, b) and is_among(b, c) { is_among(a, c) }
}

pub proof fn stays_among(few: UsedFigures, many: UsedFigures, figure: Size) {
  require is_among(few, many), not has_figure(many, figure)
  claim not has_figure(few, figure)
  claim is_among(with_figure(few, figure), with_figure(many, figure))
}

// Tracks this many figures, of which none has been danced.
pub fn UsedFigures.tracking(figure_count: Size) -> UsedFigures {
  UsedFigures { words: List.filled(figure_count.ceil_div(64), 0) }
}

// If figures may repeat, none is ever used up. So states that differ only in them are one.
pub fn UsedFigures.untracked() -> UsedFigures { UsedFigures { words: [] } }

pub inline fn UsedFigures.has(self, figure: Size) -> Bool {
  claim result == has_figure(self, figure)

  @words.get(figure / 64) is some(word) and (word >> (figure % 64)) & 1 == 1
}

pub inline fn UsedFigures.after(self, figure: Size) -> UsedFigures {
  claim result == with_figure(self, figure)

  var words = copy @words
  if edit words.get(figure / 64) is some(word) { word |= u64(1) << (figure % 64) }
  UsedFigures { words }
}

pub fn UsedFigures.keep_only(edit self, other: UsedFigures) {
  require @words.size == other.words.size
  claim is_among(self, old self) and is_among(self, other)

  for i, word in other.words { @words[i] &= word }
}

pub inline fn UsedFigures.mixed_into(self, hash: u64) -> u64 {
  var mixed = hash
  for word in @words { mixed = mix(mixed, word) }
  mixed
}
