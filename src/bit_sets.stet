// Facts about a loop that visits a word's set bits, from the lowest.

pub proof fn drops_lowest(bits: u64) {
  require bits != 0
  claim bits.trailing_zeros() < 64 and has_bit(bits, bits.trailing_zeros())
  claim every k in 0..64 {
    has_bit(bits & (bits - 1), k) == (has_bit(bits, k) and k != bits.trailing_zeros())
  }

  claim (bits & (bits - 1)).count_ones() == bits.count_ones() - 1
}

pub proof fn drops_lowest32(bits: u32) {
  require bits != 0
  claim bits.trailing_zeros() < 32 and has_bit32(bits, bits.trailing_zeros())
  claim every k in 0..32 {
    has_bit32(bits & (bits - 1), k) == (has_bit32(bits, k) and k != bits.trailing_zeros())
  }
}
