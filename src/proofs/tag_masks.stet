// Where a tally keeps each part of a count, and why its bytes never carry.

part of tag_masks

// The same, without the masks that are pending.
spec fn MaskTally.added(self, bit: Int) -> Int {
  require 0 <= bit < mask_bits

  (@counts.get(bit) else 0) + 8 * eights_of(@eights, bit) + low_count(@ones, @twos, @fours, bit)
}

spec fn low_count(ones: Mask, twos: Mask, fours: Mask, bit: Int) -> Int {
  Int(marks(ones, bit)) + 2 * Int(marks(twos, bit)) + 4 * Int(marks(fours, bit))
}

spec fn eights_of(eights: [Mask; 8], bit: Int) -> Int {
  require 0 <= bit < mask_bits

  byte_of(eights[bit % 8][bit / 64], bit % 64 / 8)
}

spec fn byte_of(word: u64, at: Int) -> Int {
  require 0 <= at < 8

  (word >> (8 * at)) & 0xff
}

spec fn bit_of(word: u64, bit: Int) -> Int { Int(has_bit(word, bit)) }

proof fn bytes_dont_carry(word: u64, carries: u64, shift: Int, at: Int) {
  require 0 <= shift < 8, 0 <= at < 8, every byte in 0..8 { byte_of(word, byte) < 128 }

  claim word + ((carries >> shift) & low_bits) <= u64.max_value() by bits
  claim byte_of(word +% ((carries >> shift) & low_bits), at)
    == byte_of(word, at) + bit_of(carries, 8 * at + shift) by bits
}
