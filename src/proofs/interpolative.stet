// A block's code as a list of bits, and why the encoder writes it and the decoder reads it.

part of interpolative

// A place in the order that `each_split` goes in. A stride of 0 is the end.
spec fn is_split(stride: Int, middle: Int) -> Bool {
  (stride == 0 and middle == 0)
    or middle > 0
      and (stride == 1 and middle % 2 == 1
        or stride == 2 and middle % 4 == 2
        or stride == 4 and middle % 8 == 4
        or stride == 8 and middle % 16 == 8
        or stride == 16 and middle % 32 == 16
        or stride == 32 and middle % 64 == 32
        or stride == 64 and middle % 128 == 64)
}

// The stride of the level that has this position.
spec fn stride_of(at: Int) -> Int {
  if at % 2 == 1 { return 1 }
  if at % 4 == 2 { return 2 }
  if at % 8 == 4 { return 4 }
  if at % 16 == 8 { return 8 }
  if at % 32 == 16 { return 16 }
  if at % 64 == 32 { 32 } else { 64 }
}

// Whether the decoder has a position's number by the time that it gets to this split.
spec fn is_known(at: Int, size: Int, stride: Int, middle: Int) -> Bool {
  at == 0 or at == size - 1 or stride_of(at) > stride or (stride_of(at) == stride and at < middle)
}

proof fn neighbors_are_known(size: Int, stride: Int, middle: Int) {
  require is_split(stride, middle), stride > 0, middle < size - 1, size <= max_block_size

  claim is_known(middle - stride, size, stride, middle)
  claim is_known(min(middle + stride, size - 1), size, stride, middle)
  claim every at in middle + 1..min(middle + 2 * stride, size) { stride_of(at) != stride }
}

spec fn exact_range(block: [u32], stride: Int, middle: Int) -> (Int, Int) {
  require 0 < stride <= middle < block.size - 1

  right = min(middle + stride, block.size - 1)
  (block[middle - stride] + stride, block[right] - (right - middle))
}

spec fn codeword_at(block: [u32], stride: Int, middle: Int) -> Codeword {
  require is_block(block), 0 < stride <= middle < block.size - 1

  claim 0 <= result.width <= 32 and result.bits >> result.width == 0

  proof rises_by_steps(block, middle - stride, middle)
  proof rises_by_steps(block, middle, min(middle + stride, block.size - 1))

  (lowest, highest) = exact_range(block, stride, middle)
  proof codeword_fits(u32(block[middle] - lowest), u32(highest - lowest))
  to_codeword(u32(block[middle] - lowest), u32(highest - lowest))
}

proof fn codeword_fits(offset: u32, largest: u32) {
  require offset <= largest

  spec word = to_codeword(offset, largest)
  claim 0 <= word.width <= 32 and word.bits >> word.width == 0 by bits
}

// The bits of the codewords from this split on.
spec fn bits_from(block: [u32], stride: Int, middle: Int) -> [Bool] {
  require is_block(block), 0 <= stride <= middle
  decreases (stride, max(block.size - middle, 0))

  if stride == 0 { return [] }
  if middle >= block.size - 1 { return bits_from(block, stride / 2, stride / 2) }
  word = codeword_at(block, stride, middle)
  range_list(0, word.width).map(bit => has_bit(word.bits, bit))
    + bits_from(block, stride, middle + 2 * stride)
}

spec fn bits_of(block: [u32]) -> [Bool] {
  require is_block(block)

  bits_from(block, first_stride(block.size), first_stride(block.size))
}

pub proof fn pair_has_no_code(block: [u32]) {
  require is_block(block), block.size == 2

  claim code_of(block) == []
}

spec fn is_word_at(bits: [Bool], position: Int, word: Codeword) -> Bool {
  0 <= position
    and 0 <= word.width <= 32
    and word.bits >> word.width == 0
    and position + word.width <= bits.size
    and every bit in 0..word.width { bits[position + bit] == has_bit(word.bits, bit) }
}

proof fn next_codeword(block: [u32], stride: Int, middle: Int, all: [Bool], position: Int) {
  require is_block(block), 0 < stride <= middle < block.size - 1, 0 <= position <= all.size
  require bits_from(block, stride, middle) == all[position..]

  spec word = codeword_at(block, stride, middle)
  claim exact_range(block, stride, middle).0
    <= block[middle]
    <= exact_range(block, stride, middle).1
  claim is_word_at(all, position, word)
  claim bits_from(block, stride, middle + 2 * stride) == all[position + word.width..]

  rises_by_steps(block, middle - stride, middle)
}

// Past the end, there are zeros.
spec fn is_set(bits: [Bool], at: Int) -> Bool { 0 <= at < bits.size and bits[at] }

spec fn byte_of(bits: [Bool], at: Int) -> u8 {
  opaque

  claim every bit in 0..8 { has_bit(result, bit) == is_set(bits, 8 * at + bit) }

  u8(is_set(bits, 8 * at))
    | (u8(is_set(bits, 8 * at + 1)) << 1)
    | (u8(is_set(bits, 8 * at + 2)) << 2)
    | (u8(is_set(bits, 8 * at + 3)) << 3)
    | (u8(is_set(bits, 8 * at + 4)) << 4)
    | (u8(is_set(bits, 8 * at + 5)) << 5)
    | (u8(is_set(bits, 8 * at + 6)) << 6)
    | (u8(is_set(bits, 8 * at + 7)) << 7)
}

spec fn packed(bits: [Bool]) -> [u8] {
  range_list(0, (bits.size + 7) / 8).map(at => byte_of(bits, at))
}

proof fn byte_is(byte: u8, bits: [Bool], at: Int) {
  require every bit in 0..8 { has_bit(byte, bit) == is_set(bits, 8 * at + bit) }

  claim byte == byte_of(bits, at)

  same_bits(byte, byte_of(bits, at))
}

proof fn same_bits(one: u64, other: u64) {
  claim if every bit in 0..64 { has_bit(one, bit) == has_bit(other, bit) } { one == other } by bits
}

// The encoder has finished `size` bytes, and has stored the start of the next.
spec fn is_written(room: [u8], all: [Bool], size: Int, pending: u64, pending_bits: Int) -> Bool {
  0 <= size < room.size
    and room[size] == pending
    and (every at in 0..size { room[at] == byte_of(all, at) })
    and every bit in 0..64 {
      has_bit(pending, bit) == (bit < pending_bits and is_set(all, 8 * size + bit))
    }
}

// The bytes after `store_le64`.
spec fn stored(room: [u8], at: Int, word: u64) -> [u8] {
  range_list(0, room.size)
    .map(i => if at <= i < at + 8 { u8.wrap(word >> (8 * (i - at))) } else { room[i] })
}

proof fn word_is_written(
  room: [u8],
  all: [Bool],
  size: Int,
  pending: u64,
  pending_bits: Int,
  word: Codeword,
) {
  require 0 <= pending_bits < 8, is_written(room, all, size, pending, pending_bits)
  require is_word_at(all, 8 * size + pending_bits, word)

  spec joined = pending | (word.bits <<% pending_bits)
  spec bits = pending_bits + word.width
  claim size + 8 > room.size
    or is_written(
      stored(room, size, joined),
      all,
      size + bits / 8,
      joined >> (8 * (bits / 8)),
      bits % 8,
    )

  prove every at in 0..bits / 8 { u8.wrap(joined >> (8 * at)) == byte_of(all, size + at) } by {
    byte_is(u8.wrap(joined >> (8 * at)), all, size + at)
  }

  spec rest = joined >> (8 * (bits / 8))
  prove every bit in 0..64 {
    has_bit(rest, bit) == (bit < bits % 8 and is_set(all, 8 * (size + bits / 8) + bit))
  }

  prove every bit in 0..64 { has_bit(u8.wrap(rest), bit) == has_bit(rest, bit) }
  same_bits(u8.wrap(rest), rest)
}

proof fn all_is_written(room: [u8], all: [Bool], size: Int, pending: u64, pending_bits: Int) {
  require 0 <= pending_bits < 8, is_written(room, all, size, pending, pending_bits)
  require 8 * size + pending_bits == all.size

  claim room[..size + Int(pending_bits > 0)] == packed(all)

  byte_is(room[size], all, size)
}

// The code has these bits, and there's room to load a word at any of them.
spec fn has_bits(code: [u8], all: [Bool]) -> Bool {
  (all.size + 7) / 8 + padding <= code.size
    and every at in 0..(all.size + 7) / 8 { code[at] == byte_of(all, at) }
}

proof fn code_has_bits(block: [u32], code: [u8]) {
  require is_block(block),
    code_of(block).size + padding <= code.size,
    code_of(block).is_prefix_of(code)

  claim has_bits(code, bits_of(block))
}

proof fn bit_of_load(code: [u8], at: Int, bit: Int) {
  require 0 <= at, at + 8 <= code.size, 0 <= bit < 64

  claim has_bit(code.load_le64(at), bit) == has_bit(code[at + bit / 8], bit % 8)
}

proof fn word_is_read(code: [u8], all: [Bool], position: Int, offset: u32, largest: u32) {
  require offset <= largest,
    has_bits(code, all),
    is_word_at(all, position, to_codeword(offset, largest))

  spec word = to_codeword(offset, largest)
  spec window = code.load_le64(position / 8) >> (position % 8)
  claim from_codeword(window, largest) == (offset, word.width)

  prove every bit in 0..word.width { has_bit(window, bit) == has_bit(word.bits, bit) } by {
    bit_of_load(code, position / 8, position % 8 + bit)
  }

  spec rebuilt = word.bits | ((window >> word.width) <<% word.width)

  same_bits(rebuilt, window)
  codeword_reads_back(offset, largest, window >> word.width)
}
