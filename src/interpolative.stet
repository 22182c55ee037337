// Binary interpolative coding of one block of rising numbers.
//
// The caller keeps a block's first number, last number and size, and the code holds the numbers
// between. Each is written once a number on either side of it is known, as its offset in the range
// that those two leave for it. The ranges narrow as the code goes on, and a number that has only
// one place to be, as in a run of consecutive numbers, takes no bits.
//
// The order is position 64, then 32 and 96, then 16, 48, 80 and 112, and so on, leaving out those
// past the block's end. Going level by level needs no stack, and lets the processor work out one
// number's range while it's still reading the number before.
//
// An offset is in truncated binary. Bits are packed lowest first, and padded to a whole byte.

part proofs/interpolative

import ./sequences { is_rising, rises_by_steps }

pub const max_block_size = 128

// The decoder loads eight bytes at a time, so this many bytes have to follow a block's code.
pub const padding = 8

pub type Buffer = [u32; max_block_size]

pub fn empty_buffer() -> Buffer { [u32(0); max_block_size] }

pub spec fn is_block(numbers: [u32]) -> Bool {
  1 <= numbers.size <= max_block_size and is_rising(numbers)
}

// A block's code. `encode` writes this, and `decode` reads the block back from it.
pub spec fn code_of(block: [u32]) -> [u8] {
  opaque

  require is_block(block)

  packed(bits_of(block))
}

// Appends the code for all but the first and last of the numbers.
pub simd fn encode(numbers: [u32], edit code: List<u8>) {
  require 1 <= numbers.size <= max_block_size
  proved require is_block(numbers)

  claim code == old code + code_of(numbers)

  // Each step stores a whole word, and moves on by the bytes that are finished.
  start = code.size
  code.grow_by(4 * numbers.size + padding, 0)
  edit room = code[start..]
  var pending = u64(0), pending_bits = 0, size = 0
  spec all = bits_of(numbers)
  each_split(numbers.size, (stride, middle) => {
    invariant bits_from(numbers, stride, middle) == all[8 * size + pending_bits..]
    invariant is_written(room, all, size, pending, pending_bits)

    proof next_codeword(numbers, stride, middle, all, 8 * size + pending_bits)
    (lowest, highest) = range_of(numbers, numbers.size, stride, middle)
    word = to_codeword(numbers[middle] - lowest, highest - lowest)
    spec before = room
    proof word_is_written(before, all, size, pending, pending_bits, word)
    pending |= word.bits << pending_bits
    room.store_le64(size, pending)
    prove room == stored(before, size, pending)
    bits = pending_bits + word.width
    size += bits >> 3
    pending >>= bits & 56
    pending_bits = bits & 7
  })

  proof all_is_written(room, all, size, pending, pending_bits)
  code.truncate(start + size + Int(pending_bits > 0))
}

// The bytes ended before the block's code and its padding did.
pub data Truncated {}

// Fills `numbers[..size]` with the block whose code is at the start of `code`. Any bits are the
// code of some block, so the only damage that it can notice is that there are too few.
pub inline fn decode(
  code: [u8],
  first: u32,
  last: u32,
  size: Size,
  edit numbers: Buffer,
  block: ProofOnly<List<u32>>,
) fails Truncated {
  require 1 <= size <= max_block_size
  proved require is_block(block), size == block.size, first == block[0], last == block[size - 1]
  proved require code_of(block).size + padding <= code.size, code_of(block).is_prefix_of(code)

  claim succeeds and numbers[..size] == block

  numbers[0] = first
  numbers[size - 1] = last
  var position = 0
  spec all = bits_of(block)
  proof code_has_bits(block, code)
  each_split(size, (stride, middle) => {
    invariant is_split(stride, middle)
    invariant 0 <= position <= all.size and bits_from(block, stride, middle) == all[position..]
    invariant every at in 0..size {
      not is_known(at, size, stride, middle) or numbers[at] == block[at]
    }

    proof next_codeword(block, stride, middle, all, position)
    proof neighbors_are_known(size, stride, middle)
    (lowest, highest) = range_of(numbers, size, stride, middle)
    prove (lowest, highest) == exact_range(block, stride, middle)
    bytes = code.le64(position >> 3) else fail Truncated {}
    proof word_is_read(code, all, position, u32(block[middle] - lowest), highest - lowest)
    (offset, width) = from_codeword(bytes >> (position & 7), highest - lowest)
    numbers[middle] = lowest + offset
    position += width
  })
}

// Visits each inner position of a block, after the stride of its level.
inline fn each_split<E>(size: Size, visit: fn(Int, Int) fails E) fails E {
  require 1 <= size <= max_block_size

  var stride = first_stride(size), middle = stride
  while stride > 0 {
    while middle < size - 1 {
      visit(stride, middle)
      middle += 2 * stride
    }

    stride /= 2
    middle = stride
  }
}

inline fn first_stride(size: Size) -> Int {
  require 1 <= size <= max_block_size

  claim is_split(result, result) and (size == 1 or size <= 2 * result)

  (1 << u64(size - 1).bit_width()) / 2
}

// Returns the least and greatest that a position's number can be, given the nearest numbers on its
// left and right that are known by then.
inline fn range_of(numbers: [u32], size: Size, stride: Int, middle: Int) -> (u32, u32) {
  right = min(middle + stride, size - 1)
  (numbers[middle - stride] + u32(stride), numbers[right] - u32(right - middle))
}

data Codeword { bits: u64, width: Int }

// Truncated binary, for an offset from 0 to `largest`. With `span` the greatest power of two that's
// at most the number of choices, the offsets whose low bits are ambiguous are followed by one more
// bit, which says whether to add `span`.
fn to_codeword(offset: u32, largest: u32) -> Codeword {
  require offset <= largest

  short_width = (u64(largest) + 1).bit_width() - 1
  span = u64(1) << short_width
  is_long = (u64(offset) & (span - 1)) + span <= largest
  Codeword { bits: offset, width: short_width + Int(is_long) }
}

// Returns the offset whose codeword is in the window's lowest bits, and that codeword's width.
inline fn from_codeword(window: u64, largest: u32) -> (u32, Int) {
  short_width = (u64(largest) + 1).bit_width() - 1
  span = u64(1) << short_width
  low = window & (span - 1)
  is_long = low + span <= largest
  (u32(low | (window & (u64(is_long) << short_width))), short_width + Int(is_long))
}

// A codeword reads back as the same offset and width, whatever bits follow it.
pub proof fn codeword_reads_back(offset: u32, largest: u32, following: u64) {
  require offset <= largest

  spec word = to_codeword(offset, largest)
  claim from_codeword(word.bits | (following <<% word.width), largest)
    == (offset, word.width) by bits
}
