// A mask has a bit for each of the archive's common tags.

part proofs/tag_masks

pub const mask_words = 4
pub const mask_bits = 64 * mask_words

pub type Mask = [u64; mask_words]

pub const empty_mask: Mask = [0; mask_words]

// The last bit isn't used, so that a byte can hold any bit's number or else this one.
pub const max_common = mask_bits - 1

pub spec fn marks(mask: Mask, bit: Int) -> Bool {
  0 <= bit < mask_bits and has_bit(mask[bit / 64], bit % 64)
}

pub inline fn add(edit mask: Mask, bit: u32) {
  claim every other in 0..mask_bits {
    marks(mask, other) == (marks(old mask, other) or other == bit)
  }

  mask[bit / 64] |= u64(1) << (bit % 64)
}

pub inline fn has(mask: Mask, bit: u32) -> Bool {
  claim result == marks(mask, bit)

  (mask[bit / 64] >> (bit % 64)) & 1 == 1
}

// Whether a mask has none of another's bits. It has no branch, since the answer is hard to predict.
pub inline fn avoids(mask: Mask, other: Mask) -> Bool {
  claim result == every bit in 0..mask_bits { not (marks(mask, bit) and marks(other, bit)) }

  var in_both = u64(0)
  for at in 0..mask_words {
    invariant (in_both == 0)
      == every bit in 0..64 * at { not (marks(mask, bit) and marks(other, bit)) }

    in_both |= mask[at] & other[at]
  }

  in_both == 0
}

// Whether a mask has all of another's bits.
pub inline fn covers(mask: Mask, other: Mask) -> Bool {
  claim result == every bit in 0..mask_bits { marks(mask, bit) or not marks(other, bit) }

  var missing = empty_mask
  for at in 0..mask_words { missing[at] = ~mask[at] }
  avoids(missing, other)
}

// Counts how many masks have each bit, with a carry-save adder (Harley and Seal's method).
//
// Masks wait in `pending` until there are eight. The low three bits of each count are in `ones`,
// `twos` and `fours`. Byte b of `eights[s]` has more of the count for bit s of a mask's byte b, and
// is moved to `counts` before it can overflow.
pub type MaskTally {
  size: Size = 0,
  pending: [Mask; 8] = [empty_mask; 8],
  ones: Mask = empty_mask,
  twos: Mask = empty_mask,
  fours: Mask = empty_mask,
  eights: [Mask; 8] = [empty_mask; 8],
  counts: List<u32>,
}

// How many of the masks so far have this bit.
pub spec fn MaskTally.count(self, bit: Int) -> Int {
  require 0 <= bit < mask_bits

  @added(bit) + @pending[..@size % 8].count(mask => marks(mask, bit))
}

pub spec fn MaskTally.is_valid(self) -> Bool {
  @counts.size == mask_bits and every bit in 0..mask_bits {
    eights_of(@eights, bit) <= @size / 8 % 128 and (@size > 0 or @added(bit) == @counts[bit])
  }
}

pub fn MaskTally.new() -> MaskTally {
  claim result.is_valid() and every bit in 0..mask_bits { result.count(bit) == 0 }

  MaskTally { counts: List.filled(mask_bits, u32(0)) }
}

pub inline fn MaskTally.add(edit self, mask: Mask) {
  proved require @is_valid()

  claim @is_valid() and @size == old @size + 1
  claim every bit in 0..mask_bits { @count(bit) == (old self).count(bit) + Int(marks(mask, bit)) }

  @pending[@size % 8] = mask
  prove identical(@pending[..@size % 8 + 1], (old @pending)[..@size % 8] + [mask])
  @size += 1
  if @size % 8 != 0 { return }

  add_carries(edit @eights, @add_pending())
  if @size % (8 * 128) == 0 { @move_eights() }
}

// Adds the pending masks to the low three bits of the counts, and returns the carries.
inline fn MaskTally.add_pending(edit self) -> Mask {
  claim @size == old @size and @counts == old @counts and @eights == old @eights
  claim every bit in 0..mask_bits {
    low_count(@ones, @twos, @fours, bit) + 8 * Int(marks(result, bit))
      == low_count(old @ones, old @twos, old @fours, bit)
        + (old @pending).count(mask => marks(mask, bit))
  }

  var carries = empty_mask
  for at in 0..mask_words {
    invariant every later in at..mask_words {
      @ones[later] == old @ones[later]
        and @twos[later] == old @twos[later]
        and @fours[later] == old @fours[later]
    }

    invariant every bit in 0..64 * at {
      low_count(@ones, @twos, @fours, bit) + 8 * Int(marks(carries, bit))
        == low_count(old @ones, old @twos, old @fours, bit)
          + @pending.count(mask => marks(mask, bit))
    }

    carries[at] = add_eight(edit @ones[at], edit @twos[at], edit @fours[at], @pending, at)
  }

  carries
}

inline fn add_eight(
  edit ones: u64,
  edit twos: u64,
  edit fours: u64,
  masks: [Mask; 8],
  at: Int,
) -> u64 {
  claim every bit in 0..64 {
    bit_of(ones, bit) + 2 * bit_of(twos, bit) + 4 * bit_of(fours, bit) + 8 * bit_of(result, bit)
      == bit_of(old ones, bit)
        + 2 * bit_of(old twos, bit)
        + 4 * bit_of(old fours, bit)
        + masks.count(mask => marks(mask, 64 * at + bit))
  }

  first_twos = add_bits(edit ones, masks[0][at], masks[1][at])
  second_twos = add_bits(edit ones, masks[2][at], masks[3][at])
  first_fours = add_bits(edit twos, first_twos, second_twos)
  third_twos = add_bits(edit ones, masks[4][at], masks[5][at])
  fourth_twos = add_bits(edit ones, masks[6][at], masks[7][at])
  second_fours = add_bits(edit twos, third_twos, fourth_twos)
  add_bits(edit fours, first_fours, second_fours)
}

// Adds two words to a third, bit by bit, and returns the carries.
inline fn add_bits(edit sum: u64, one: u64, other: u64) -> u64 {
  claim every bit in 0..64 {
    bit_of(sum, bit) + 2 * bit_of(result, bit)
      == bit_of(old sum, bit) + bit_of(one, bit) + bit_of(other, bit)
  }

  carries = (one & other) | (sum & (one ^ other))
  sum ^= one ^ other
  carries
}

inline fn add_carries(edit eights: [Mask; 8], carries: Mask) {
  proved require every bit in 0..mask_bits { eights_of(eights, bit) < 128 }

  claim every bit in 0..mask_bits {
    eights_of(eights, bit) == eights_of(old eights, bit) + Int(marks(carries, bit))
  } by {
    spec word = (old eights)[bit % 8][bit / 64]
    prove every byte in 0..8 { byte_of(word, byte) < 128 } by {
      prove eights_of(old eights, bit / 64 * 64 + 8 * byte + bit % 8) < 128
    }

    bytes_dont_carry(word, carries[bit / 64], bit % 8, bit % 64 / 8)
  }

  for shift in 0..8 {
    invariant every row in 0..8 {
      every word in 0..mask_words {
        eights[row][word]
          == (old eights)[row][word]
            + if row < shift { (carries[word] >> row) & low_bits } else { 0 }
      }
    }

    for at in 0..mask_words { eights[shift][at] += (carries[at] >> shift) & low_bits }
  }
}

// The lowest bit of each byte.
const low_bits: u64 = 0x0101_0101_0101_0101

fn MaskTally.move_eights(edit self) {
  proved require @counts.size == mask_bits

  claim @size == old @size and @counts.size == mask_bits
  claim every bit in 0..mask_bits {
    @added(bit) == (old self).added(bit) and eights_of(@eights, bit) == 0
  }

  for bit, edit count in @counts {
    count += 8 * u32((@eights[bit % 8][bit / 64] >> (bit & 56)) & 0xff)
  }

  @eights = [empty_mask; 8]
}

pub inline fn MaskTally.into_counts(take self) -> List<u32> {
  proved require @is_valid()

  claim result.size == mask_bits and every bit, count in result { count == (old self).count(bit) }

  if @size == 0 { return take @counts }

  while @size % 8 != 0 {
    invariant @is_valid() and every bit in 0..mask_bits { @count(bit) == (old self).count(bit) }

    @add(empty_mask)
  }

  @move_eights()
  for at, edit count in @counts {
    bit = u32(at)
    count += u32(has(@ones, bit)) + 2 * u32(has(@twos, bit)) + 4 * u32(has(@fours, bit))
  }

  take @counts
}
