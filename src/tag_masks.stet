// A mask has a bit for each of the archive's common tags.

pub const mask_words = 4

pub type Mask = [u64; mask_words]

pub const empty_mask: Mask = [0; mask_words]

// The last bit isn't used, so that a byte can hold any bit's number or else this one.
pub const max_common = 64 * mask_words - 1

pub spec fn marks(mask: Mask, bit: Int) -> Bool {
  0 <= bit < 64 * mask_words and has_bit(mask[bit / 64], bit % 64)
}

pub inline fn add(edit mask: Mask, bit: u32) {
  claim every other in 0..64 * mask_words {
    marks(mask, other) == (marks(old mask, other) or other == bit)
  }

  mask[bit / 64] |= u64(1) << (bit % 64)
}

pub inline fn has(mask: Mask, bit: u32) -> Bool {
  claim result == marks(mask, bit)

  (mask[bit / 64] >> (bit % 64)) & 1 == 1
}

// Counts how many masks have each bit, with a carry-save adder (Harley and Seal's method).
//
// Masks wait in `pending` until there are eight. The low three bits of each count are in `ones`,
// `twos` and `fours`. Byte b of `eights[s]` has more of the count for bit s of a mask's byte b, and
// is moved to `counts` before it can overflow.
pub type MaskTally {
  size: Size = 0,
  pending: [Mask; 8] = [empty_mask; 8],
  ones: Mask = empty_mask,
  twos: Mask = empty_mask,
  fours: Mask = empty_mask,
  eights: [Mask; 8] = [empty_mask; 8],
  counts: List<u32>,
}

pub fn MaskTally.new() -> MaskTally { MaskTally { counts: List.filled(64 * mask_words, u32(0)) } }

pub inline fn MaskTally.add(edit self, mask: Mask) {
  @pending[@size % 8] = mask
  @size += 1
  if @size % 8 == 0 { @add_pending() }
}

inline fn MaskTally.add_pending(edit self) {
  var carries = empty_mask
  for at in 0..mask_words {
    first_twos = add_bits(edit @ones[at], @pending[0][at], @pending[1][at])
    second_twos = add_bits(edit @ones[at], @pending[2][at], @pending[3][at])
    first_fours = add_bits(edit @twos[at], first_twos, second_twos)
    third_twos = add_bits(edit @ones[at], @pending[4][at], @pending[5][at])
    fourth_twos = add_bits(edit @ones[at], @pending[6][at], @pending[7][at])
    second_fours = add_bits(edit @twos[at], third_twos, fourth_twos)
    carries[at] = add_bits(edit @fours[at], first_fours, second_fours)
  }

  for shift in 0..8 {
    for at in 0..mask_words {
      @eights[shift][at] += (carries[at] >> shift) & 0x0101_0101_0101_0101
    }
  }

  if @size % (8 * 128) == 0 { @move_eights() }
}

// Adds two words to a third, bit by bit, and returns the carries.
inline fn add_bits(edit sum: u64, one: u64, other: u64) -> u64 {
  carries = (one & other) | (sum & (one ^ other))
  sum ^= one ^ other
  carries
}

fn MaskTally.move_eights(edit self) {
  for bit, edit count in @counts {
    count += 8 * u32((@eights[bit % 8][bit / 64] >> (bit & 56)) & 0xff)
  }

  @eights = [empty_mask; 8]
}

pub inline fn MaskTally.into_counts(take self) -> List<u32> {
  if @size == 0 { return take @counts }

  while @size % 8 != 0 { @add(empty_mask) }
  @move_eights()
  for at, edit count in @counts {
    bit = u32(at)
    count += u32(has(@ones, bit)) + 2 * u32(has(@twos, bit)) + 4 * u32(has(@fours, bit))
  }

  take @counts
}
