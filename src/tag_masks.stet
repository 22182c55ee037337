// A mask has a bit for each of the archive's common tags.

pub const mask_words = 4

pub type Mask = [u64; mask_words]

pub const empty_mask: Mask = [0; mask_words]

// The last bit isn't used, so that a byte can hold any bit's number or else this one.
pub const max_common = 64 * mask_words - 1

pub inline fn add(edit mask: Mask, bit: u32) { mask[bit / 64] |= u64(1) << (bit % 64) }

pub inline fn has(mask: Mask, bit: u32) -> Bool { (mask[bit / 64] >> (bit % 64)) & 1 == 1 }
