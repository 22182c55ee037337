// Turns a story's tags as written into its mask of common tags and its row of the others.
//
// Walking the hierarchy for each story is slow, so what each tag adds is worked out once. Only a
// story with unusually many tags, or with a tag that's beneath unusually many, takes the walk.

part proofs/broadening

import masks
import parallel
import ./hierarchy { Hierarchy, Broadener, leads_nowhere, nothing_leads_to_blank }
import ./rows { Rows }
import ./sequences { is_distinct }
import ./tag_masks { Mask, empty_mask, marks, mask_words, max_common }
import ./vocabulary { blank }

const max_others = 6
const max_bits = 6

// A story's other tags are checked for repeats side by side, in this many lanes.
const max_candidates = 32

const stories_per_batch = 256
const prefetch_distance = 24

// What a tag adds to a story: itself, unless it's common or blank, and the tags above it. `bits`
// has the common ones, and is filled up with `max_common`. If they don't all fit, `size` is
// `too_many`.
data Addition {
  others: [u32; max_others] = [blank; max_others],
  bits: [u8; max_bits] = [max_common; max_bits],
  size: u8 = 0,
  adds_itself: Bool = true,
}

const too_many = u8.max_value()

// The mask with just each bit, and then an empty one for `max_common`.
const mask_of_bit: List<Mask> = List.filled_by(max_common + 1, bit => {
  var mask = empty_mask
  if bit < max_common { tag_masks.add(edit mask, u32(bit)) }
  mask
})

// Whether a mask and a row have just the tags that a story is given by those written on it.
pub spec fn is_broadened(
  hierarchy: Hierarchy,
  common: [u32],
  written: [u32],
  mask: Mask,
  row: [u32],
) -> Bool {
  is_distinct(row) and has_given(hierarchy, common, written, mask, row)
}

spec fn has_given(
  hierarchy: Hierarchy,
  common: [u32],
  written: [u32],
  mask: Mask,
  others: [u32],
) -> Bool {
  (every bit, tag in common { marks(mask, bit) == hierarchy.gives(written, tag) })
    and every tag: u32 {
      others.has(tag) == (hierarchy.gives(written, tag) and not common.has(tag))
    }
}

// `bit_of` is `max_common` for a tag that isn't common. The last addition stands for all the tags
// from there on.
pub type Broadening {
  pub readonly hierarchy: read Hierarchy,
  pub readonly common: ProofOnly<List<u32>>,
  bit_of: List<u8>,
  additions: List<Addition>,
}
  claim are_bits_of(@bit_of, @common) and @additions.size > 0
  claim every tag: u32 {
    @additions[min(Int(tag), @additions.size - 1)].is_for(tag, @hierarchy, @common)
  }

pub fn Broadening.new(hierarchy: Hierarchy, common: [u32], tag_count: Size) -> Broadening {
  from hierarchy

  proved require is_distinct(common), common.size <= max_common

  claim identical(result.hierarchy, hierarchy) and result.common == common

  var bit_of = List.filled(tag_count, u8(max_common))
  for bit, tag in common { bit_of[tag] = u8(bit) }

  end = max(hierarchy.end(), Int(common.max() else blank) + 1)
  known: ProofOnly<List<u32>> = proof_only(common)
  additions = parallel.filled_by(end + 1, tag => {
    if tag < end { addition_of(u32(tag), hierarchy, bit_of, known) } else { Addition {} }
  })

  prove every tag: u32 { tag < end or Addition {}.is_for(tag, hierarchy, common) } by {
    leads_nowhere(hierarchy, tag)
  }

  Broadening { hierarchy, common: known, bit_of, additions }
}

fn addition_of(
  tag: u32,
  hierarchy: Hierarchy,
  bit_of: [u8],
  common: ProofOnly<List<u32>>,
) -> Addition {
  proved require are_bits_of(bit_of, common)

  claim result.is_for(tag, hierarchy, common)

  var found = [blank; max_others + max_bits]
  count = hierarchy.broaden_one(tag, edit found) else return Addition { size: too_many }

  var addition = Addition { adds_itself: tag != blank and bit_of[tag] == max_common }, bit_count = 0
  rest = found[Int(addition.adds_itself or tag == blank)..count]
  proof nothing_leads_to_blank(hierarchy, tag)

  for at, other in rest {
    invariant addition.size <= max_others and 0 <= bit_count <= max_bits
    invariant every lane in bit_count..max_bits { addition.bits[lane] == max_common }
    invariant every bit, one in common {
      addition.bits[..bit_count].has(u8.wrap(bit)) == rest[..at].has(one)
    }

    invariant every one: u32 {
      addition.others[..addition.size].has(one) == (rest[..at].has(one) and not common.has(one))
    }

    if bit_of[other] != max_common and bit_count < max_bits {
      addition.bits[bit_count] = bit_of[other]
      bit_count += 1
    } else if bit_of[other] == max_common and addition.size < max_others {
      addition.others[addition.size] = other
      addition.size += 1
    } else {
      return Addition { size: too_many }
    }
  }

  addition
}

// Sets the masks of the stories at these positions, and returns the rows of their other tags.
pub simd fn Broadening.broaden_all(
  self,
  written: Rows,
  positions: [u32],
  edit story_masks: [Mask],
) -> Rows {
  require story_masks.size == positions.size

  claim result.is_whole() and result.size() == positions.size
  claim @has_broadened(written, positions, story_masks, result)

  var rows = Rows.new(), scratch: Broadener? = none
  var candidates = [blank; max_candidates + max_others + 1], kept = [blank; max_candidates + 1]
  var start = 0
  while start < positions.size {
    // The stories of the earlier batches have their masks and rows.
    invariant rows.size() == start and @has_broadened(written, positions, story_masks, rows)

    batch = written.picked(positions[start..min(start + stories_per_batch, positions.size)])
    for story in 0..batch.size() {
      invariant rows.is_whole() and rows.size() == start + story
      invariant @has_broadened(written, positions, story_masks, rows)

      (mask, size) = @gather(batch, story, edit candidates)
      if size > max_candidates {
        (walked, others) = @walk(batch.row(story), edit scratch)
        story_masks[start + story] = walked
        rows.add(others)
      } else {
        story_masks[start + story] = mask
        count = without_repeats(candidates, size, edit kept)
        rows.add(kept[..count])
      }
    }

    start += batch.size()
  }

  rows.items.shrink_to_fit()
  rows
}

pub spec fn Broadening.has_broadened(
  self,
  written: Rows,
  positions: [u32],
  story_masks: [Mask],
  rows: Rows,
) -> Bool {
  rows.is_whole()
    and rows.size() <= positions.size == story_masks.size
    and every story in 0..rows.size() {
      is_broadened(
        @hierarchy,
        @common,
        written.at(positions[story]),
        story_masks[story],
        rows.at(story),
      )
    }
}

// Returns a story's mask, and how many of the candidates are its other tags, some perhaps repeated.
// If that's more than `max_candidates`, it has given up.
inline fn Broadening.gather(self, batch: Rows, story: Int, edit candidates: [u32]) -> (Mask, Size) {
  proved require batch.is_whole(), 0 <= story < batch.size()

  claim result.1 > max_candidates
    or result.1 <= candidates.size
      and has_given(@hierarchy, @common, batch.at(story), result.0, candidates[..result.1])

  last = @additions.size - 1
  first = batch.start_of(story)
  var mask = empty_mask, size = 0
  for at in first..batch.start_of(story + 1) {
    invariant 0 <= size <= candidates.size
      and has_given(@hierarchy, @common, batch.items[first..at], mask, candidates[..size])

    if batch.items.get(at + prefetch_distance) is some(later) {
      @additions.prefetch(min(Int(later), last))
    }

    tag = batch.items[at]
    addition = @additions[min(Int(tag), last)]
    spec (mask_before, before) = (mask, candidates[..size])
    add_bits(edit mask, addition.bits)
    candidates[size] = tag
    size += Int(addition.adds_itself)
    candidates[size..size + max_others].copy_from(addition.others)
    size += addition.size
    if size > max_candidates { break }
    prove candidates[..size]
      == before + (if addition.adds_itself { [tag] } else { [] }) + addition.others[..addition.size]
    prove every bit, other in @common {
      marks(mask, bit)
        == (marks(mask_before, bit) or other != blank and @hierarchy.leads_to(tag, other))
    }
  }

  (mask, size)
}

inline fn add_bits(edit mask: Mask, bits: [u8; max_bits]) {
  claim every bit in 0..max_common {
    marks(mask, bit) == (marks(old mask, bit) or bits.has(u8(bit)))
  }

  for bit in bits {
    spec before = mask
    for word in 0..mask_words { mask[word] |= mask_of_bit[bit][word] }
    prove every other in 0..max_common {
      marks(mask, other) == (marks(before, other) or other == bit)
    } by {
      mask_has_its_bit(bit, other)
    }
  }
}

// Copies the first of each tag among `candidates[..size]`, and returns how many that is.
inline fn without_repeats(candidates: [u32], size: Size, edit kept: [u32]) -> Size {
  require size <= max_candidates <= candidates.size, max_candidates < kept.size

  claim result <= size and is_distinct(kept[..result])
  claim every tag: u32 { kept[..result].has(tag) == candidates[..size].has(tag) }

  var lanes = [blank; max_candidates], count = 0
  for lane in 0..max_candidates { lanes[lane] = candidates[lane] }
  for at in 0..size {
    tag = candidates[at]
    kept[count] = tag
    same = masks.bitmask_x32(lane => lanes[lane] == tag)
    prove (same.trailing_zeros() == at) == not candidates[..at].has(tag)
    count += Int(same.trailing_zeros() == at)
  }

  count
}

// Returns a story's mask, and its other tags.
fn Broadening.walk(self, written: [u32], edit scratch: Broadener?) -> (Mask, List<u32>) {
  claim is_broadened(@hierarchy, @common, written, result.0, result.1)

  var broadener = scratch.take() else Broadener.new(@bit_of.size)
  var mask = empty_mask, others = List<u32>()
  size = @hierarchy.broaden(written, edit broadener)
  found = broadener.found[..size]
  others.reserve(size)
  for at, tag in found {
    invariant is_distinct(others)
    invariant every bit, one in @common { marks(mask, bit) == found[..at].has(one) }
    invariant every one: u32 {
      others.has(one) == (found[..at].has(one) and not @common.has(one))
    }

    if @bit_of[tag] == max_common {
      others.push(tag)
    } else {
      tag_masks.add(edit mask, @bit_of[tag])
    }
  }

  scratch = broadener
  (mask, others)
}
