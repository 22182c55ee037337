// Turns a story's tags as written into its mask of common tags and its row of the others.
//
// Walking the hierarchy for each story is slow, so what each tag adds is worked out once. Only a
// story with unusually many tags, or with a tag that's beneath unusually many, takes the walk.

import masks
import parallel
import ./hierarchy { Hierarchy, Widener }
import ./rows { Rows }
import ./tag_masks { Mask, empty_mask, mask_words, max_common }
import ./vocabulary { blank }

const max_others = 6
const max_bits = 6

// A story's other tags are checked for repeats side by side, in this many lanes.
const max_candidates = 32

const stories_per_batch = 256
const prefetch_distance = 24

// What a tag adds to a story: itself, unless it's common or blank, and the tags above it. `bits`
// has the common ones, and is filled up with `max_common`. If they don't all fit, `size` is
// `too_many`.
data Addition {
  others: [u32; max_others] = [blank; max_others],
  bits: [u8; max_bits] = [max_common; max_bits],
  size: u8 = 0,
  adds_itself: Bool = true,
}

const too_many = u8.max_value()

// The mask with just each bit, and then an empty one for `max_common`.
const mask_of_bit: List<Mask> = List.filled_by(max_common + 1, bit => {
  var mask = empty_mask
  if bit < max_common { tag_masks.add(edit mask, u32(bit)) }
  mask
})

// `bit_of` is `max_common` for a tag that isn't common. The last addition stands for all the tags
// from there on.
pub type Widening { hierarchy: read Hierarchy, bit_of: List<u8>, additions: List<Addition> }

pub fn Widening.new(hierarchy: Hierarchy, common: [u32], tag_count: Size) -> Widening {
  from hierarchy

  var bit_of = List.filled(tag_count, u8(max_common))
  for bit, tag in common { bit_of[tag] = u8(bit) }

  end = max(hierarchy.end(), Int(common.max() else blank) + 1)
  additions = parallel.filled_by(end + 1, tag => {
    if tag < end { addition_of(u32(tag), hierarchy, bit_of) } else { Addition {} }
  })

  Widening { hierarchy, bit_of, additions }
}

fn addition_of(tag: u32, hierarchy: Hierarchy, bit_of: [u8]) -> Addition {
  var found = [blank; max_others + max_bits]
  count = hierarchy.widen_one(tag, edit found) else return Addition { size: too_many }

  var addition = Addition { adds_itself: tag != blank and bit_of[tag] == max_common }, bit_count = 0
  for other in found[Int(addition.adds_itself or tag == blank)..count] {
    if bit_of[other] != max_common and bit_count < max_bits {
      addition.bits[bit_count] = bit_of[other]
      bit_count += 1
    } else if bit_of[other] == max_common and addition.size < max_others {
      addition.others[addition.size] = other
      addition.size += 1
    } else {
      return Addition { size: too_many }
    }
  }

  addition
}

// Sets the masks of the stories at these positions, and returns the rows of their other tags.
pub simd fn Widening.widen_all(
  self,
  written: Rows,
  positions: [u32],
  edit story_masks: [Mask],
) -> Rows {
  var rows = Rows.new(), scratch: Widener? = none
  var candidates = [blank; max_candidates + max_others + 1], kept = [blank; max_candidates + 1]
  last = @additions.size - 1
  for start in 0..positions.size by stories_per_batch {
    batch = written.picked(positions[start..min(start + stories_per_batch, positions.size)])
    for story in 0..batch.size() {
      var mask = empty_mask, size = 0
      for at in batch.start_of(story)..batch.start_of(story + 1) {
        if batch.items.get(at + prefetch_distance) is some(later) {
          @additions.prefetch(min(Int(later), last))
        }

        tag = batch.items[at]
        addition = @additions[min(Int(tag), last)]
        for bit in addition.bits {
          for word in 0..mask_words { mask[word] |= mask_of_bit[bit][word] }
        }

        candidates[size] = tag
        size += Int(addition.adds_itself)
        candidates[size..size + max_others].copy_from(addition.others)
        size += addition.size
        if size > max_candidates { break }
      }

      if size > max_candidates {
        story_masks[start + story] = @walk(batch.row(story), edit scratch, edit rows)
      } else {
        story_masks[start + story] = mask
        count = without_repeats(candidates, size, edit kept)
        rows.items.extend(kept[..count])
      }

      rows.end_row()
    }
  }

  rows.items.shrink_to_fit()
  rows
}

// Copies the first of each tag among `candidates[..size]`, and returns how many that is.
inline fn without_repeats(candidates: [u32], size: Size, edit kept: [u32]) -> Size {
  require size <= max_candidates <= candidates.size, max_candidates < kept.size

  var lanes = [blank; max_candidates], count = 0
  for lane in 0..max_candidates { lanes[lane] = candidates[lane] }
  for at in 0..size {
    tag = candidates[at]
    kept[count] = tag
    count += Int(masks.bitmask_x32(lane => lanes[lane] == tag).trailing_zeros() == at)
  }

  count
}

// Pushes a story's other tags to its row, and returns its mask.
fn Widening.walk(self, written: [u32], edit scratch: Widener?, edit rows: Rows) -> Mask {
  var widener = scratch.take() else Widener.new(@bit_of.size)
  var mask = empty_mask
  size = @hierarchy.widen(written, edit widener)
  for tag in widener.found[..size] {
    if @bit_of[tag] == max_common { rows.push(tag) } else { tag_masks.add(edit mask, @bit_of[tag]) }
  }

  scratch = widener
  mask
}
