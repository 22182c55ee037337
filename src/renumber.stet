// Orders stories so that those with similar tags sit together.
//
// Each story goes with the topic of one of its tags, and stories of one topic are sorted by their
// other tags. One pass gives each story a key to sort by, and only stories whose keys are equal
// have all of their tags compared. So stories with the same tags end up side by side.
//
// Nothing here can change a query's answer, as long as the order has each story exactly once.

import parallel
import ./hierarchy { Hierarchy }
import ./rows { Rows }
import ./topics { Topics }
import ./vocabulary { blank }

const stories_per_pass = 1 << 13
const prefetch_distance = 32

// Each field of a story's key is a u16.
const field_bits = 16

// This many tags have a flag in the key, which fills one field.
const flag_count = field_bits

data Keyed { key: Int, position: u32 }

// Returns the positions of the rows, in their new order. A row has a story's tags as written.
pub fn similar_together(stories: Rows, tag_count: Size, hierarchy: Hierarchy) -> List<u32> {
  require stories.size() <= u32.max_value()

  // No story is lost or repeated.
  claim is_permutation(result, List.filled_by(stories.size(), i => u32(i)))

  found = topics.find(stories, tag_count, hierarchy)
  var keys = List.filled(stories.size(), 0)
  keys.parallel_chunks(
    stories_per_pass,
    (start, edit chunk) => fill_keys(stories, found, start, edit chunk),
  )
  var order = sorted_positions(keys)
  bounds = tie_bounds(order.map(position => keys[position]))
  parallel.parts(edit order, bounds, (_, edit tied) => break_tie(stories, found, edit tied))
  order
}

fn sorted_positions(keys: [Int]) -> List<u32> {
  require keys.size <= u32.max_value()

  claim is_permutation(result, List.filled_by(keys.size, i => u32(i)))

  var keyed = List.filled_by(keys.size, at => Keyed { key: keys[at], position: u32(at) })
  spec unsorted = keyed
  parallel.sort_by_int(edit keyed, story => story.key)
  prove unsorted.map(story => story.position) == List.filled_by(keys.size, i => u32(i))
  keyed.map(story => story.position)
}

// Returns where each run of equal keys starts, and then where the last one ends.
fn tie_bounds(keys: [Int]) -> List<Int> {
  var bounds: List<Int> = [0]
  for at in 1..=keys.size {
    if keys.get(at) != keys[at - 1] { bounds.push(at) }
  }

  bounds
}

// Sorts stories whose keys are equal by all of their tags. Two are side by side in either order.
fn break_tie(stories: Rows, found: Topics, edit tied: [u32]) {
  if tied.size > 2 {
    tied.sort_by(position => by_priority(stories.row(position), found))
  }
}

// Returns a story's tags once each, by priority and then by number.
fn by_priority(written: [u32], found: Topics) -> List<(u16, u32)> {
  var tags = written.map(tag => (found.placings[tag].priority, tag))
  tags.retain(((_, tag)) => tag != blank)
  tags.sort()
  tags.dedup()
  tags
}

// A story's key has three fields, from the most significant:
// - Its group, which is that of its tag with the least priority.
// - A flag for each of the most used loners, which are the tags that are in no topic.
// - The priority of its first loner that has no flag. That leaves few ties, which are slow to
//   break.
simd fn fill_keys(stories: Rows, found: Topics, start: Size, edit keys: [Int]) {
  for at, edit key in keys {
    var best = u32.max_value(), flags = u32(0), unflagged = u16.max_value()
    for item in stories.start_of(start + at)..stories.start_of(start + at + 1) {
      if stories.items.get(item + prefetch_distance) is some(later) {
        found.placings.prefetch(later)
      }

      // The group is packed below the priority, so that one `min` finds both.
      placing = found.placings[stories.items[item]]
      best = min(best, (u32(placing.priority) << field_bits) | placing.group)
      flags |= flag_of(Int(placing.priority) - found.first_loner)
      is_unflagged = placing.priority >= found.first_loner + flag_count
      unflagged = min(unflagged, if is_unflagged { placing.priority } else { u16.max_value() })
    }

    // The flags are inverted so that stories with a tag come before those without it, as they do in
    // the last field.
    (group, lacking) = (u16.wrap(best), ~u16.wrap(flags))
    key = (Int(group) << (2 * field_bits)) | (Int(lacking) << field_bits) | unflagged
  }
}

// Returns the flag of a loner, by its place among them. The most used has the field's highest bit.
// The clamp spares two branches: a topic's tag, whose place is negative, gets the bit above the
// field, and a later loner's bit is shifted out.
inline fn flag_of(place: Int) -> u32 {
  u32(1 << flag_count) >> (place + 1).clamp(0, flag_count + 1)
}
