// Orders stories so that those with similar tags sit together.
//
// Each story goes with the topic of one of its tags, and stories of one topic are sorted by their
// other tags. That takes one pass over the stories and one sort.
//
// Nothing here can change a query's answer, as long as the order has each story exactly once.

import parallel
import ./hierarchy { Hierarchy }
import ./rows { Rows }
import ./topics { Topics }

const stories_per_pass = 1 << 13
const prefetch_distance = 32

data Keyed { key: u32, position: u32 }

// Returns the positions of the rows, in their new order. A row has a story's tags as written.
pub fn similar_together(stories: Rows, tag_count: Size, hierarchy: Hierarchy) -> List<u32> {
  require stories.size() <= u32.max_value()

  // No story is lost or repeated.
  claim is_permutation(result, List.filled_by(stories.size(), i => u32(i)))

  found = topics.find(stories, tag_count, hierarchy)
  var keys = List.filled(stories.size(), u32(0))
  keys.parallel_chunks(
    stories_per_pass,
    (start, edit chunk) => fill_keys(stories, found, start, edit chunk),
  )
  sorted_positions(keys)
}

fn sorted_positions(keys: [u32]) -> List<u32> {
  require keys.size <= u32.max_value()

  claim is_permutation(result, List.filled_by(keys.size, i => u32(i)))

  var keyed = List.filled_by(keys.size, at => Keyed { key: keys[at], position: u32(at) })
  spec unsorted = keyed
  parallel.sort_by_int(edit keyed, story => Int(story.key))
  prove unsorted.map(story => story.position) == List.filled_by(keys.size, i => u32(i))
  keyed.map(story => story.position)
}

// A story's key is its group, and then a bit for each of the most used tags that are in no topic.
simd fn fill_keys(stories: Rows, found: Topics, start: Size, edit keys: [u32]) {
  for at, edit key in keys {
    var best = u32.max_value(), loners = u32(0)
    for item in stories.start_of(start + at)..stories.start_of(start + at + 1) {
      if stories.items.get(item + prefetch_distance) is some(later) {
        found.placings.prefetch(later)
      }

      placing = found.placings[stories.items[item]]
      best = min(best, (u32(placing.priority) << 16) | placing.group)
      loners |= u32(1 << 16) >> (Int(placing.priority) + 1 - found.first_loner).clamp(0, 17)
    }

    key = (u32(u16.wrap(best)) << 16) | ~u16.wrap(loners)
  }
}
