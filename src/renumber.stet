// Orders stories so that those with similar tags sit together.
//
// Each story goes with the topic that most of its tags are in, and stories of one topic are sorted
// by their tags. That takes one pass over the stories and one sort.
//
// Nothing here can change a query's answer, as long as the order has each story exactly once.

import parallel
import ./hierarchy { Hierarchy }
import ./rows { Rows }
import ./topics { Placing, no_topic }

data Keyed { key: u32, position: u32 }

// Returns the positions of the rows, in their new order. A row has a story's tags as written.
pub fn similar_together(stories: Rows, tag_count: Size, hierarchy: Hierarchy) -> List<u32> {
  // No story is lost or repeated.
  tested claim is_permutation(result, List.filled_by(stories.size(), i => u32(i)))

  placings = topics.find(stories, tag_count, hierarchy)
  var keyed = parallel.filled_by(stories.size(), at => {
    Keyed { key: sort_key(stories.row(at), placings), position: u32(at) }
  })

  parallel.sort_by_int(edit keyed, story => Int(story.key))
  keyed.map(story => story.position)
}

inline fn sort_key(tags: [u32], placings: [Placing]) -> u32 {
  // This is Boyer and Moore's majority vote, among the tags that have a topic.
  var topic = no_topic, lead = 0, first_rank = u16.max_value(), most_used = u16(0)
  for tag in tags {
    placing = placings[tag]
    has_vote = placing.topic != no_topic
    topic = if has_vote & (lead == 0) { placing.topic } else { topic }
    lead += Int(has_vote) * (2 * Int(placing.topic == topic) - 1)
    first_rank = min(first_rank, placing.rank)
    most_used |= u16.wrap(u32(0x8000) >> min(placing.rank, 16))
  }

  (u32(topic) << 16) | if topic == no_topic { first_rank } else { ~most_used }
}
