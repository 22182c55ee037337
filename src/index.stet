// All that queries read: each tag's stories, and each story's tags.
//
// Here a tag goes by its rank. A common tag's rank is its bit in the masks, and the other tags
// follow, from the most used to the least. The rows of `by_story` hold ranks too.

import ./hierarchy { Hierarchy }
import ./rows { Rows }
import ./shelving
import ./story_tags { StoryTags }
import ./tag_lists { TagList, TagLists }

// `lists` and `rank_of` go by the vocabulary's numbers, and `tag_of` and `uses` by rank.
pub type Index {
  pub readonly story_count: Size,
  pub readonly by_story: StoryTags,
  pub readonly lists: TagLists,
  pub readonly rank_of: List<u32>,
  pub readonly tag_of: List<u32>,
  pub readonly uses: List<u32>,
}

// Story n has the tags `written.row(positions[n])`, and all those above them.
pub fn Index.new(
  take written: Rows,
  positions: [u32],
  hierarchy: Hierarchy,
  tag_count: Size,
) -> Index {
  var by_story = StoryTags.new(written, positions, hierarchy, tag_count)
  (lists, sizes) = shelving.shelve(by_story, tag_count)
  rank_of = ranks(sizes, by_story.common)
  var tag_of = List.filled(tag_count, u32(0)), uses = List.filled(tag_count, u32(0))
  for tag, rank in rank_of { (tag_of[rank], uses[rank]) = (u32(tag), sizes[tag]) }
  by_story.apply_ranks(rank_of)
  Index { story_count: positions.size, by_story, lists, rank_of, tag_of, uses }
}

// This is a counting sort, in which each common tag has a bucket of its own.
fn ranks(sizes: [u32], common: [u32]) -> List<u32> {
  largest = Int(sizes.max() else 0)
  var buckets = sizes.map(size => u32(common.size + largest - size))
  for bit, tag in common { buckets[tag] = u32(bit) }

  var next = List.filled(common.size + largest + 1, u32(0)), total = u32(0)
  for bucket in buckets { next[bucket] += 1 }
  for edit count in next { (count, total) = (total, total + count) }
  for edit bucket in buckets {
    rank = next[bucket]
    next[bucket] += 1
    bucket = rank
  }

  buckets
}

pub inline fn Index.common_count(self) -> Size { @by_story.common.size }

pub inline fn Index.list(self, rank: u32) -> TagList { @lists.list(@tag_of[rank]) }
