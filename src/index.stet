// All that queries read: each tag's stories, and each story's tags.
//
// Here a tag goes by its rank. A common tag's rank is its bit in the masks, and the other tags
// follow, from the most used to the least. The rows of `by_story` hold ranks too.

part proofs/index

import ./hierarchy { Hierarchy }
import ./ranking
import ./rows { Rows, is_relabeled }
import ./sequences { are_inverses, filtered_range, is_distinct }
import ./shelving
import ./story_tags { StoryTags }
import ./tag_lists { TagList, TagLists }

// `lists` and `rank_of` go by the vocabulary's numbers, and `tag_of` and `uses` by rank.
pub type Index {
  pub readonly story_count: Size,
  pub readonly by_story: StoryTags,
  pub readonly lists: TagLists,
  pub readonly rank_of: List<u32>,
  pub readonly tag_of: List<u32>,
  pub readonly uses: List<u32>,
}
  claim @story_count == @by_story.masks.size == @by_story.frequent.size
  claim @by_story.common.size <= @uses.size <= u32.max_value()
    and @uses.size == @tag_of.size
    and are_inverses(@rank_of, @tag_of)
  claim every story in 0..@story_count {
    is_row(@by_story.others(story), @by_story.common.size, @uses.size)
  }
  claim every rank, tag in @tag_of {
    @lists.stories_of(tag) == ranked(@by_story, rank)
      and @uses[rank] == ranked(@by_story, rank).size
  }
  claim every later in @by_story.common.size..@uses.size {
    every earlier in @by_story.common.size..later { @uses[earlier] >= @uses[later] }
  }

// Whether a story has the tag with this rank.
pub spec fn Index.has(self, story: Int, rank: Int) -> Bool { has_rank(@by_story, story, rank) }

pub spec fn has_rank(by_story: StoryTags, story: Int, rank: Int) -> Bool {
  if rank < by_story.common.size {
    by_story.has_common(story, rank)
  } else {
    by_story.others(story).any(other => other == rank)
  }
}

// The stories that have the tag with this rank.
pub spec fn ranked(by_story: StoryTags, rank: Int) -> [Int] {
  range_list(0, by_story.masks.size).filter(story => has_rank(by_story, story, rank))
}

pub spec fn is_row(ranks: [u32], common_count: Int, tag_count: Int) -> Bool {
  is_distinct(ranks) and every rank in ranks { common_count <= rank < tag_count }
}

// Story n has the tags `written.row(positions[n])`, and all those above them.
pub fn Index.new(
  take written: Rows,
  positions: [u32],
  hierarchy: Hierarchy,
  tag_count: Size,
) -> Index {
  claim result.story_count == positions.size and result.rank_of.size == tag_count
  claim every story, position in positions {
    every tag, rank in result.rank_of {
      result.has(story, rank) == hierarchy.gives((old written).at(position), u32(tag))
    }
  }

  var by_story = StoryTags.new(written, positions, hierarchy, tag_count)
  (lists, sizes) = shelving.shelve(by_story, tag_count)
  (rank_of, tag_of) = ranking.rank(sizes, by_story.common)
  spec by_tag = by_story
  prove every story, position in positions {
    every tag: u32 {
      by_tag.has_tag(story, tag) == hierarchy.gives((old written).at(position), tag)
    }
  }

  by_story.apply_ranks(rank_of)
  proof ranks_stand_for_tags(by_tag, by_story, rank_of, tag_of)
  uses = tag_of.map(tag => sizes[tag])
  Index { story_count: positions.size, by_story, lists, rank_of, tag_of, uses }
}

pub inline fn Index.common_count(self) -> Size { @by_story.common.size }

pub inline fn Index.list(self, rank: u32) -> TagList {
  claim every story: u32 {
    result.contents.stories.has(story) == (story < @story_count and @has(story, rank))
  }

  proof filtered_range(0, @story_count, story => has_rank(@by_story, story, rank))
  @lists.list(@tag_of[rank])
}
