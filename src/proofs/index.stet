// Why the lists and rows still agree once tags go by their ranks.

part of index

proof fn ranks_stand_for_tags(
  by_tag: StoryTags,
  by_rank: StoryTags,
  rank_of: [u32],
  tag_of: [u32],
) {
  spec common = by_tag.common
  spec story_count = by_tag.masks.size

  require by_rank.common == common, by_rank.masks == by_tag.masks
  require are_inverses(rank_of, tag_of), common.size <= tag_of.size, tag_of[..common.size] == common
  require every story in 0..story_count {
    is_relabeled(by_rank.others(story), by_tag.others(story), rank_of)
      and is_distinct(by_tag.others(story))
      and every tag in by_tag.others(story) { not common.has(tag) }
  }

  claim every story in 0..story_count { is_row(by_rank.others(story), common.size, tag_of.size) }

  claim every story in 0..story_count {
    every rank, tag in tag_of { has_rank(by_rank, story, rank) == by_tag.has_tag(story, tag) }
  }

  claim every rank, tag in tag_of { ranked(by_rank, rank) == by_tag.tagged(tag) }
}
