// Why the lists and rows still agree once tags go by their ranks.

part of index

proof fn ranks_stand_for_tags(
  by_tag: StoryTags,
  by_rank: StoryTags,
  rank_of: [u32],
  tag_of: [u32],
) {
  spec common = by_tag.common
  spec story_count = by_tag.masks.size

  require by_rank.common == common, by_rank.masks == by_tag.masks
  require are_inverses(rank_of, tag_of), common.size <= tag_of.size, tag_of[..common.size] == common
  require every story in 0..story_count {
    is_relabeled(by_rank.others(story), by_tag.others(story), rank_of)
      and is_distinct(by_tag.others(story))
      and every tag in by_tag.others(story) { not common.has(tag) }
  }

  claim every story in 0..story_count {
    is_row(by_rank.others(story), common.size, tag_of.size)
  } by {
    relabeled_row(by_rank.others(story), by_tag.others(story), rank_of, tag_of, common)
  }

  claim every story in 0..story_count {
    every rank, tag in tag_of { has_rank(by_rank, story, rank) == by_tag.has_tag(story, tag) }
  } by {
    relabeled_row(by_rank.others(story), by_tag.others(story), rank_of, tag_of, common)
    if rank < common.size {
      prove common[rank] == tag and common.find(tag) == rank
    } else {
      prove not common.has(tag)
    }
  }

  claim every rank, tag in tag_of { ranked(by_rank, rank) == by_tag.tagged(tag) } by {
    filter_same(
      range_list(0, story_count),
      story => has_rank(by_rank, story, rank),
      story => by_tag.has_tag(story, tag),
    )
  }
}

proof fn relabeled_row(ranks: [u32], tags: [u32], rank_of: [u32], tag_of: [u32], common: [u32]) {
  require are_inverses(rank_of, tag_of), common.size <= tag_of.size, tag_of[..common.size] == common
  require is_relabeled(ranks, tags, rank_of),
    is_distinct(tags),
    every tag in tags { not common.has(tag) }

  claim is_row(ranks, common.size, tag_of.size)
  claim every rank, tag in tag_of { ranks.any(other => other == rank) == tags.has(tag) }

  prove every at, rank in ranks { rank < tag_of.size and tag_of[rank] == tags[at] }
  prove every rank in ranks { rank >= common.size } by {
    if rank < common.size { prove common[rank] == tag_of[rank] }
  }
}
