// What's known about the best splits so far, and about tags that needn't be counted.

part of splits

proof fn whole_archive(index: Index, stories: StorySet) {
  require is_of(index, stories), stories.count >= index.story_count

  claim Truth.of(index, stories) == Truth.of_all(index)

  story_set.counts_are_true(stories, index.story_count, _ => true)
  prove every rank, uses in index.uses { having(index, stories.stories(), rank) == uses } by {
    counting.at_most_its_uses(index, stories, rank)
  }
}

proof fn named_tags_dont_divide(index: Index, filter: Filter, stories: StorySet, bit: u32) {
  require filter.finds(index, stories)

  claim if filter.included.common.has(bit) {
    having(index, stories.stories(), bit) == stories.count
  }

  claim if filter.excluded.common.has(bit) { having(index, stories.stories(), bit) == 0 }

  story_set.pieces_list_once(stories.pieces)
  prove every story in stories.stories() { filter.matches(index, story) }
}

// Whether these tags' counts are those of the set.
spec fn Truth.has_counts_of(self, index: Index, stories: StorySet, ranks: [u32]) -> Bool {
  @counts.size == index.uses.size and every rank in ranks {
    rank < @counts.size and @counts[rank] == having(index, stories.stories(), rank)
  }
}

spec fn Best.has(self, rank: Int) -> Bool { has_split(@splits.unordered(), rank) }

// Whether the list could be no longer for considering this tag.
spec fn Best.is_settled(self, rank: Int) -> Bool {
  @splits.size == @limit or not @truth.is_useful(rank) or @has(rank)
}

spec fn Best.is_settled_below(self, end: Int) -> Bool {
  every rank in 0..end { @is_settled(rank) }
}

spec fn Best.has_only_below(self, end: Int) -> Bool {
  every split in @splits.unordered() { split.rank < end }
}

// Whether these are just the tags below `end` that have yet to be considered.
spec fn Best.awaits(self, pending: [u32], end: Int) -> Bool {
  is_rising(pending)
    and @has_only_below(end)
    and (every rank in pending { rank < end and not @has(rank) })
    and every rank in 0..end { @is_settled(rank) or pending.any(other => other == rank) }
}

// Whether this is for the same set as an earlier state, and has unsettled nothing since.
spec fn Best.follows(self, before: Best) -> Bool {
  @truth == before.truth
    and @limit == before.limit
    and every rank in 0..@truth.counts.size { @is_settled(rank) or not before.is_settled(rank) }
}
