// Why an answer that's right by story numbers and ranks is right by positions and tags.

part of storytags

spec fn ResolvedQuery.selection_in(self, source: Source) -> Selection {
  Selection {
    source,
    included: @included.tags,
    included_as: @included.names.value,
    excluded: @excluded,
    groups: @groups.map(group => group.tags),
  }
}

// The included names and then the groups, each at its place in a `Selection`.
spec fn ResolvedQuery.requirements(self) -> [Requirement] {
  @included.names.map(name => Requirement.tag(name))
    + @groups.map(group => Requirement.group(group.names.value))
}

spec fn choices_before(selection: Selection, end: Int) -> [Int] {
  range_list(0, end).filter(place => selection.is_choice(place))
}

// Whether the choices are those at these places, in their tags and their spelling.
spec fn ResolvedQuery.has_choices(
  self,
  choices: [Choice],
  places: [Int],
  selection: Selection,
) -> Bool {
  choices.size == places.size and every at, place in places {
    choices[at].tags == selection.required_at(place)
      and @requirements().get(place) == choices[at].requirement()
  }
}

// Whether each of the ranks is that of one of the tags, and each tag but `blank` has its
// rank there.
spec fn are_ranks_of(ranks: RankSet, tags: [u32], index: Index) -> Bool {
  (every tag in tags {
    tag == blank or tag < index.rank_of.size and ranks.has(index.rank_of[tag])
  })
    and every rank: u32 {
      not ranks.has(rank) or any tag in tags {
        tag != blank and tag < index.rank_of.size and index.rank_of[tag] == rank
      }
    }
}

proof fn filter_agrees(archive: Archive, selection: Selection, filter: Filter, position: Int) {
  spec index = archive.index
  spec groups = selection.groups.filter(group => group.size > 0)

  require identical(selection.source, archive.source), 0 <= position < index.story_count
  require are_ranks_of(filter.included, selection.included, index),
    are_ranks_of(filter.excluded, selection.excluded, index)
  require filter.groups.size == groups.size,
    every at, group in groups { are_ranks_of(filter.groups[at], group, index) }

  spec story = archive.listing.story_at(position)
  claim selection.matches(position)
    == (not selection.included.has(blank) and filter.matches(index, story))

  ranks_agree(archive, filter.included, selection.included, position)
  ranks_agree(archive, filter.excluded, selection.excluded, position)
  prove every at, group in groups {
    search.meets(index, story, filter.groups[at]) == selection.source.meets(position, group)
  } by {
    ranks_agree(archive, filter.groups[at], group, position)
  }
}

proof fn ranks_agree(archive: Archive, ranks: RankSet, tags: [u32], position: Int) {
  spec index = archive.index

  require 0 <= position < index.story_count, are_ranks_of(ranks, tags, index)

  spec story = archive.listing.story_at(position)
  claim (search.has_all(index, story, ranks.common) and search.has_all(index, story, ranks.others))
    == every tag in tags { tag == blank or archive.source.has(position, tag) }
  claim search.meets(index, story, ranks) == any tag in tags { archive.source.has(position, tag) }
}

proof fn branch_agrees(archive: Archive, branch: RankSet, tags: [u32], top: u32) {
  require are_ranks_of(branch, tags, archive.index)
  require every tag: u32 {
    tags.has(tag) == archive.source.hierarchy.is_beneath(tag, top)
  }

  claim archive.is_branch(branch, top)

  hierarchy.leads_nowhere(archive.source.hierarchy, blank)
}

// Whether a set has just the stories that a query selects.
spec fn Archive.selects(self, selection: Selection, stories: StorySet) -> Bool {
  identical(selection.source, @source)
    and counting.is_of(@index, stories)
    and every position in 0..@index.story_count {
      stories.has(@listing.story_at(position)) == selection.matches(position)
    }
}

proof fn positions_agree(archive: Archive, selection: Selection, stories: StorySet) {
  require archive.selects(selection, stories)

  claim archive.listing.positions_of(stories) == selection.positions()
    and stories.count == selection.count()

  listing.counts_by_position(archive.listing, stories, _ => true)
}

proof fn counts_agree(
  archive: Archive,
  selection: Selection,
  stories: StorySet,
  tag: u32,
  rank: u32,
) {
  require archive.selects(selection, stories), archive.index.rank_of.get(tag) == rank

  spec truth = splits.Truth.of(archive.index, stories)
  claim selection.including(tag).count() == truth.counts[rank]
  claim selection.excluding(tag).count() == stories.count - truth.counts[rank]
  claim selection.is_changed_by(tag) == truth.is_useful(rank)

  positions_agree(archive, selection, stories)
  tag_divides(selection, tag)
  listing.counts_by_position(archive.listing, stories, story => archive.index.has(story, rank))
  count_same(
    selection.positions(),
    position => archive.index.has(archive.listing.story_at(position), rank),
    position => selection.source.has(position, tag),
  )
}

proof fn splits_agree(
  archive: Archive,
  selection: Selection,
  stories: StorySet,
  best: [Split],
  limit: Size,
) {
  spec index = archive.index
  spec truth = splits.Truth.of(index, stories)

  require archive.selects(selection, stories),
    truth.allows(best),
    truth.is_exhausted_by(best, limit)

  claim every split in best {
    split.rank < index.tag_of.size
      and index.tag_of[split.rank] < selection.source.tag_count
      and selection.is_changed_by(index.tag_of[split.rank])
      and split.having == selection.including(index.tag_of[split.rank]).count()
      and split.lacking == selection.excluding(index.tag_of[split.rank]).count()
  } by {
    counts_agree(archive, selection, stories, index.tag_of[split.rank], split.rank)
  }

  claim every tag: u32 {
    if best.size < limit and tag < selection.source.tag_count and selection.is_changed_by(tag) {
      any split in best { index.tag_of.get(split.rank) == tag }
    }
  } by {
    counts_agree(archive, selection, stories, tag, index.rank_of[tag])
  }
}

// Whether a set has the ranks of just the tags in the branch of `top`.
spec fn Archive.is_branch(self, branch: RankSet, top: u32) -> Bool {
  (every rank: u32 { rank < @index.tag_of.size or not branch.has(rank) })
    and every rank, tag in @index.tag_of { branch.has(rank) == @source.is_in_branch(tag, top) }
}

proof fn branch_splits_agree(
  archive: Archive,
  selection: Selection,
  stories: StorySet,
  aim: Aim,
  top: u32,
  branch: RankSet,
  best: [Split],
  limit: Size,
) {
  spec index = archive.index
  spec truth = splits.Truth.of(index, stories).within(branch, aim)

  require archive.selects(selection, stories), archive.is_branch(branch, top)
  require truth.allows(best), truth.is_exhausted_by(best, limit)

  claim every split in best {
    split.rank < index.tag_of.size
      and selection.source.is_in_branch(index.tag_of[split.rank], top)
      and split.having == selection.including(index.tag_of[split.rank]).count()
      and split.lacking == selection.excluding(index.tag_of[split.rank]).count()
  } by {
    counts_agree(archive, selection, stories, index.tag_of[split.rank], split.rank)
  }

  claim every tag: u32 {
    if best.size < limit
        and selection.source.is_in_branch(tag, top)
        and (selection.is_changed_by(tag)
          or aim == :widen and selection.including(tag).count() > 0) {
      any split in best { index.tag_of.get(split.rank) == tag }
    }
  } by {
    counts_agree(archive, selection, stories, tag, index.rank_of[tag])
  }
}

// Whether each set has the ranks of one of the reader's choices, in order.
spec fn Archive.are_choices_of(self, choices: [RankSet], selection: Selection) -> Bool {
  choices.size == selection.choices().size and every at, place in selection.choices() {
    are_ranks_of(choices[at], selection.required_at(place), @index)
  }
}

proof fn failures_agree(archive: Archive, selection: Selection, choices: [RankSet], position: Int) {
  spec index = archive.index
  spec places = selection.choices()

  require identical(selection.source, archive.source), 0 <= position < index.story_count
  require archive.are_choices_of(choices, selection)

  spec story = archive.listing.story_at(position)
  claim search.failures(index, story, choices) == selection.failed_by(position).size
  claim every at, place in places {
    search.meets(index, story, choices[at]) or selection.failed_by(position).has(place)
  }

  prove every at, place in places {
    search.meets(index, story, choices[at])
      == selection.source.meets(position, selection.required_at(place))
  } by {
    ranks_agree(archive, choices[at], selection.required_at(place), position)
  }

  sequences.counts_pair_up(
    choices,
    choice => not search.meets(index, story, choice),
    places,
    place => not selection.source.meets(position, selection.required_at(place)),
  )
}

proof fn near_misses_agree(
  archive: Archive,
  selection: Selection,
  choices: [RankSet],
  excluded: RankSet,
  stories: StorySet,
) {
  spec index = archive.index
  spec listing = archive.listing

  require identical(selection.source, archive.source), archive.are_choices_of(choices, selection)
  require are_ranks_of(excluded, selection.excluded, index)
  require every story: u32 {
    stories.has(story) == search.is_near(index, story, choices, excluded)
  }

  claim listing.positions_of(stories) == selection.near_misses()
  claim every position in selection.near_misses() {
    0 <= position < index.story_count and every at, place in selection.choices() {
      search.meets(index, listing.story_at(position), choices[at])
        or selection.failed_by(position) == [place]
    }
  } by {
    failures_agree(archive, selection, choices, position)
  }

  prove every position in 0..index.story_count {
    stories.has(listing.story_at(position)) == selection.is_near_miss(position)
  } by {
    failures_agree(archive, selection, choices, position)
    ranks_agree(archive, excluded, selection.excluded, position)
  }
}
