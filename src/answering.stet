// The steps between the public calls and the index. They turn tags into ranks, and ranks into
// names.

part of storytags

fn Archive.select(self, query: ResolvedQuery) -> Matches {
  spec selection = query.selection_in(@source)

  claim @selects(selection, result.stories) and result.is_valid(@index)
  claim result.stories.count == selection.count()

  included = query.included.tags
  var filter = Filter { included: @ranks_of(included), excluded: @ranks_of(query.excluded) }
  for group in query.groups {
    if not group.tags.is_empty() { filter.groups.push(@ranks_of(group.tags)) }
  }

  // No story has `blank`, but the filter has left it out.
  stories = if included.has(blank) { StorySet.of([]) } else { search.matching(@index, filter) }
  prove every position in 0..@index.story_count {
    stories.has(@listing.story_at(position)) == selection.matches(position)
  } by {
    filter_agrees(self, selection, filter, position)
  }

  proof positions_agree(self, selection, stories)
  Matches { stories, found_by: filter }
}

// Leaves out `blank`, which is no tag.
fn Archive.ranks_of(self, tags: [u32]) -> RankSet {
  claim result.is_valid(@index.by_story.common.size) and are_ranks_of(result, tags, @index)

  var ranks = List<u32>()
  ranks.reserve(tags.size)
  for tag in tags {
    if tag != blank { ranks.push(@index.rank_of[tag]) }
  }

  RankSet.new(ranks, @index.common_count())
}

fn Archive.ranks_of_each(self, choices: [Choice]) -> List<RankSet> {
  choices.map(choice => @ranks_of(choice.tags))
}

// Returns the stories that have no excluded tag, and fail just one choice.
fn Results.search_near(self, choice_ranks: [RankSet]) -> StorySet {
  proved require @archive.are_choices_of(choice_ranks, @selection),
    search.are_valid(@archive.index, choice_ranks)

  excluded = @archive.ranks_of(@query.excluded)
  stories = search.nearly_matching(@archive.index, choice_ranks, excluded)
  proof near_misses_agree(@archive, @selection, choice_ranks, excluded, stories)
  stories
}

fn Archive.branch_of(self, name: Str) -> RankSet {
  claim result.is_valid(@index.by_story.common.size)
    and @is_branch(result, @vocabulary.find(name) else blank)

  top = @vocabulary.find(name) else blank
  tags = @branches.beneath(top, @index.rank_of.size)
  branch = @ranks_of(tags)
  proof branch_agrees(self, branch, tags, top)
  branch
}

fn Archive.judge(self) -> Judge {
  from self

  Judge { index: @index, names: @vocabulary, favorites: @favorites }
}

fn Archive.suggestion_for(self, split: Split) -> Suggestion {
  Suggestion { tag: @name_of(split), if_included: split.having, if_excluded: split.lacking }
}

fn Archive.name_of(self, split: Split) -> Text { @vocabulary.name_of(@index.tag_of[split.rank]) }
