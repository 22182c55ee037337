// The steps between the public calls and the index. They turn tags into ranks, and ranks into
// names.

part of storytags

fn requirements_of(query: Query) -> List<Requirement> {
  claim result.size == query.include.size + query.groups.size
  claim every at, name in query.include { result[at] is :tag(shown) and shown == name }
  claim every at, names in query.groups {
    result[query.include.size + at] is :group(shown) and shown == names
  }

  query.include.map(name => Requirement.tag(name))
    + query.groups.map(names => Requirement.group(names))
}

// A query whose names have been looked up. A name that's no tag's is `blank` here.
data QueryTags {
  included: List<u32>,
  included_as: ProofOnly<List<Text>>,
  excluded: List<u32>,
  groups: List<List<u32>>,
}

fn Archive.select(self, tags: QueryTags) -> Matches {
  spec selection = @selection_of(tags)

  claim @selects(selection, result.stories) and result.is_valid(@index)
  claim result.stories.count == selection.count()

  var filter = Filter { included: @ranks_of(tags.included), excluded: @ranks_of(tags.excluded) }
  for group in tags.groups {
    if not group.is_empty() { filter.groups.push(@ranks_of(group)) }
  }

  stories = if tags.included.has(blank) { StorySet.of([]) } else { search.matching(@index, filter) }
  prove every position in 0..@index.story_count {
    stories.has(@listing.story_at(position)) == selection.matches(position)
  } by {
    filter_agrees(self, selection, filter, position)
  }

  proof positions_agree(self, selection, stories)
  Matches { stories, found_by: filter }
}

// Leaves out `blank`, which is no tag.
fn Archive.ranks_of(self, tags: [u32]) -> RankSet {
  claim result.is_valid(@index.by_story.common.size) and are_ranks_of(result, tags, @index)

  var ranks = List<u32>()
  ranks.reserve(tags.size)
  for tag in tags {
    if tag != blank { ranks.push(@index.rank_of[tag]) }
  }

  RankSet.new(ranks, @index.common_count())
}

// Returns a query for the stories that have none of a group's tags, but match all the rest.
fn QueryTags.missed_by(take self, group: Int) -> QueryTags {
  @excluded.append(@groups[group].take())
  self
}

// Returns the choices at these places, and the stories that are near misses.
inline fn Results.search_near(self, places: [Int]) -> (List<RankSet>, StorySet) {
  proved require places == @selection.choices()

  choices = places.map(place => @archive.ranks_of(@tags.required_at(place)))
  excluded = @archive.ranks_of(@tags.excluded)
  stories = search.nearly_matching(@archive.index, choices, excluded)
  proof near_misses_agree(@archive, @selection, choices, excluded, stories)
  (choices, stories)
}

// Returns the places of the reader's choices, among the included tags and then the groups. A tag
// that was already included isn't another choice, nor is a group with no names. A name that's no
// tag's goes by how it reads.
fn Results.choice_places(self) -> List<Int> {
  claim result == @selection.choices()

  var places = List<Int>(), tags = Set<u32>(), keys = Set<Text>()
  for place, requirement in @requirements {
    invariant places == range_list(0, place).filter(earlier => @selection.is_choice(earlier))
    invariant every tag: u32 {
      tags.has(tag) == (tag != blank and @tags.included.first_items(place).has(tag))
    }

    invariant every key: Text { keys.has(key) == @selection.has_unknown_before(place, key) }

    is_choice = match requirement {
      :tag(name) if @tags.included[place] == blank => keys.add(look_alikes.key_of(name))
      :tag(_) => tags.add(@tags.included[place])
      :group(names) => not names.is_empty()
    }

    if is_choice { places.push(place) }
  }

  places
}

// Returns the tags that would each meet the requirement at a place.
fn QueryTags.required_at(self, place: Int) -> [u32] {
  if place < @included.size { @included[place..place + 1] } else { @groups[place - @included.size] }
}

fn Archive.branch_of(self, name: Str) -> RankSet {
  claim result.is_valid(@index.by_story.common.size)
    and @is_branch(result, @vocabulary.find(name) else blank)

  top = @vocabulary.find(name) else blank
  tags = @branches.beneath(top, @index.rank_of.size)
  branch = @ranks_of(tags)
  proof branch_agrees(self, branch, tags, top)
  branch
}

fn Archive.judge(self) -> Judge {
  from self

  Judge { index: @index, names: @vocabulary, favorites: @favorites }
}

fn Archive.suggestion_for(self, split: Split) -> Suggestion {
  Suggestion { tag: @name_of(split), if_included: split.having, if_excluded: split.lacking }
}

fn Archive.name_of(self, split: Split) -> Text { @vocabulary.name_of(@index.tag_of[split.rank]) }
