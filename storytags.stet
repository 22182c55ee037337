// Filters a fiction archive's stories by their tags.
//
// `Archive.build` does the slow work once, and the archive never changes after that. Inside it,
// stories have numbers of its own choosing. Callers only ever see their own ids, in their own
// order.
//
// This file has just what callers can use. Its helpers are in src/resolving.stet and
// src/answering.stet.

pub module

part src/answering, src/resolving, proofs/promises, proofs/storytags

import parallel
import ./src/branches { Branches }
import ./src/counting
import ./src/hierarchy { Hierarchy }
import ./src/ids { Ids }
import ./src/index { Index }
import ./src/listing { Listing }
import ./src/look_alikes
import ./src/rank_set { RankSet }
import ./src/renumber
import ./src/rows { Rows }
import ./src/search { Filter, Matches }
import ./src/selection { Selection, Source, tag_divides, widening_adds }
import ./src/sequences { is_distinct }
import ./src/splits { Aim, Judge, Split, are_favorites }
import ./src/story_set { StorySet }
import ./src/vocabulary { Vocabulary, blank }

pub data Story { id: Int, tags: List<Text> }

// Puts `tag` directly beneath `broader`.
pub data Link { tag: Text, broader: Text }

// Each group of synonyms holds names for one tag, which is shown by the first of them.
pub data TagRules { synonyms: List<List<Text>> = [], hierarchy: List<Link> = [] }

// A story matches if it has every included tag, at least one from each group, and no excluded one.
// It has a tag if it's tagged with that, a synonym or anything beneath either. No story has a tag
// that the archive doesn't know. A group with no names asks for nothing.
pub data Query { include: List<Text> = [], exclude: List<Text> = [], groups: List<List<Text>> = [] }

// If two stories shared an id, one could put that id in the results while the other was excluded.
pub data DuplicateId { id: Int }

DuplicateId is Shown {
  fn text(self) -> Text { "two stories have the id {@id}" }
}

// How an archive numbers its stories. `as_given` is quicker to build, but its lists are usually
// larger and slower. The results are the same.
pub type Numbering = similar_together | as_given

pub type Archive {
  vocabulary: Vocabulary,
  index: Index,
  listing: Listing,
  branches: Branches,
  favorites: List<u32>,
  source: ProofOnly<Source>,
}
  claim @listing.is_for(@index) and are_favorites(@favorites, @index)
  claim @source.ids.size == @index.story_count and @source.tag_count == @index.rank_of.size
  claim is_distinct(@source.ids)
    and every position, id in @source.ids { @listing.ids.at(position) == id }

  // The hierarchy has every link that was given, and no other.
  claim @source.hierarchy.has_just(@source.links)
    and identical(@branches.hierarchy, @source.hierarchy)

  // Whatever number a story was given, it has just the tags that it should.
  claim every position in 0..@index.story_count {
    every tag, rank in @index.rank_of {
      @index.has(@listing.story_at(position), rank) == @source.has(position, u32(tag))
    }
  }

pub fn Archive.build(
  stories: [Story],
  rules: TagRules = TagRules {},
  numbering: Numbering = :similar_together,
) -> Archive fails DuplicateId {
  require stories.size <= u32.max_value()

  claim succeeds == is_distinct(stories.map(story => story.id))

  // What the answers are measured against doesn't depend on the numbering.
  claim if succeeds { result.source.ids == stories.map(story => story.id) }
  claim if succeeds { result.source.tag_count == result.vocabulary.size() }
  claim if succeeds {
    identical(
      (result.vocabulary, result.source.links, result.source.written),
      resolve_tags(stories, rules),
    )
  }

  packed_ids = ids_of(stories)
  (vocabulary, links, written) = resolve_tags(stories, rules)
  hierarchy = Hierarchy.of(links)
  positions = match numbering {
    :similar_together => renumber.similar_together(written, vocabulary.size(), hierarchy)
    :as_given => List.filled_by(stories.size, i => u32(i))
  }

  tag_count = vocabulary.size()
  spec source = Source { ids: stories.map(story => story.id), written, links, hierarchy, tag_count }
  index = Index.new(written, positions, hierarchy, tag_count)
  listing = Listing.new(packed_ids, positions, index)
  favorites = splits.find_favorites(index, vocabulary)
  branches = Branches.of(hierarchy)
  Archive { vocabulary, index, listing, branches, favorites, source: proof_only(source) }
}

// Returns the name that a tag is shown by, or none if no story or rule mentions it. Use it to warn
// a reader about a misspelled tag, since excluding one of those hides nothing.
pub fn Archive.tag_name(self, name: Str) -> Str? {
  from self

  @vocabulary.name_of(try @vocabulary.find(name))
}

// The room that the tags' lists take. There's an entry for each tag that each story has.
pub data ListSize { entries: Size, code_bytes: Size, header_bytes: Size }

pub fn Archive.list_size(self) -> ListSize {
  ListSize {
    entries: @index.lists.entries(),
    code_bytes: @index.lists.code_bytes(),
    header_bytes: @index.lists.header_bytes(),
  }
}

// One of a query's included tags or one of its groups, spelled as the query has it.
pub type Requirement = tag(Text) | group(List<Text>)

// The stories that match a query.
pub type Results {
  archive: read Archive,
  query: ResolvedQuery,
  matches: Matches,
  selection: ProofOnly<Selection>,
  pub readonly count: Size,
}
  claim identical(@selection, @query.selection_in(@archive.source))
  claim @archive.selects(@selection, @matches.stories) and @matches.is_valid(@archive.index)

  // The count is how many stories are in the set, and how many match the query.
  claim @count == @matches.stories.count == @matches.stories.stories().size == @selection.count()

pub fn Archive.search(self, query: Query) -> Results {
  from self

  claim identical(result.archive, self)
  claim result.selection.included == @vocabulary.find_each(query.include)
  claim result.selection.excluded == @vocabulary.find_each(query.exclude)
  claim result.selection.groups.size == query.groups.size and every at, names in query.groups {
    result.selection.groups[at] == @vocabulary.find_each(names)
  }

  claim result.selection.included_as == query.include

  // The requirements that a near miss may show are the included names, and then the groups.
  claim result.query.requirements().size == query.include.size + query.groups.size
  claim every at, name in query.include {
    result.query.requirements()[at] is :tag(shown) and shown == name
  }

  claim every at, names in query.groups {
    result.query.requirements()[query.include.size + at] is :group(shown) and shown == names
  }

  resolved = ResolvedQuery.of(query, @vocabulary)
  matches = @select(resolved)
  Results {
    archive: self,
    selection: proof_only(resolved.selection_in(@source)),
    query: resolved,
    count: matches.stories.count,
    matches,
  }
}

// Returns the stories' ids, in the order that the stories were given to `build`.
pub fn Results.ids(self) -> List<Int> {
  claim result == @selection.ids() and result.size == @count

  @archive.listing.ids_of(@archive.index, @matches)
}

// A tag, and how many stories would be left if the query also included it, or also excluded it.
pub data Suggestion { tag: Text, if_included: Size, if_excluded: Size }

// Returns up to `limit` tags to narrow the results by. Those that divide them most evenly come
// first. Ties go to the tag that the whole archive uses more, and then by name.
pub fn Results.suggest(self, limit: Size = 10) -> List<Suggestion> {
  claim result.size <= limit

  // Including or excluding a tag leaves some of the results and takes some away.
  claim every suggestion in result {
    0 < suggestion.if_included < @count and 0 < suggestion.if_excluded < @count
  }

  claim every suggestion in result { suggestion.if_included + suggestion.if_excluded == @count }

  // The counts are just what choosing the tag would leave.
  claim every suggestion in result {
    any tag: u32 {
      tag < @selection.source.tag_count
        and @selection.is_changed_by(tag)
        and suggestion.tag == @archive.vocabulary.name_of(tag)
        and suggestion.if_included == @selection.including(tag).count()
        and suggestion.if_excluded == @selection.excluding(tag).count()
    }
  }

  // A list that's shorter than was asked for has every tag that could be suggested.
  claim every tag: u32 {
    if result.size < limit and tag < @selection.source.tag_count and @selection.is_changed_by(tag) {
      any suggestion in result { suggestion.tag == @archive.vocabulary.name_of(tag) }
    }
  }

  best = splits.most_even(@archive.judge(), @matches, limit)
  proof splits_agree(@archive, @selection, @matches.stories, best, limit)
  best.map(split => @archive.suggestion_for(split))
}

// Like `suggest`, for only the tags that are beneath the one that `branch` names. A blank or
// unknown name has none beneath it.
pub fn Results.suggest_from(self, branch: Str, limit: Size = 10) -> List<Suggestion> {
  spec top = @archive.vocabulary.find(branch) else blank

  claim result.size <= limit
  claim every suggestion in result {
    0 < suggestion.if_included < @count and 0 < suggestion.if_excluded < @count
  }

  // Each tag is in the branch, and the counts are just what choosing it would leave.
  claim every suggestion in result {
    any tag: u32 {
      @selection.source.is_in_branch(tag, top)
        and suggestion.tag == @archive.vocabulary.name_of(tag)
        and suggestion.if_included == @selection.including(tag).count()
        and suggestion.if_excluded == @selection.excluding(tag).count()
    }
  }

  // A list that's shorter than was asked for has every tag in the branch that could be suggested.
  claim every tag: u32 {
    if result.size < limit
        and @selection.source.is_in_branch(tag, top)
        and @selection.is_changed_by(tag) {
      any suggestion in result { suggestion.tag == @archive.vocabulary.name_of(tag) }
    }
  }

  within = @archive.branch_of(branch)
  best = splits.best_within(@archive.judge(), :narrow, within, @matches.stories, limit)
  proof branch_splits_agree(
    @archive, @selection, @matches.stories, :narrow, top, within, best, limit,
  )
  best.map(split => @archive.suggestion_for(split))
}

// A tag, and how many results there would be if it were added to a group.
pub data Offer { tag: Text, if_added: Size }

// Returns up to `limit` tags that would give more results if they were added to `groups[group]` of
// the query, from those beneath the tag that `branch` names. Those that would give the most come
// first, and ties go as for suggestions. If the query has no such group, there are none.
pub fn Results.offers(self, group: Int, branch: Str, limit: Size = 10) -> List<Offer> {
  spec top = @archive.vocabulary.find(branch) else blank

  claim result.size <= limit and (result.size == 0 or 0 <= group < @selection.groups.size)
  claim every offer in result { offer.if_added > @count }

  // Each tag is in the branch, and its number is just what adding it to the group would give.
  claim every offer in result {
    any tag: u32 {
      @selection.source.is_in_branch(tag, top)
        and offer.tag == @archive.vocabulary.name_of(tag)
        and offer.if_added == @selection.widening(group, tag).count()
    }
  }

  // A list that's shorter than was asked for has every tag in the branch that would add a story.
  claim every tag: u32 {
    if result.size < limit
        and @selection.source.is_in_branch(tag, top)
        and @selection.widening(group, tag).count() > @count {
      any offer in result { offer.tag == @archive.vocabulary.name_of(tag) }
    }
  }

  prove every tag: u32 { @selection.gains_what_it_missed(group, tag) } by {
    widening_adds(@selection, group, tag)
  }

  // A group with no names lets every story through, so its first tag could only take some away.
  if not (@query.groups.get(group) is some(ticked) and not ticked.tags.is_empty()) { return [] }

  // A tag would add those of these stories that have it.
  query = @query.missed_by(group)
  missed = @archive.select(query).stories
  prove identical(query.selection_in(@archive.source), @selection.missed_by(group))
  within = @archive.branch_of(branch)
  best = splits.best_within(@archive.judge(), :widen, within, missed, limit)
  proof branch_splits_agree(
    @archive,
    @selection.missed_by(group),
    missed,
    :widen,
    top,
    within,
    best,
    limit,
  )
  best.map(split => Offer { tag: @archive.name_of(split), if_added: @count + split.having })
}

// A story that the query turned away for just one reason, and that reason.
pub data NearMiss { id: Int, failed: Requirement }

// Returns up to `limit` stories that fail just one of the query's included tags and groups, in the
// order that the stories were given. A story with an excluded tag is never among them.
pub fn Results.near_misses(self, limit: Size = 10) -> List<NearMiss> {
  spec near = @selection.near_misses()

  // They're the first near misses, and none is left out unless the limit is reached.
  claim result.size == min(limit, near.size)
  claim every at, miss in result { @selection.source.ids.get(near[at]) == miss.id }

  // Beside each is the only choice that it fails.
  claim every at, miss in result {
    @selection.failed_by(near[at]) is [place] and @query.requirements().get(place) == miss.failed
  }

  choices = @query.choices(@selection)
  ranks = @archive.ranks_of_each(choices)
  @archive.listing.first_of(@search_near(ranks), limit).map(story => {
    failed =
      search.first_failed(@archive.index, ranks, story) else panic("a near miss fails a choice")
    NearMiss { id: @archive.listing.id_of(story), failed: choices[failed].requirement() }
  })
}

// Returns how many near misses there are, without the cost of listing them.
pub fn Results.near_miss_count(self) -> Size {
  claim result == @selection.near_misses().size

  stories = @search_near(@archive.ranks_of_each(@query.choices(@selection)))
  proof listing.counts_by_position(@archive.listing, stories, _ => true)
  stories.count
}
