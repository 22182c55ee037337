// Filters a fiction archive's stories by their tags.
//
// `Archive.build` does the slow work once, and the archive never changes after that. Inside it,
// stories have numbers of its own choosing. Callers only ever see their own ids, in their own
// order.

pub module

import parallel
import ./src/hierarchy { Hierarchy }
import ./src/ids { Ids }
import ./src/index { Index }
import ./src/listing { Listing }
import ./src/renumber
import ./src/rows { Rows }
import ./src/search { Choice, Filter }
import ./src/splits { Judge }
import ./src/story_set { StorySet }
import ./src/vocabulary { Vocabulary, blank }

pub data Story { id: Int, tags: List<Text> }

// Puts `tag` directly beneath `broader`.
pub data Link { tag: Text, broader: Text }

// Each group of synonyms holds names for one tag, which is shown by the first of them.
pub data TagRules { synonyms: List<List<Text>> = [], hierarchy: List<Link> = [] }

// A story matches if it has every included tag and no excluded one. It has a tag if it's tagged
// with that, a synonym or anything beneath either. No story has a tag that the archive doesn't
// know.
pub data Query { include: List<Text> = [], exclude: List<Text> = [] }

// If two stories shared an id, one could put that id in the results while the other was excluded.
pub data DuplicateId { id: Int }

DuplicateId is Shown {
  fn text(self) -> Text { "two stories have the id {@id}" }
}

// How an archive numbers its stories. `as_given` is quicker to build, but its lists are usually
// larger and slower. The results are the same.
pub type Numbering = similar_together | as_given

pub type Archive { vocabulary: Vocabulary, index: Index, listing: Listing, favorites: List<u32> }

pub fn Archive.build(
  stories: [Story],
  rules: TagRules = TagRules {},
  numbering: Numbering = :similar_together,
) -> Archive fails DuplicateId {
  require stories.size <= u32.max_value()

  packed_ids = ids_of(stories)
  (vocabulary, hierarchy, written) = resolve_tags(stories, rules)
  positions = match numbering {
    :similar_together => renumber.similar_together(written, vocabulary.size(), hierarchy)
    :as_given => List.filled_by(stories.size, i => u32(i))
  }

  index = Index.new(written, positions, hierarchy, vocabulary.size())
  listing = Listing.new(packed_ids, positions, index)
  favorites = splits.find_favorites(index, vocabulary)
  Archive { vocabulary, index, listing, favorites }
}

fn ids_of(stories: [Story]) -> Ids fails DuplicateId {
  given = parallel.map(stories, story => story.id)
  if ids.first_repeat(given) is some(id) { fail DuplicateId { id } }
  Ids.of(given)
}

// Numbers the tags, and returns a row for each story with its tags as written.
fn resolve_tags(stories: [Story], rules: TagRules) -> (Vocabulary, Hierarchy, Rows) {
  var vocabulary = Vocabulary.new(rules.synonyms), hierarchy = Hierarchy.new()
  links = vocabulary.add_all(
    rules.hierarchy,
    _ => 2,
    (link, at) => {
      if at == 0 { link.tag[..] } else { link.broader[..] }
    },
  )

  for at in 0..links.size() { hierarchy.link(links.row(at)[0], links.row(at)[1]) }

  written = vocabulary.add_all(stories, story => story.tags.size, (story, at) => story.tags[at])
  (vocabulary, hierarchy, written)
}

// Returns the name that a tag is shown by, or none if no story or rule mentions it. Use it to warn
// a reader about a misspelled tag, since excluding one of those hides nothing.
pub fn Archive.tag_name(self, name: Str) -> Str? {
  from self

  @vocabulary.name_of(try @vocabulary.find(name))
}

// The room that the tags' lists take. There's an entry for each tag that each story has.
pub data ListSize { entries: Size, code_bytes: Size, header_bytes: Size }

pub fn Archive.list_size(self) -> ListSize {
  ListSize {
    entries: @index.lists.entries(),
    code_bytes: @index.lists.code_bytes(),
    header_bytes: @index.lists.header_bytes(),
  }
}

// The stories that match a query.
pub type Results {
  archive: read Archive,
  filter: Filter,
  stories: StorySet,
  pub readonly count: Size,
}
  claim @count == @stories.count

pub fn Archive.search(self, query: Query) -> Results {
  from self

  included = @ranks_of(query.include)
  is_possible = included.size == query.include.size
  filter = Filter {
    included: Choice.new(included, @index.common_count()),
    excluded: Choice.new(@ranks_of(query.exclude), @index.common_count()),
  }

  stories = if is_possible { search.matching(@index, filter) } else { StorySet.of([]) }
  Results { archive: self, filter, count: stories.count, stories }
}

// Leaves out the names that are no tag's.
fn Archive.ranks_of(self, names: [Text]) -> List<u32> {
  @vocabulary.find_each(names)
    .filter_map(tag => if tag == blank { none } else { @index.rank_of[tag] })
}

// Returns the stories' ids, in the order that the stories were given to `build`.
pub fn Results.ids(self) -> List<Int> { @archive.listing.ids_of(@archive.index, @filter, @stories) }

// A tag, and how many stories would be left if the query also included it, or also excluded it.
pub data Suggestion { tag: Text, if_included: Size, if_excluded: Size }

// Returns up to `limit` tags to narrow the results by. Those that divide them most evenly come
// first. Ties go to the tag that the whole archive uses more, and then by name.
pub fn Results.suggest(self, limit: Size = 10) -> List<Suggestion> {
  claim result.size <= limit

  // Either choice leaves some of the results and takes some away.
  claim every suggestion in result {
    0 < suggestion.if_included < @count and 0 < suggestion.if_excluded < @count
  }

  claim every suggestion in result { suggestion.if_included + suggestion.if_excluded == @count }

  index = @archive.index
  judge = Judge { index, names: @archive.vocabulary, favorites: @archive.favorites }
  splits.most_even(judge, @filter, @stories, limit).map(split => Suggestion {
    tag: @archive.vocabulary.name_of(index.tag_of[split.rank]),
    if_included: split.having,
    if_excluded: split.lacking,
  })
}
