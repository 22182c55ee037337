// Turns what a caller gives into the numbers that an archive works with.

part of storytags

fn ids_of(stories: [Story]) -> Ids fails DuplicateId {
  claim succeeds == is_distinct(stories.map(story => story.id))
  claim if succeeds {
    every position, story in stories { result.at(position) == story.id }
  }

  given = parallel.map(stories, story => story.id)
  if ids.first_repeat(given) is some(id) { fail DuplicateId { id } }
  Ids.of(given)
}

// Numbers the tags. It returns a row for each link, with its tag and then the broader one, and a
// row for each story, with its tags as written.
fn resolve_tags(stories: [Story], rules: TagRules) -> (Vocabulary, Rows, Rows) {
  claim result.2.size() == stories.size

  var vocabulary = Vocabulary.new(rules.synonyms)
  links = vocabulary.add_all(
    rules.hierarchy,
    _ => 2,
    (link, at) => {
      if at == 0 { link.tag[..] } else { link.broader[..] }
    },
  )

  written = vocabulary.add_all(stories, story => story.tags.size, (story, at) => story.tags[at])
  (vocabulary, links, written)
}

// A query whose names have been looked up. A name that's no tag's is `blank` here. The excluded
// names aren't kept, since a near miss never shows one.
data ResolvedQuery { included: NamedTags, excluded: List<u32>, groups: List<NamedTags> }

// Names as a reader spelled them, and the tag of each. The names are frozen so that the queries
// that `missed_by` makes can share them.
type NamedTags { names: Frozen<List<Text>>, tags: List<u32> }
  claim @names.size == @tags.size

fn NamedTags.of(names: [Text], vocabulary: Vocabulary) -> NamedTags {
  NamedTags { names: Frozen.of(copy names), tags: vocabulary.find_each(names) }
}

fn ResolvedQuery.of(query: Query, vocabulary: Vocabulary) -> ResolvedQuery {
  ResolvedQuery {
    included: NamedTags.of(query.include, vocabulary),
    excluded: vocabulary.find_each(query.exclude),
    groups: query.groups.map(names => NamedTags.of(names, vocabulary)),
  }
}

// Returns a query for the stories that have none of a group's tags, but match all the rest.
fn ResolvedQuery.missed_by(take self, group: Int) -> ResolvedQuery {
  @excluded.extend(@groups[group].tags)
  @groups[group] = NamedTags { names: Frozen.of([]), tags: [] }
  self
}

// An included tag or a whole group, which a near miss may fail. Any one of `tags` meets it.
data Choice { spelled: Spelled, tags: [u32] }

// A `Requirement` that borrows its names, so that they're only copied for a near miss that's
// listed.
type Spelled = tag(Str) | group([Text])

fn Choice.requirement(self) -> Requirement {
  match @spelled {
    :tag(name) => :tag(name)
    :group(names) => :group(names)
  }
}

// Returns the included tags and then the groups, less any group that has no names.
fn ResolvedQuery.choices(self, selection: ProofOnly<Selection>) -> List<Choice> {
  from self

  proved require identical(selection, @selection_in(selection.source))

  claim @has_choices(result, selection.choices(), selection)

  var choices = @included_choices(selection)
  for at, group in @groups {
    invariant @has_choices(choices, choices_before(selection, @included.tags.size + at), selection)

    if not group.tags.is_empty() {
      choices.push(Choice { spelled: :group(group.names.value), tags: group.tags })
    }
  }

  choices
}

// A tag that was already included isn't another choice. A name that's no tag's goes by how it
// reads.
fn ResolvedQuery.included_choices(self, selection: ProofOnly<Selection>) -> List<Choice> {
  from self

  proved require identical(selection, @selection_in(selection.source))

  claim @has_choices(result, choices_before(selection, @included.tags.size), selection)

  var choices = List<Choice>(), tags = Set<u32>(), keys = Set<Text>()
  for at, tag in @included.tags {
    invariant @has_choices(choices, choices_before(selection, at), selection)
    invariant every other: u32 {
      tags.has(other) == (other != blank and @included.tags[..at].has(other))
    }

    invariant every key: Text { keys.has(key) == selection.has_unknown_before(at, key) }

    name = @included.names[at]
    is_new = if tag == blank { keys.add(look_alikes.key_of(name)) } else { tags.add(tag) }
    if is_new {
      choices.push(Choice { spelled: :tag(name), tags: @included.tags[at..at + 1] })
    }
  }

  choices
}
