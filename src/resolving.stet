// Turns what a caller gives into the numbers that an archive works with.

part of storytags

fn ids_of(stories: [Story]) -> Ids fails DuplicateId {
  claim succeeds == is_distinct(stories.map(story => story.id))
  claim if succeeds {
    every position, story in stories { result.at(position) == story.id }
  }

  given = parallel.map(stories, story => story.id)
  if ids.first_repeat(given) is some(id) { fail DuplicateId { id } }
  Ids.of(given)
}

// Numbers the tags. It returns a row for each link, with its tag and then the broader one, and a
// row for each story, with its tags as written.
fn resolve_tags(stories: [Story], rules: TagRules) -> (Vocabulary, Rows, Rows) {
  claim result.2.size() == stories.size

  var vocabulary = Vocabulary.new(rules.synonyms)
  links = vocabulary.add_all(
    rules.hierarchy,
    _ => 2,
    (link, at) => {
      if at == 0 { link.tag[..] } else { link.broader[..] }
    },
  )

  written = vocabulary.add_all(stories, story => story.tags.size, (story, at) => story.tags[at])
  (vocabulary, links, written)
}
