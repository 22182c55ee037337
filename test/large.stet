// Checks archives that are too large for the model: a realistic one, and some lopsided ones.

import storytags { Archive, Query, Story, TagRules }
import ../bench/made_up

const story_count = 1_000_000

data Mismatch { what: Text }

fn main() {
  input = made_up.archive(story_count)
  check(input.stories, input.rules, "rating 1", "rating 2")
  check(input.stories, input.rules, "character 0.0", "trope 1")

  check_shape(_ => [])
  check_shape(_ => ["a"])
  check_shape(id => ["own {id}", if id % 2 == 0 { "a" } else { "b" }])
  check_shape(id => ["a", "chain {id}", "chain {id + 1}"])
  check_shape(id => if id == 7 {
    List.filled_by(story_count, i => "t{i}") + ["a"]
  } else {
    ["t{id}"]
  })
}

fn check_shape(tags_of: fn(Int) -> List<Text>) {
  stories = List.filled_by(story_count, id => Story { id, tags: tags_of(id) })
  check(stories, TagRules {}, "a", "b")
}

// Neither tag may have synonyms or tags beneath it, so that a plain scan gives the answer.
fn check(stories: [Story], rules: TagRules, wanted: Str, unwanted: Str) {
  archive = Archive.build(stories, rules)
  query = Query { include: [wanted], exclude: [unwanted] }
  results = archive.search(query)
  scanned = stories.filter(story => story.tags.has(wanted) and not story.tags.has(unwanted))
  if results.ids() != scanned.map(story => story.id) { fail Mismatch { what: "the stories" } }

  suggestions = results.suggest(50)
  if suggestions != Archive.build(stories, rules, :as_given).search(query).suggest(50) {
    fail Mismatch { what: "the two numberings' suggestions" }
  }

  for one in suggestions {
    including = archive.search(Query { include: [wanted, one.tag], exclude: [unwanted] })
    excluding = archive.search(Query { include: [wanted], exclude: [unwanted, one.tag] })
    if including.count != one.if_included or excluding.count != one.if_excluded {
      fail Mismatch { what: "the counts beside {one.tag}" }
    }
  }

  Console.print("{results.count} stories and {suggestions.size} suggestions agree")
}
