// Checks archives that are too large for the model: a realistic one, and some lopsided ones.

import storytags { Archive, Link, NearMiss, Query, Story, TagRules }
import ../bench/made_up

const story_count = 1_000_000

data Mismatch { what: Text }

fn main() {
  input = made_up.archive(story_count)
  check(input.stories, input.rules, "rating 1", "rating 2")
  check(input.stories, input.rules, "character 0.0", "trope 1")

  check_shape(_ => [])
  check_shape(_ => ["a"])
  check_shape(id => ["own {id}", if id % 2 == 0 { "a" } else { "b" }])
  check_shape(id => ["a", "chain {id}", "chain {id + 1}"])
  check_shape(id => if id == 7 {
    List.filled_by(story_count, i => "t{i}") + ["a"]
  } else {
    ["t{id}"]
  })

  check_tick_boxes()
}

fn check_shape(tags_of: fn(Int) -> List<Text>) {
  stories = List.filled_by(story_count, id => Story { id, tags: tags_of(id) })
  check(stories, TagRules {}, "a", "b")
}

// Neither tag may have synonyms or tags beneath it, so that a plain scan gives the answer.
fn check(stories: [Story], rules: TagRules, wanted: Str, unwanted: Str) {
  archive = Archive.build(stories, rules)
  query = Query { include: [wanted], exclude: [unwanted] }
  results = archive.search(query)
  scanned = stories.filter(story => story.tags.has(wanted) and not story.tags.has(unwanted))
  if results.ids() != scanned.map(story => story.id) { fail Mismatch { what: "the stories" } }

  misses = stories
    .filter(story => not story.tags.has(wanted) and not story.tags.has(unwanted))
    .map(story => NearMiss { id: story.id, failed: :tag(wanted) })
  if results.near_misses(story_count) != misses { fail Mismatch { what: "the near misses" } }
  if results.near_miss_count() != misses.size { fail Mismatch { what: "the near misses' number" } }

  suggestions = results.suggest(50)
  if suggestions != Archive.build(stories, rules, :as_given).search(query).suggest(50) {
    fail Mismatch { what: "the two numberings' suggestions" }
  }

  for one in suggestions {
    including = archive.search(Query { include: [wanted, one.tag], exclude: [unwanted] })
    excluding = archive.search(Query { include: [wanted], exclude: [unwanted, one.tag] })
    if including.count != one.if_included or excluding.count != one.if_excluded {
      fail Mismatch { what: "the counts beside {one.tag}" }
    }
  }

  Console.print("{results.count} stories and {suggestions.size} suggestions agree")
}

// Each story has three of a branch's fifty thousand tags, and those are all used equally. So none
// is common, and each has to be counted.
fn check_tick_boxes() {
  names = List.filled_by(50_000, at => "pairing {at}")
  stories = List.filled_by(story_count, id => Story {
    id,
    tags: ["rating {id % 7}"]
      + List.filled_by(3, at => copy names[(id * 7 + at * 1001) % names.size]),
  })

  rules = TagRules { hierarchy: names.map(tag => Link { tag, broader: "Pairing" }) }
  (archive, as_given) = (Archive.build(stories, rules), Archive.build(stories, rules, :as_given))
  ratings: List<Text> = ["rating 0", "rating 1", "rating 2"]
  for ticked in [names[..20], names[..30_000]] {
    query = Query { groups: [ticked, copy ratings], exclude: [names[1001]] }
    wanted = Set.of(ticked)
    scanned = stories.filter(story => {
      story.tags.any(tag => wanted.has(tag))
        and ratings.has(story.tags[0])
        and not story.tags.has(names[1001])
    })

    (results, others) = (archive.search(query), as_given.search(query))
    if results.ids() != scanned.map(story => story.id) {
      fail Mismatch { what: "the groups' stories" }
    }

    var misses = List<NearMiss>()
    for story in stories {
      if misses.size == 10 { break }
      is_ticked = story.tags.any(tag => wanted.has(tag))
      if is_ticked != ratings.has(story.tags[0]) and not story.tags.has(names[1001]) {
        misses.push(NearMiss { id: story.id, failed: :group(query.groups[Int(is_ticked)]) })
      }
    }

    if results.near_misses() != misses or others.near_misses() != misses {
      fail Mismatch { what: "the groups' near misses" }
    }

    (suggestions, offers) = (results.suggest_from("Pairing"), results.offers(0, "Pairing"))
    if suggestions.size != 10 or offers.size != 10 { fail Mismatch { what: "the lists' sizes" } }
    if suggestions != others.suggest_from("Pairing") or offers != others.offers(0, "Pairing") {
      fail Mismatch { what: "the two numberings' tick boxes" }
    }

    for one in suggestions {
      including = archive.search(Query { ..copy query, include: [one.tag] })
      if including.count != one.if_included { fail Mismatch { what: "the count beside {one.tag}" } }
    }

    for one in offers {
      var wider = copy query
      wider.groups[0].push(one.tag)
      if archive.search(wider).count != one.if_added {
        fail Mismatch { what: "the offer of {one.tag}" }
      }
    }

    Console.print("{results.count} stories, and a branch's suggestions and offers, agree")
  }
}
