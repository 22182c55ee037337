// Checks archives that are too large for the model: a realistic one, and some lopsided ones.

import storytags { Archive, NearMiss, Query, Story, TagRules }
import ../bench/simple_archive
import ../tests/fixtures { beneath, both_numberings }

const story_count = 1_000_000

data Mismatch { what: Text }

fn main() {
  input = simple_archive.make(story_count)
  check(input.stories, input.rules, "rating 1", "rating 2")
  check(input.stories, input.rules, "character 0.0", "trope 1")

  check_shape(_ => [])
  check_shape(_ => ["a"])
  check_shape(id => ["own {id}", if id % 2 == 0 { "a" } else { "b" }])
  check_shape(id => ["a", "chain {id}", "chain {id + 1}"])
  check_shape(id => if id == 7 {
    List.filled_by(story_count, i => "t{i}") + ["a"]
  } else {
    ["t{id}"]
  })

  check_large_branch()
}

fn check_shape(tags_of: fn(Int) -> List<Text>) {
  stories = List.filled_by(story_count, id => Story { id, tags: tags_of(id) })
  check(stories, TagRules {}, "a", "b")
}

// Neither tag may have synonyms or tags beneath it, so that a plain scan gives the answer.
fn check(stories: [Story], rules: TagRules, wanted: Str, unwanted: Str) {
  archive = Archive.build(stories, rules)
  query = Query { include: [wanted], exclude: [unwanted] }
  results = archive.search(query)
  scanned = stories.filter(story => story.tags.has(wanted) and not story.tags.has(unwanted))
  if results.ids() != scanned.map(story => story.id) { fail Mismatch { what: "the stories" } }

  misses = stories
    .filter(story => not story.tags.has(wanted) and not story.tags.has(unwanted))
    .map(story => NearMiss { id: story.id, failed: :tag(wanted) })
  if results.near_misses(story_count) != misses { fail Mismatch { what: "the near misses" } }
  if results.near_miss_count() != misses.size { fail Mismatch { what: "the near misses' number" } }

  suggestions = results.suggest(50)
  if suggestions != Archive.build(stories, rules, :as_given).search(query).suggest(50) {
    fail Mismatch { what: "the two numberings' suggestions" }
  }

  for one in suggestions {
    including = archive.search(Query { include: [wanted, one.tag], exclude: [unwanted] })
    excluding = archive.search(Query { include: [wanted], exclude: [unwanted, one.tag] })
    if including.count != one.if_included or excluding.count != one.if_excluded {
      fail Mismatch { what: "the counts beside {one.tag}" }
    }
  }

  Console.print("{results.count} stories and {suggestions.size} suggestions agree")
}

// Each story has three of a branch's fifty thousand tags, and those are all used equally. So none
// is common, and each has to be counted.
fn check_large_branch() {
  names = List.filled_by(50_000, at => "pairing {at}")
  stories = List.filled_by(story_count, id => Story {
    id,
    tags: ["rating {id % 7}"]
      + List.filled_by(3, at => copy names[(id * 7 + at * 1001) % names.size]),
  })

  archives = both_numberings(stories, TagRules { hierarchy: beneath("Pairing", names) })
  ratings: List<Text> = ["rating 0", "rating 1", "rating 2"]
  for ticked in [names[..20], names[..30_000]] {
    query = Query { groups: [ticked, copy ratings], exclude: [names[1001]] }
    scanned = scan(stories, query)
    check_groups(archives, query, scanned)
    check_near_misses(archives, query, scanned)
    check_suggestions_from(archives, query, "Pairing")
    check_offers(archives, query, "Pairing")
    Console.print("the answers for a group of {ticked.size} names agree")
  }
}

// `unmet` has the positions of the groups that a story has no tag from.
data Scanned { id: Int, unmet: List<Int> }

// Tries a query's groups on each story that it doesn't exclude, by the names as they're written.
fn scan(stories: [Story], query: Query) -> List<Scanned> {
  groups = query.groups.map(names => Set.of(names))
  positions = List.filled_by(groups.size, at => at)
  stories.filter_map(story => {
    if story.tags.any(tag => query.exclude.has(tag)) { return none }
    unmet = positions.filter(at => not story.tags.any(tag => groups[at].has(tag)))
    Scanned { id: story.id, unmet }
  })
}

fn check_groups(archives: [Archive], query: Query, scanned: [Scanned]) {
  ids = scanned.filter(story => story.unmet.is_empty()).map(story => story.id)
  if archives.any(archive => archive.search(query).ids() != ids) {
    fail Mismatch { what: "the groups' stories" }
  }
}

fn check_near_misses(archives: [Archive], query: Query, scanned: [Scanned]) {
  misses = scanned
    .filter(story => story.unmet.size == 1)
    .first_items(10)
    .map(story => NearMiss { id: story.id, failed: :group(query.groups[story.unmet[0]]) })
  if archives.any(archive => archive.search(query).near_misses() != misses) {
    fail Mismatch { what: "the groups' near misses" }
  }
}

fn check_suggestions_from(archives: [Archive], query: Query, branch: Str) {
  suggestions = archives[0].search(query).suggest_from(branch)
  if suggestions.size != 10 { fail Mismatch { what: "the number of suggestions" } }
  if suggestions != archives[1].search(query).suggest_from(branch) {
    fail Mismatch { what: "the two numberings' suggestions from a branch" }
  }

  for one in suggestions {
    including = archives[0].search(Query { ..copy query, include: [one.tag] })
    if including.count != one.if_included { fail Mismatch { what: "the count beside {one.tag}" } }
  }
}

fn check_offers(archives: [Archive], query: Query, branch: Str) {
  offers = archives[0].search(query).offers(0, branch)
  if offers.size != 10 { fail Mismatch { what: "the number of offers" } }
  if offers != archives[1].search(query).offers(0, branch) {
    fail Mismatch { what: "the two numberings' offers" }
  }

  for one in offers {
    var wider = copy query
    wider.groups[0].push(one.tag)
    if archives[0].search(wider).count != one.if_added {
      fail Mismatch { what: "the offer of {one.tag}" }
    }
  }
}
