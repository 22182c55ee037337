// Checks that the near misses among a million stories are counted within a tenth of a second. That
// leaves no time to copy a choice for each of them.

import storytags { Archive, Query, TagRules }
import ../bench/timing { best_micros }
import ../tests/fixtures { beneath, both_numberings, stories_with }

const story_count = 1_000_000
const time_limit = 100ms

data WrongCount { about: Text, count: Size }

data TooSlow { about: Text, micros: Int }

fn main() {
  stories = stories_with(List.filled_by(story_count, _ => ["Fluff"]))
  fandoms = List.filled_by(100, at => "Fandom {at + 1}")
  rules = TagRules { hierarchy: beneath("Fandom", fandoms) }
  for archive in both_numberings(stories, rules) {
    check("a hundred fandoms", archive, Query { groups: [copy fandoms] }, story_count)
    check("an exclusion", archive, Query { groups: [copy fandoms], exclude: ["Fluff"] }, 0)
    check("a long name", archive, Query { include: ["x".repeat(2000)] }, story_count)
    check("a repeated typo", archive, Query { include: List.filled(1000, "Flufff") }, story_count)
    groups = List.filled(20, copy fandoms + ["Fluff"]) + [copy fandoms]
    check("many groups", archive, Query { groups }, story_count)
  }

  Console.print("the near misses were counted in time")
}

// No story may match the query.
fn check(about: Str, archive: Archive, query: Query, expected: Size) {
  results = archive.search(query)
  if results.count != 0 { fail WrongCount { about, count: results.count } }

  count = results.near_miss_count()
  if count != expected { fail WrongCount { about, count } }

  micros = best_micros(() => results.near_miss_count())
  if micros >= time_limit.micros() { fail TooSlow { about, micros } }
}
