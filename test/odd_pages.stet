// Compares pages with the plain archive's, in a large archive that's unlike the benchmark's. It has
// ids too wide for 32 bits, many tags to a story, long runs, names that need folding, and a
// hierarchy with loops and many parents.

import parallel
import random
import storytags { Archive, Link, NearMiss, Offer, Query, Story, Suggestion, TagRules }
import ../tests/fixtures { both_numberings }
import ../tests/plain { PlainArchive }

fn main() {
  var rng = random.new(1)
  stories = List.filled_by(140_000, at => {
    var tags = List.filled_by(rng.below(1 + rng.below(60)), _ => any_tag(edit rng))
    tags.push("Тег {at / 200}")
    Story { id: at *% 0x1e37_79b9_7f4a_7c15, tags }
  })

  hierarchy = List.filled_by(600, _ => Link { tag: any_tag(edit rng), broader: any_tag(edit rng) })
  queries = List.filled_by(24, at => Query {
    include: List.filled_by(at % 3, _ => any_tag(edit rng)),
    exclude: List.filled_by(at % 4 * (at % 5), _ => any_tag(edit rng)),
  })

  ticked = queries.first_items(12).map(query => Query {
    ..query,
    groups: List.filled_by(2, _ => List.filled_by(1 + rng.below(20), _ => any_tag(edit rng))),
  })

  // The heading has both frequent tags and rare ones beneath it.
  headed = List.filled_by(4000, at => Link { tag: "Тег {4 * at + 3}", broader: "Heading" })
  rules = TagRules { hierarchy: hierarchy + headed }
  plain = PlainArchive.new(stories, rules)
  archives = both_numberings(stories, rules)
  for query in queries { plain.compare(archives, query) }
  for query in ticked {
    plain.compare(archives, query, ["heading", any_tag(edit rng)])
  }

  // A caller may serve several readers from one archive at once.
  readers = queries + ticked
  pages = parallel.map(readers, query => page_of(archives[0], query))
  if pages != readers.map(query => page_of(archives[0], query)) {
    panic("readers disturbed each other")
  }

  Console.print("the pages agree")
}

const spellings: List<Text> = ["Тег ", "тег ", "Тег\u{a0}", "те\u{ad}г  "]

fn any_tag(edit rng: random.Rng) -> Text {
  "{spellings[rng.below(spellings.size)]}{rng.below(2 << rng.below(14))}"
}

data Page {
  ids: List<Int>,
  suggestions: List<Suggestion>,
  offers: List<Offer>,
  near_misses: List<NearMiss>,
  near_miss_count: Size,
}

fn page_of(archive: Archive, query: Query) -> Page {
  results = archive.search(query)
  Page {
    ids: results.ids(),
    suggestions: results.suggest() + results.suggest_from("Heading"),
    offers: results.offers(0, "Heading"),
    near_misses: results.near_misses(),
    near_miss_count: results.near_miss_count(),
  }
}
