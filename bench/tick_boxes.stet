// Times searches with groups, and each heading's suggestions and offers. Its one argument is the
// number of stories. With a million, "Pairing" and "Trope" each have over fifty thousand tags.

import storytags { Archive, Numbering, Query }
import ./command_line { print_row, read_story_count }
import ./fan_archive { FanArchive, headings }
import ./timing { best_micros }

fn main() -> u8 {
  story_count = read_story_count("tick_boxes") else return 2
  world = fan_archive.make(story_count)
  rules = world.with_headings()
  header = ["stories", "search"] + headings
  for numbering in Numbering.all {
    archive = Archive.build(world.stories, rules, numbering)
    Console.print("{numbering.name}: microseconds for the search, and then to suggest/offer")
    print_row(header, "query")
    for (title, query) in queries(world) { report(archive, title, query) }
  }

  0
}

fn queries(world: FanArchive) -> List<(Text, Query)> {
  (fandoms, tropes) = (world.fandoms, world.tropes)
  large = twenty_of(fandoms, 0)
  rare = twenty_of(tropes, tropes.size / 200)
  ratings: List<Text> = ["General Audiences", "Teen And Up Audiences", "Mature"]
  [
    ("no groups", Query {}),
    ("three ratings", Query { groups: [ratings] }),
    ("large fandoms", Query { groups: [large] }),
    ("one small fandom", Query { groups: [fandoms.last_items(1)] }),
    ("an unknown name", Query { groups: [["Nope"]] }),
    ("three groups", Query { groups: [large, twenty_of(tropes, 0), rare] }),
    ("and 50 exclusions", Query { groups: [rare, large, ratings], exclude: tropes[..50] }),
    ("a rare trope", Query { groups: [large, ratings], include: [rare[0]] }),
  ]
}

fn twenty_of(names: [Text], start: Size) -> List<Text> { copy names[start..].first_items(20) }

fn report(archive: Archive, title: Str, query: Query) {
  results = archive.search(query)
  times = headings.map(branch => {
    suggesting = best_micros(() => results.suggest_from(branch).size)
    "{suggesting}/{best_micros(() => results.offers(0, branch).size)}"
  })

  searching = best_micros(() => archive.search(query).count)
  print_row(["{results.count}", "{searching}"] + times, title)
}
