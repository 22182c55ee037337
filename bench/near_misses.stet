// Times ten near misses and their count, on the tick boxes' archive and on a dense one. Its one
// argument is the number of stories.

import random
import storytags { Archive, Numbering, Query, Story, TagRules }
import ./command_line { print_row, read_story_count }
import ./fan_archive { FanArchive }
import ./timing { best_micros }

// There are too many of these for all to have bitmaps, and each is on a tenth of the stories.
const dense_tags: List<Text> = List.filled_by(400, at => "tag {at}")

fn main() -> u8 {
  story_count = read_story_count("near_misses") else return 2
  world = fan_archive.make(story_count)
  report("fan archive", world.stories, world.with_headings(), fan_queries(world))

  var rng = random.new(1)
  dense = List.filled_by(story_count, id => Story { id, tags: rng.sample(dense_tags, 40) })
  report("dense archive", dense, TagRules {}, dense_queries())
  0
}

fn fan_queries(world: FanArchive) -> List<(Text, Query)> {
  (fandoms, tropes) = (world.fandoms, world.tropes)
  ratings: List<Text> = ["General Audiences", "Teen And Up Audiences", "Mature"]
  groups = [ratings] + in_twenties(fandoms.first_items(20)) + in_twenties(tropes.first_items(60))
  [
    ("an unknown name", Query { include: ["Nope"] }),
    ("a fandom and two tropes", Query { include: [fandoms[4], tropes[9], tropes[30]] }),
    ("five groups", Query { groups }),
    ("and 50 exclusions", Query { groups, exclude: tropes.last_items(50) }),
    ("100 included tags", Query { include: tropes.first_items(100) }),
  ]
}

fn dense_queries() -> List<(Text, Query)> {
  [
    ("three groups", Query { groups: in_twenties(dense_tags[..60]) }),
    (
      "and 20 exclusions",
      Query { groups: in_twenties(dense_tags[..60]), exclude: dense_tags[380..] },
    ),
    ("twenty groups", Query { groups: in_twenties(dense_tags) }),
    ("100 included tags", Query { include: dense_tags[..100] }),
  ]
}

fn in_twenties(names: [Text]) -> List<List<Text>> { names.chunks(20).map(group => copy group) }

fn report(title: Str, stories: [Story], rules: TagRules, queries: [(Text, Query)]) {
  for numbering in Numbering.all {
    archive = Archive.build(stories, rules, numbering)
    Console.print("{title}, {numbering.name}: microseconds to search, list ten and count them")
    for (name, query) in queries {
      results = archive.search(query)
      searching = best_micros(() => archive.search(query).count)
      listing = best_micros(() => results.near_misses().size)
      counting = best_micros(() => results.near_miss_count())
      print_row([searching, listing, counting], name)
    }
  }
}
