import random
import storytags { Link, Query, Story, TagRules }
import ../bench/fan_archive
import ./fixtures { both_numberings }
import ./plain { PlainArchive }
import ./readers

test "readers' pages agree with the plain archive's" {
  set_time_limit(120s)
  world = fan_archive.make(each(300, 9000))
  plain = PlainArchive.new(world.stories, world.rules)
  archives = both_numberings(world.stories, world.rules)
  var rng = random.new(1)
  for blocked in [0, 0, 0, 1, 5, 5, 50, 50] {
    for query in readers.narrowing(world, blocked, edit rng) {
      expect plain.compare(archives, query) succeeds
    }
  }
}

test "pages of tick boxes agree with the plain archive's" {
  set_time_limit(120s)
  world = fan_archive.make(each(300, 9000))
  rules = world.with_headings()
  plain = PlainArchive.new(world.stories, rules)
  archives = both_numberings(world.stories, rules)
  var rng = random.new(1)
  plain.compare(archives, Query {}, fan_archive.headings)
  for blocked in [0, 5, 50] {
    for query in readers.ticking(world, blocked, edit rng) {
      expect plain.compare(archives, query, fan_archive.headings) succeeds
    }
  }
}

// Several of these are the same name, though only some of them are ASCII.
const pieces: List<Text> = [
  "",
  " ",
  "\t",
  "\u{b}",
  "\u{1f}",
  "\u{0}",
  "\u{a0}",
  "\u{3000}",
  "k",
  "K",
  "\u{212a}",
  "ss",
  "ß",
  "é",
  "É",
  "e\u{301}",
  "E",
  "@",
  "`",
  "[",
  "\{",
  "_",
  "\u{ff2b}",
  "\u{301}",
  "\u{ad}",
  "\u{200b}",
  "\u{61c}",
  "\u{202e}",
  "\r\n",
  "'",
  "\u{2019}",
  "-",
  "\u{2014}",
  "...",
  "\u{2026}",
  "1234567",
  "A name of just 24 bytes.",
]

fn any_name(edit rng: random.Rng) -> Text {
  List.filled_by(1 + rng.below(3), _ => copy pieces[rng.below(pieces.size)]).join("")
}

fn any_names(edit rng: random.Rng, count: Size) -> List<Text> {
  List.filled_by(count, _ => any_name(edit rng))
}

test "odd names agree with the plain archive's" (seed: u32, size: u8) {
  var rng = random.new(seed)
  stories = List.filled_by(size, id => Story { id, tags: any_names(edit rng, 3) })
  rules = TagRules {
    synonyms: List.filled_by(size / 16, _ => any_names(edit rng, 2)),
    hierarchy: List.filled_by(size / 8, _ => {
      Link { tag: any_name(edit rng), broader: any_name(edit rng) }
    }),
  }

  plain = PlainArchive.new(stories, rules)
  archives = both_numberings(stories, rules)
  plain.compare(archives, Query {})
  plain.compare(archives, Query { exclude: any_names(edit rng, 8) })
  groups = [any_names(edit rng, 8), any_names(edit rng, 3)].list()
  plain.compare(archives, Query { groups }, any_names(edit rng, 3))
  plain.compare(archives, Query { include: any_names(edit rng, 2), groups: groups[..1] })
  for name in any_names(edit rng, 10) {
    plain.compare(archives, Query { include: [name, any_name(edit rng), " {name}"] })
    expect archives[0].tag_name(name) == plain.tag_name(name)
    plain.compare(archives, Query { include: [name] })
    plain.compare(archives, Query { exclude: [name] })
  }
}

test "ids of any size and order come back as they were given" (ids: List<Int>, is_sorted: Bool) {
  distinct = if is_sorted { Set.of(ids).keys().sorted() } else { Set.of(ids).keys() }
  stories = distinct.map(id => Story { id, tags: ["t{id % 2}"] })
  plain = PlainArchive.new(stories, TagRules {})
  plain.compare(both_numberings(stories), each(Query {}, Query { include: ["t0"] }))
}
