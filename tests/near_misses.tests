import storytags { Archive, Link, Numbering, Query, Story, TagRules }
import ./fixtures { beneath, eight_stories, found, one_tag_each, stories_with }

fn shelf(numbering: Numbering, more_links: List<Link> = []) -> Archive {
  rules = TagRules {
    synonyms: [["Major Character Death", "MCD"], ["Teen", "T"]],
    hierarchy: more_links + beneath("SF", ["Trek", "Who"]) + beneath("Death", ["MCD"]),
  }

  Archive.build(eight_stories(), rules, numbering)
}

// A group is written in parentheses.
fn near(archive: Archive, query: Query, limit: Size = 10) -> List<Text> {
  archive.search(query).near_misses(limit).map(miss => match miss.failed {
    :tag(name) => "{miss.id} {name}"
    :group(names) => "{miss.id} ({names.join(",")})"
  })
}

test "an empty page has near misses, in the stories' order and cut to the limit" {
  archive = shelf(each(Numbering.all))
  query = Query { include: ["Potter", "General"] }
  expect found(archive, query) == []
  expect near(archive, query) == ["1 Potter", "5 Potter", "6 General", "7 General"]
  expect near(archive, query, 3) == ["1 Potter", "5 Potter", "6 General"]
  expect near(archive, query, 0) == []
}

test "a page with results has near misses too" {
  archive = shelf(each(Numbering.all))
  query = Query { include: ["Trek", "Fluff"], groups: [["General", "Teen"]] }
  expect found(archive, query) == [1]
  expect near(archive, query) == ["2 Fluff", "3 Trek", "5 Trek", "7 Trek"]
}

test "a whole group is one choice, and an empty one is none" {
  archive = shelf(each(Numbering.all))
  query = Query { groups: [["Trek", "Who"], [], ["Mature"]] }
  expect found(archive, query) == [4]
  expect near(archive, query)
    == ["1 (Mature)", "2 (Mature)", "3 (Mature)", "5 (Mature)", "6 (Trek,Who)", "8 (Mature)"]
}

test "a tag that's named twice is one choice, but two equal groups are two" {
  archive = shelf(each(Numbering.all))
  twice = Query { include: ["t", "Teen", "Who"] }
  expect found(archive, twice) == [3]
  expect near(archive, twice) == ["2 Who", "4 t", "5 t", "7 Who"]

  grouped = Query { include: ["Who"], groups: [["Teen"], ["Teen"]] }
  expect found(archive, grouped) == [3]
  expect near(archive, grouped) == ["2 Who", "7 Who"]
  expect near(archive, Query { include: ["Who", "Teen"], groups: [["Teen"]] }) == ["2 Who", "7 Who"]
}

test "two names that share a synonym are one choice" {
  rules = TagRules { synonyms: [["Star Wars", "SW"], ["Snow White", "SW"]] }
  archive = one_tag_each(["Star Wars", "Snow White", "Trek"], each(Numbering.all), rules)
  query = Query { include: ["Snow White", "Star Wars"] }
  expect found(archive, query) == [1, 2]
  expect near(archive, query) == ["3 Snow White"]
  expect archive.search(query).near_miss_count() == 1
}

test "a tag and a broader one are two choices" {
  archive = shelf(each(Numbering.all))
  query = Query { include: ["Trek", "SF", "Fluff"] }
  expect found(archive, query) == [1]
  expect near(archive, query) == ["2 Fluff", "3 Trek", "4 Fluff", "5 Trek", "8 Fluff"]
}

test "two tags in a loop are two choices" {
  archive = shelf(each(Numbering.all), [Link { tag: "SF", broader: "Trek" }])
  expect near(archive, Query { include: ["Trek"] }) == ["6 Trek", "7 Trek"]
  expect near(archive, Query { include: ["Trek", "SF"] }) == []
}

test "a blank or unknown name is a choice, unless it's a repeat or in a group" {
  archive = shelf(each(Numbering.all))
  expect found(archive, Query { include: ["Potter", "Flufff"] }) == []
  expect near(archive, Query { include: ["Potter", "Flufff"] }) == ["6 Flufff", "7 Flufff"]
  expect near(archive, Query { include: ["Potter", "Flufff", each("Nope", "")] }) == []
  expect near(archive, Query { include: ["Potter", "Flufff", "Flufff"] })
    == ["6 Flufff", "7 Flufff"]
  expect near(archive, Query { include: ["Potter", ""] }) == ["6 ", "7 "]
  expect near(archive, Query { include: ["Potter"], groups: [["Nope", " "]] })
    == ["6 (Nope, )", "7 (Nope, )"]
}

fn small_shelf(numbering: Numbering) -> Archive {
  stories = stories_with([["Potter", "Fluff"], ["Potter"], ["Trek"], ["Potter", "MCD"]])
  Archive.build(stories, TagRules {}, numbering)
}

test "a repeated typo is one choice, shown by its first spelling" {
  archive = small_shelf(each(Numbering.all))
  query = Query { include: ["Potter", "Flufff", each("Flufff", " FLUFFF")] }
  expect near(archive, query) == ["1 Flufff", "2 Flufff", "4 Flufff"]
  expect archive.search(query).near_miss_count() == 3
}

test "all blank names are one choice" {
  archive = small_shelf(each(Numbering.all))
  query = Query { include: ["Potter", "", each(" ", "\u{3164}")] }
  expect near(archive, query) == ["1 ", "2 ", "4 "]
}

test "unknown names that read differently are separate choices, and so are groups of them" {
  archive = small_shelf(each(Numbering.all))
  expect near(archive, Query { include: ["Potter", each("Flufff", ""), "Nope"] }) == []
  expect near(archive, Query { include: ["Potter", "Nope"], groups: [["Nope"]] }) == []
  expect near(archive, Query { include: ["Potter"], groups: [["Nope"], ["Nope"]] }) == []
}

test "the near misses can be counted, and an excluded story isn't" {
  archive = small_shelf(each(Numbering.all))
  grouped = archive.search(Query { include: ["Potter"], groups: [["Fluff", "Trek"]] })
  expect grouped.ids() == [1] and grouped.near_miss_count() == 3

  both = Query { include: ["Potter", "Fluff"] }
  expect found(archive, both) == [1]
  expect archive.search(both).near_miss_count() == 2
  expect archive.search(Query { ..both, exclude: ["MCD"] }).near_miss_count() == 1
  expect archive.search(Query {}).near_miss_count() == 0
}

test "a story that fails a choice and has an excluded tag isn't a near miss" {
  archive = shelf(each(Numbering.all))
  query = Query { include: ["Potter", "Explicit"], exclude: ["Death"] }
  expect found(archive, query) == []
  expect near(archive, query) == ["7 Explicit", "8 Potter"]
}

// Rule 1 in NOTES.md. Story 6 has everything that was asked for.
test "a story that fails only an exclusion isn't shown either" {
  archive = shelf(each(Numbering.all))
  exclude: List<Text> = [each("Death", "MCD", "major  character death")]
  expect near(archive, Query { include: ["Potter", "Mature"], exclude }) == ["4 Potter", "7 Mature"]
  expect near(archive, Query { exclude }) == []
}

test "a tag that's both included and excluded is failed by the stories that lack it" {
  archive = shelf(each(Numbering.all))
  expect near(archive, Query { include: ["Who", "t"], exclude: ["Teen"] }) == ["4 t", "5 t"]
}

test "a query with no choices has no near misses" {
  expect near(shelf(each(Numbering.all)), each(Query {}, Query { groups: [[]] })) == []
}

test "a choice is shown just as the query spelled it" {
  archive = shelf(each(Numbering.all))
  expect near(archive, Query { include: [" \u{ff53}f ", "SF"] })
    == ["6  \u{ff53}f ", "7  \u{ff53}f "]
  expect near(archive, Query { groups: [["who", "TREK", "who"]] }, 1) == ["6 (who,TREK,who)"]
}

test "there are ten near misses unless a limit is given" {
  stories = List.filled_by(each(0, 9, 11), at => Story { id: -at, tags: ["t{at % 2}"] })
  results =
    Archive.build(stories, TagRules {}, each(Numbering.all)).search(Query { include: ["x"] })
  expect results.near_misses().map(miss => miss.id) == stories.first_items(10).map(one => one.id)
  expect results.near_misses(1 << 56).size == stories.size
}
