import storytags { Archive, Link, Numbering, Query, Story, Suggestion, TagRules }

const shelved: List<List<Text>> = [
  ["General", "Trek", "Kirk/Spock", "Fluff"],
  ["Teen", "Trek", "Kirk/Spock", "MCD"],
  ["Teen", "Who", "Fluff"],
  ["Mature", "Trek", "Who", "Kirk/McCoy"],
  ["General", "Who", "Doctor/Rose", "Fluff"],
  ["Mature", "Potter", "MCD"],
  ["Teen", "Potter", "Fluff"],
  ["Explicit", "Trek", "Kirk/Spock"],
]

fn beneath(broader: Str, tags: [Text]) -> List<Link> { tags.map(tag => Link { tag, broader }) }

// The ids count from 1.
fn stories_with(tags: [List<Text>]) -> List<Story> {
  List.filled_by(tags.size, at => Story { id: at + 1, tags: tags[at] })
}

fn shelf(numbering: Numbering) -> Archive {
  rules = TagRules {
    synonyms: [["Major Character Death", "MCD"], ["Teen", "T"]],
    hierarchy: beneath("Rating", ["General", "Teen", "Adult"])
      + beneath("Adult", ["Mature", "Explicit"])
      + beneath("Fandom", ["SF", "Potter"])
      + beneath("SF", ["Trek", "Who"])
      + beneath("Pairing", ["Kirk/Spock", "Kirk/McCoy", "Doctor/Rose"])
      + beneath("Death", ["MCD"]),
  }

  Archive.build(stories_with(shelved), rules, numbering)
}

fn found(archive: Archive, query: Query) -> List<Int> { archive.search(query).ids() }

fn written(suggestions: [Suggestion]) -> List<Text> {
  suggestions.map(one => "{one.tag} {one.if_included}/{one.if_excluded}")
}

test "a story needs a tag from each group" {
  archive = shelf(each(Numbering.all))
  expect found(archive, Query { groups: [["Trek", "Who"]] }) == [1, 2, 3, 4, 5, 8]
  expect archive.search(Query { groups: [["Trek", "Who"]] }).count == 6

  both = Query { groups: [["Trek", "Who"], ["general", "t"]] }
  expect found(archive, both) == [1, 2, 3, 5]
  expect found(archive, Query { ..both, exclude: ["Death"] }) == [1, 3, 5]
  expect found(archive, Query { groups: [["Potter", "Adult"]], include: ["Fluff"] }) == [7]
}

test "a group with no names asks for nothing, but a blank or unknown name is on no story" {
  archive = shelf(each(Numbering.all))
  expect found(archive, Query { groups: [[]] }) == [1, 2, 3, 4, 5, 6, 7, 8]
  expect found(archive, Query { groups: [["Potter", "Nope", ""]] }) == [6, 7]
  expect found(archive, Query { groups: [["Nope", " "]] }) == []
}

test "repeats and overlaps in a group change nothing" {
  expect found(shelf(each(Numbering.all)), Query { groups: [["SF", "Trek", "TREK"]] })
    == [1, 2, 3, 4, 5, 8]
}

test "an exclusion wins over a group" {
  expect found(shelf(each(Numbering.all)), Query { groups: [["Trek", "Who"]], exclude: ["Trek"] })
    == [3, 5]
}

test "a group's own tag is suggested if it divides the results" {
  archive = shelf(each(Numbering.all))
  results = archive.search(Query { groups: [["Trek", "Who"]] })
  expect written(results.suggest(4)) == ["Fluff 3/3", "Kirk/Spock 3/3", "Who 3/3", "Trek 4/2"]
  expect not results.suggest(1000).any(one => one.tag == "SF")
}

test "a branch's suggestions are picked out before they're cut to the limit" {
  archive = shelf(each(Numbering.all))
  all = archive.search(Query {})
  expect written(all.suggest_from("Rating"))
    == ["Adult 3/5", "Teen 3/5", "General 2/6", "Mature 2/6", "Explicit 1/7"]
  expect written(all.suggest_from("pairing", 2)) == ["Kirk/Spock 3/5", "Doctor/Rose 1/7"]
  expect written(archive.search(Query { include: ["Trek"] }).suggest_from("Pairing"))
    == ["Kirk/Spock 3/1", "Kirk/McCoy 1/3"]
}

test "a tag with nothing beneath it, or a blank or unknown name, has an empty branch" {
  archive = shelf(each(Numbering.all))
  expect archive.search(Query {}).suggest_from(each("Fluff", "Nope", "", " ")).is_empty()
}

fn looped(numbering: Numbering) -> Archive {
  rules = TagRules {
    synonyms: [["A", "Alpha"]],
    hierarchy: beneath("A", ["B"]) + beneath("B", ["A", "C"]),
  }

  Archive.build(stories_with([["A"], ["B"], ["C"], ["D"]]), rules, numbering)
}

test "a tag isn't in its own branch, even where a loop leads back" {
  archive = looped(each(Numbering.all))
  top = each("A", "alpha", "\u{ff21}\u{200b}")
  expect written(archive.search(Query {}).suggest_from(top)) == ["B 3/1", "C 1/3"]
}
