import storytags { Archive, Numbering, Offer, Query, Suggestion, TagRules }
import ./fixtures { beneath, eight_stories, found, one_tag_each, stories_with }

fn shelf(numbering: Numbering) -> Archive {
  rules = TagRules {
    synonyms: [["Major Character Death", "MCD"], ["Teen", "T"]],
    hierarchy: beneath("Rating", ["General", "Teen", "Adult"])
      + beneath("Adult", ["Mature", "Explicit"])
      + beneath("Fandom", ["SF", "Potter"])
      + beneath("SF", ["Trek", "Who"])
      + beneath("Pairing", ["Kirk/Spock", "Kirk/McCoy", "Doctor/Rose"])
      + beneath("Death", ["MCD"]),
  }

  Archive.build(eight_stories(), rules, numbering)
}

fn written(suggestions: [Suggestion]) -> List<Text> {
  suggestions.map(one => "{one.tag} {one.if_included}/{one.if_excluded}")
}

test "a story needs a tag from each group" {
  archive = shelf(each(Numbering.all))
  expect found(archive, Query { groups: [["Trek", "Who"]] }) == [1, 2, 3, 4, 5, 8]
  expect archive.search(Query { groups: [["Trek", "Who"]] }).count == 6

  both = Query { groups: [["Trek", "Who"], ["general", "t"]] }
  expect found(archive, both) == [1, 2, 3, 5]
  expect found(archive, Query { ..both, exclude: ["Death"] }) == [1, 3, 5]
  expect found(archive, Query { groups: [["Potter", "Adult"]], include: ["Fluff"] }) == [7]
}

test "a group with no names asks for nothing, but a blank or unknown name is on no story" {
  archive = shelf(each(Numbering.all))
  expect found(archive, Query { groups: [[]] }) == [1, 2, 3, 4, 5, 6, 7, 8]
  expect found(archive, Query { groups: [["Potter", "Nope", ""]] }) == [6, 7]
  expect found(archive, Query { groups: [["Nope", " "]] }) == []
}

test "repeats and overlaps in a group change nothing" {
  expect found(shelf(each(Numbering.all)), Query { groups: [["SF", "Trek", "TREK"]] })
    == [1, 2, 3, 4, 5, 8]
}

test "an exclusion wins over a group" {
  expect found(shelf(each(Numbering.all)), Query { groups: [["Trek", "Who"]], exclude: ["Trek"] })
    == [3, 5]
}

test "a group's own tag is suggested if it divides the results" {
  archive = shelf(each(Numbering.all))
  results = archive.search(Query { groups: [["Trek", "Who"]] })
  expect written(results.suggest(4)) == ["Fluff 3/3", "Kirk/Spock 3/3", "Who 3/3", "Trek 4/2"]
  expect not results.suggest(1000).any(one => one.tag == "SF")
}

test "a branch's suggestions are picked out before they're cut to the limit" {
  archive = shelf(each(Numbering.all))
  all = archive.search(Query {})
  expect written(all.suggest_from("Rating"))
    == ["Adult 3/5", "Teen 3/5", "General 2/6", "Mature 2/6", "Explicit 1/7"]
  expect written(all.suggest_from("pairing", 2)) == ["Kirk/Spock 3/5", "Doctor/Rose 1/7"]
  expect written(archive.search(Query { include: ["Trek"] }).suggest_from("Pairing"))
    == ["Kirk/Spock 3/1", "Kirk/McCoy 1/3"]
}

test "a tag with nothing beneath it, or a blank or unknown name, has an empty branch" {
  archive = shelf(each(Numbering.all))
  expect archive.search(Query {}).suggest_from(each("Fluff", "Nope", "", " ")).is_empty()
}

fn looped(numbering: Numbering) -> Archive {
  rules = TagRules {
    synonyms: [["A", "Alpha"]],
    hierarchy: beneath("A", ["B"]) + beneath("B", ["A", "C"]),
  }

  one_tag_each(["A", "B", "C", "D"], numbering, rules)
}

test "a tag isn't in its own branch, even where a loop leads back" {
  archive = looped(each(Numbering.all))
  top = each("A", "alpha", "\u{ff21}\u{200b}")
  expect written(archive.search(Query {}).suggest_from(top)) == ["B 3/1", "C 1/3"]
}

fn offered(
  archive: Archive,
  query: Query,
  group: Int,
  branch: Str,
  limit: Size = 10,
) -> List<Text> {
  archive.search(query).offers(group, branch, limit).map(one => "{one.tag} {one.if_added}")
}

test "an offer counts the stories that there would be, less those that are excluded" {
  archive = shelf(each(Numbering.all))
  (exclude, count, offers): (List<Text>, Int, List<Text>) = each(
    ([], 4, ["SF 6", "Who 6", "Potter 6"]),
    (["Death"], 3, ["SF 5", "Who 5", "Potter 4"]),
    (["Who"], 3, ["Potter 5"]),
  )

  query = Query { groups: [["Trek"]], exclude }
  expect archive.search(query).count == count
  expect offered(archive, query, 0, "Fandom") == offers
}

test "each group has offers even when there are no results" {
  archive = shelf(each(Numbering.all))
  query = Query { groups: [["Potter"], ["General"]] }
  expect archive.search(query).count == 0
  expect offered(archive, query, 0, "Fandom") == ["SF 2", "Trek 1", "Who 1"]
  expect offered(archive, query, 1, "Rating") == ["Adult 1", "Teen 1", "Mature 1"]
  expect offered(archive, query, 1, "Rating", 1) == ["Adult 1"]
}

test "a position where the query has no group has no offers" {
  query = Query { groups: [["Potter"], ["General"]] }
  position = each(2, -1, Int.max_value(), Int.min_value())
  expect offered(shelf(each(Numbering.all)), query, position, "Rating").is_empty()
}

test "a group with no names has no offers, but it has a position" {
  archive = shelf(each(Numbering.all))
  query = Query { groups: [[], ["Adult"]] }
  expect offered(archive, query, 0, "Rating").is_empty()
  expect offered(archive, query, 1, "Rating") == ["Teen 6", "General 5"]
}

test "an offer can make up for an unknown name in its group, but not for an included one" {
  archive = shelf(each(Numbering.all))
  expect offered(archive, Query { groups: [["Nope"]] }, 0, "Rating")
    == ["Adult 3", "Teen 3", "General 2", "Mature 2", "Explicit 1"]
  expect offered(archive, Query { groups: [["Teen"]], include: ["Nope"] }, 0, "Rating").is_empty()
}

test "the top of a branch isn't offered, even where a loop leads back" {
  expect offered(looped(each(Numbering.all)), Query { groups: [["D"]] }, 0, "A") == ["B 4", "C 2"]
}

// Such a tag is never suggested, since it's on every story that's counted.
test "a tag that's included, or that every story has, can still be offered" {
  copies = each(1, 200)
  stories = stories_with(List.filled_by(2 * copies, at => ["All", "Half {at % 2}"]))
  rules = TagRules { hierarchy: beneath("Top", ["All", "Half 0", "Half 1"]) }
  archive = Archive.build(stories, rules, each(Numbering.all))
  expect offered(archive, Query { groups: [["Nope"]] }, 0, "Top", 1) == ["All {2 * copies}"]
  expect offered(archive, Query { groups: [["Nope"]], include: ["Half 1"] }, 0, "Top")
    == ["All {copies}", "Half 1 {copies}"]
}

test "there are ten suggestions or offers unless a limit is given" {
  names = List.filled_by(12, at => "t{at + 1}")
  archive = one_tag_each(names, each(Numbering.all), TagRules { hierarchy: beneath("Top", names) })
  suggestions = [1, 10, 11, 12, 2, 3, 4, 5, 6, 7].map(number => "t{number} 1/11")
  expect written(archive.search(Query {}).suggest()) == suggestions
  expect written(archive.search(Query {}).suggest_from("Top")) == suggestions
  expect archive.search(Query { groups: [["t1"]] }).offers(0, "Top")
    == [10, 11, 12, 2, 3, 4, 5, 6, 7, 8].map(number => Offer { tag: "t{number}", if_added: 2 })
}
