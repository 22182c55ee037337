import storytags { Archive, DuplicateId, Link, Numbering, Query, Story, Suggestion, TagRules }
import ./fixtures { beneath, excluding, found, including, one_tag_each }

fn shelf() -> Archive {
  stories = [
    Story { id: 70, tags: ["Fluff", "Coffee Shop AU"] },
    Story { id: 20, tags: ["angst", "MCD"] },
    Story { id: 50, tags: ["Fluff", "AU", "Ghost Barista"] },
    Story { id: -3, tags: [] },
    Story { id: 10, tags: ["Angst", "Café AU", "ANGST", " "] },
  ]

  Archive.build(stories, TagRules {
    synonyms: [
      ["Alternate Universe", "AU"],
      ["Coffee Shop AU", "Café AU"],
      ["Major Character Death", "MCD"],
    ],
    hierarchy: [
      Link { tag: "Café AU", broader: "AU" },
      Link { tag: "Major Character Death", broader: "Death" },
      Link { tag: "Ghost Barista", broader: "Coffee Shop AU" },
      Link { tag: "Ghost Barista", broader: "MCD" },
      Link { tag: "Space AU", broader: "AU" },
    ],
  })
}

test "an empty query finds every story, in the order given" {
  expect found(shelf(), Query {}) == [70, 20, 50, -3, 10]
}

test "a story needs every included tag" {
  expect found(shelf(), Query { include: ["AU"] }) == [70, 50, 10]
  expect found(shelf(), Query { include: ["AU", "fluff", "Alternate Universe"] }) == [70, 50]
}

test "excluding a tag excludes its synonyms and everything beneath it" {
  expect found(shelf(), Query { exclude: [each("AU", "Alternate Universe", "Café AU")] })
    == [20, -3]
  expect found(shelf(), Query { exclude: ["Death"] }) == [70, -3, 10]
  expect found(shelf(), Query { exclude: ["Death", "Angst"] }) == [70, -3]
}

test "excluding a tag leaves what's above and beside it" {
  expect found(shelf(), Query { include: ["AU"], exclude: ["Ghost Barista", "Space AU"] })
    == [70, 10]
}

test "an exclusion wins over an inclusion" {
  expect found(shelf(), Query {
    include: ["Ghost Barista"],
    exclude: [each("Ghost Barista", "AU")],
  }) == []
}

test "an unknown or blank tag is on no story" {
  name = each("Flufff", "")
  expect found(shelf(), Query { include: ["Fluff", name] }) == []
  expect found(shelf(), Query { exclude: [name] }) == found(shelf(), Query {})
  expect shelf().tag_name(name) is none
}

test "a tag's name is found from a synonym" {
  expect shelf().tag_name("mcd") == "Major Character Death"
}

test "a tag's name comes from the synonyms, or else the hierarchy, before any story" {
  rules = TagRules { synonyms: [["TROPE"]], hierarchy: beneath("Trope", ["Slow Burn", "Space AU"]) }
  archive = one_tag_each(["slow burn", "Fluff"], each(Numbering.all), rules)
  expect archive.tag_name("SLOW BURN") == "Slow Burn"
  expect archive.tag_name("trope") == "TROPE"
  expect archive.tag_name("space au") == "Space AU"
  expect including(archive, ["Space AU"]) == []
}

test "a link with a blank name, or between two synonyms, changes nothing" {
  archive = one_tag_each(["Gore", "Death", "AU"], each(Numbering.all), TagRules {
    synonyms: [["Alternate Universe", "AU"]],
    hierarchy: [
      Link { tag: "Gore", broader: "" },
      Link { tag: " ", broader: "Death" },
      Link { tag: "AU", broader: "Alternate Universe" },
    ],
  })

  expect excluding(archive, ["Death"]) == [1, 3]
  expect excluding(archive, ["AU"]) == [1, 2]
  expect archive.search(Query {}).suggest_from(each("Death", "AU")).is_empty()
}

test "tags in a loop are all beneath each other" {
  hierarchy = [Link { tag: "a", broader: "b" }, Link { tag: "b", broader: "a" }].list()
  stories = [Story { id: 1, tags: ["a"] }, Story { id: 2, tags: ["b"] }, Story { id: 3, tags: [] }]
  archive = Archive.build(stories, TagRules { hierarchy })
  expect archive.search(Query { exclude: [each("a", "b")] }).ids() == [3]
}

test "an exclusion reaches the bottom of a deep hierarchy" {
  hierarchy = List.filled_by(5000, i => Link { tag: "t{i + 1}", broader: "t{i}" })
  stories = [Story { id: 1, tags: ["t5000"] }, Story { id: 2, tags: ["other"] }]
  archive = Archive.build(stories, TagRules { hierarchy })
  expect archive.search(Query { exclude: ["t0"] }).ids() == [2]
}

// An export may give a link once for each story that uses it, or for each of a tag's synonyms. If
// each story followed every copy, this would run out of time.
test "a link that's given many times doesn't slow a build down" {
  names = List.filled_by(each(1, 1000), at => "AU {at}")
  stories = List.filled_by(200_000, id => Story { id, tags: [names[id % names.size]] })
  hierarchy = stories.map(story => Link { tag: story.tags[0], broader: "Setting" })
  archive = Archive.build(stories, TagRules { synonyms: [names], hierarchy })
  expect archive.search(Query { include: ["Setting"] }).count == stories.size
}

test "an empty archive finds nothing" {
  archive = Archive.build([])
  expect archive.search(each(Query {}, Query { include: ["a"], exclude: ["b"] })).count == 0
}

test "two stories can't share an id" {
  stories = [Story { id: 4, tags: ["a"] }, Story { id: 5, tags: [] }, Story { id: 4, tags: [] }]
  expect Archive.build(stories) fails DuplicateId { id: 4 }
}

test "a refusal names the first id that repeats an earlier one" {
  stories = [5, 7, 7, 5].map(id => Story { id, tags: [] })
  expect Archive.build(stories, TagRules {}, each(Numbering.all)) fails DuplicateId { id: 7 }
  expect "{DuplicateId { id: 7 }}" == "two stories have the id 7"
}

fn suggested(query: Query) -> List<Text> { shelf().search(query).suggest().map(one => one.tag) }

test "the most even splits come first, then the most used tags, then by name" {
  expect shelf().search(Query {}).suggest(3) == [
    Suggestion { tag: "Alternate Universe", if_included: 3, if_excluded: 2 },
    Suggestion { tag: "Coffee Shop AU", if_included: 3, if_excluded: 2 },
    Suggestion { tag: "angst", if_included: 2, if_excluded: 3 },
  ]

  expect suggested(Query {}).last() == "Ghost Barista"
}

test "a tag that's on all of the results, or on none, isn't suggested" {
  // Both stories are coffee shop AUs, and neither is angst or a space AU.
  expect suggested(Query { include: ["Fluff"] })
    == ["Death", "Major Character Death", "Ghost Barista"]
}

test "there's nothing to suggest for one story or none" {
  expect suggested(Query { include: [each("Ghost Barista", "Space AU")] }).is_empty()
  expect Archive.build([]).search(Query {}).suggest().is_empty()
}

test "a story has one entry for each of its tags and the tags above them" {
  expect shelf().list_size().entries == 3 + 3 + 6 + 0 + 3
}

test "renumbering turns interleaved fandoms into runs, which take no code" {
  stories = List.filled_by(2048, id => Story { id, tags: ["fandom {id % 8}", "ship {id % 8}"] })
  expect Archive.build(stories, numbering: :as_given).list_size().code_bytes > 2000
  expect Archive.build(stories).list_size().code_bytes == 0
}

test "fandoms still turn into runs if every story also has a language" {
  stories = List.filled_by(4000, id => Story { id, tags: ["English", "fandom {id % 200}"] })
  expect Archive.build(stories).list_size().code_bytes == 0
}
