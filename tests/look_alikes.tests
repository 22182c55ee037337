import storytags { Archive, Link, Numbering, Query, Story, Suggestion, TagRules }

// Each story has one of the names, and their ids count from 1.
fn shelf(names: [Text], numbering: Numbering, rules: TagRules = TagRules {}) -> Archive {
  stories = List.filled_by(names.size, at => Story { id: at + 1, tags: [names[at]] })
  Archive.build(stories, rules, numbering)
}

fn including(archive: Archive, names: [Text]) -> List<Int> {
  archive.search(Query { include: names }).ids()
}

fn excluding(archive: Archive, names: [Text]) -> List<Int> {
  archive.search(Query { exclude: names }).ids()
}

test "a curly apostrophe is a straight one" {
  archive = shelf(["Don't Eat", "Don\u{2019}t Eat", "Fluff"], each(Numbering.all))
  expect excluding(archive, [each("Don't Eat", "DON\u{2019}T EAT")]) == [3]
  expect archive.search(Query {}).suggest() == [
    Suggestion { tag: "Don't Eat", if_included: 2, if_excluded: 1 },
    Suggestion { tag: "Fluff", if_included: 1, if_excluded: 2 },
  ]
}

test "a run of white space is one space, in stories, synonyms and links" {
  names: List<Text> = [
    "Major Character Death",
    "Major  Character Death",
    "Major\u{a0}Character Death",
    "Major\tCharacter \u{200b} Death",
    "Fluff",
  ]

  archive = shelf(names, each(Numbering.all), TagRules {
    synonyms: [["MCD", "Major Character  Death"]],
    hierarchy: [Link { tag: "Major\u{3000}Character Death", broader: "Death" }],
  })

  expect excluding(archive, ["Death"]) == [5]
  expect including(archive, ["mcd"]) == [1, 2, 3, 4]
  expect archive.tag_name("major character death") == "MCD"
}

test "invisible characters count for nothing, and may leave a name blank" {
  names: List<Text> = ["Gore", "Go\u{ad}re", "\u{feff} gore\u{200b}", "\u{200b} \u{2060}"]
  archive = shelf(names, each(Numbering.all))
  expect including(archive, ["GORE"]) == [1, 2, 3]
  expect archive.search(Query {}).suggest()
    == [Suggestion { tag: "Gore", if_included: 3, if_excluded: 1 }]
  expect archive.tag_name("\u{200b}") is none
}

test "a dash is a hyphen, and is still shown as a dash" {
  archive = shelf(["Self\u{2013}Harm", "self-harm", "Self Harm"], each(Numbering.all))
  expect excluding(archive, ["SELF\u{2011}HARM"]) == [3]
  expect archive.tag_name("self-harm") == "Self\u{2013}Harm"
}

test "full-width letters are ASCII ones, and can join two groups of synonyms" {
  archive = shelf(["Alt Verse", "Alternate Universe", "Fluff"], each(Numbering.all), TagRules {
    synonyms: [["AU", "Alternate Universe"], ["\u{ff21}\u{ff35}", "Alt Verse"]],
  })

  expect excluding(archive, ["Alternate Universe"]) == [3]
  expect archive.tag_name("alt verse") == "AU"
}

test "names that differ in other ways stay apart" {
  names: List<Text> = ["A/B", "A / B", "ipek", "İpek", "x2", "x²", "cafe", "café"]
  archive = shelf(names, each(Numbering.all))
  expect excluding(archive, ["A/B", "ipek", "x2", "cafe"]) == [2, 4, 6, 8]
  expect including(archive, ["cafe\u{200b}\u{301}"]) == [8]
}

test "a curly apostrophe sorts as a straight one does" {
  expect shelf(["Donut", "Don\u{2019}t"], each(Numbering.all)).search(Query {}).suggest() == [
    Suggestion { tag: "Don\u{2019}t", if_included: 1, if_excluded: 1 },
    Suggestion { tag: "Donut", if_included: 1, if_excluded: 1 },
  ]
}

test "a long block list may have spellings that no story has used" {
  archive = shelf(["\"Plot...\"", "\u{2764}\u{fe0f}", "Fluff"], each(Numbering.all))
  unknown = List.filled_by(40, at => "unknown {at}")
  expect excluding(archive, unknown + ["\u{201c}Plot\u{2026}\u{201d}", "\u{2764}"]) == [3]
}
