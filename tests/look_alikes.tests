// Worked examples of which names are one tag, and of how a name is shown.

import storytags { Archive, Link, NearMiss, Numbering, Query, Suggestion, TagRules }
import ./fixtures { excluding, including, one_tag_each, stories_with }
import ./plain { invisible }

test "a curly apostrophe is a straight one" {
  archive = one_tag_each(["Don't Eat", "Don\u{2019}t Eat", "Fluff"], each(Numbering.all))
  expect excluding(archive, [each("Don't Eat", "DON\u{2019}T EAT")]) == [3]
  expect archive.search(Query {}).suggest() == [
    Suggestion { tag: "Don't Eat", if_included: 2, if_excluded: 1 },
    Suggestion { tag: "Fluff", if_included: 1, if_excluded: 2 },
  ]
}

test "a run of white space is one space, in stories, synonyms and links" {
  names: List<Text> = [
    "Major Character Death",
    "Major  Character Death",
    "Major\u{a0}Character Death",
    "Major\tCharacter \u{200b} Death",
    "Fluff",
  ]

  archive = one_tag_each(names, each(Numbering.all), TagRules {
    synonyms: [["MCD", "Major Character  Death"]],
    hierarchy: [Link { tag: "Major\u{3000}Character Death", broader: "Death" }],
  })

  expect excluding(archive, ["Death"]) == [5]
  expect including(archive, ["mcd"]) == [1, 2, 3, 4]
  expect archive.tag_name("major character death") == "MCD"
}

test "invisible characters count for nothing, and may leave a name blank" {
  names: List<Text> = ["Gore", "Go\u{ad}re", "\u{feff} gore\u{200b}", "\u{200b} \u{2060}"]
  archive = one_tag_each(names, each(Numbering.all))
  expect including(archive, ["GORE"]) == [1, 2, 3]
  expect archive.search(Query {}).suggest()
    == [Suggestion { tag: "Gore", if_included: 3, if_excluded: 1 }]
  expect archive.tag_name("\u{200b}") is none
}

test "a blocked tag doesn't get through on a character that nobody can see" {
  names: List<Text> = [
    "MCD",
    "MCD\u{61c}",
    "MCD\u{2063}",
    "MCD\u{3164}",
    "M\u{34f}CD",
    "MCD\u{fe00}",
    "MCD\u{e0100}",
    "Fluff",
  ]

  archive = one_tag_each(names, each(Numbering.all))
  expect excluding(archive, ["MCD"]) == [8]
  expect including(archive, ["mcd\u{180e}"]) == [1, 2, 3, 4, 5, 6, 7]
  expect archive.search(Query {}).suggest() == [
    Suggestion { tag: "MCD", if_included: 7, if_excluded: 1 },
    Suggestion { tag: "Fluff", if_included: 1, if_excluded: 7 },
  ]
}

test "no invisible character gets a story past an exclusion, whoever typed it" {
  hidden = invisible.join("").char_list()
  (death, mcd) = (hidden.map(one => "De{one}ath"), hidden.map(one => "MCD{one}"))
  archive = one_tag_each(mcd + ["Fluff"], each(Numbering.all), TagRules {
    hierarchy: List.filled_by(hidden.size, at => Link {
      tag: "{hidden[at]}MCD",
      broader: death[at],
    }),
  })

  for name in mcd + death + ["MCD", "Death"] {
    expect excluding(archive, [name]) == [hidden.size + 1]
  }
}

test "invisible characters in the rules don't make a blocked story a near miss" {
  stories = stories_with([["Potter", "Major Character Death"], ["Potter"], ["General", "\u{3164}"]])
  rules = TagRules {
    synonyms: [["Major Character Death", "MCD\u{61c}"]],
    hierarchy: [Link { tag: "MCD\u{fe00}", broader: "Death\u{2063}" }],
  }

  archive = Archive.build(stories, rules, each(Numbering.all))
  results = archive.search(Query { include: ["Potter", "General"], exclude: ["Death"] })
  expect results.ids() == []
  expect results.near_misses()
    == [NearMiss { id: 2, failed: :tag("General") }, NearMiss { id: 3, failed: :tag("Potter") }]
  expect results.near_miss_count() == 2
  expect archive.tag_name("\u{3164}") is none
}

test "two flags, Turkish's two kinds of i and an unlisted apostrophe stay apart" {
  england = "\u{1f3f4}\u{e0067}\u{e0062}\u{e0065}\u{e006e}\u{e0067}\u{e007f}"
  scotland = "\u{1f3f4}\u{e0067}\u{e0062}\u{e0073}\u{e0063}\u{e0074}\u{e007f}"
  names: List<Text> = [england, scotland, "intihar", "İntihar", "Don't", "Don\u{2bc}t"]
  expect excluding(one_tag_each(names, each(Numbering.all)), [england, "intihar", "Don't"])
    == [2, 4, 6]
}

test "a dash is a hyphen, and is still shown as a dash" {
  archive = one_tag_each(["Self\u{2013}Harm", "self-harm", "Self Harm"], each(Numbering.all))
  expect excluding(archive, ["SELF\u{2011}HARM"]) == [3]
  expect archive.tag_name("self-harm") == "Self\u{2013}Harm"
}

test "full-width letters are ASCII ones, and can join two groups of synonyms" {
  archive = one_tag_each(
    ["Alt Verse", "Alternate Universe", "Fluff"],
    each(Numbering.all),
    TagRules { synonyms: [["AU", "Alternate Universe"], ["\u{ff21}\u{ff35}", "Alt Verse"]] },
  )

  expect excluding(archive, ["Alternate Universe"]) == [3]
  expect archive.tag_name("alt verse") == "AU"
}

test "names that differ in other ways stay apart" {
  names: List<Text> = ["A/B", "A / B", "ipek", "İpek", "x2", "x²", "cafe", "café"]
  archive = one_tag_each(names, each(Numbering.all))
  expect excluding(archive, ["A/B", "ipek", "x2", "cafe"]) == [2, 4, 6, 8]
  expect including(archive, ["cafe\u{200b}\u{301}"]) == [8]
}

test "a curly apostrophe sorts as a straight one does" {
  expect one_tag_each(["Donut", "Don\u{2019}t"], each(Numbering.all)).search(Query {}).suggest()
    == [
      Suggestion { tag: "Don\u{2019}t", if_included: 1, if_excluded: 1 },
      Suggestion { tag: "Donut", if_included: 1, if_excluded: 1 },
    ]
}

test "a tag is shown as it was first written, with single spaces and none at its ends" {
  (written, shown) = each(
    ("Slow  Burn", "Slow Burn"),
    ("Slow\tBurn", "Slow Burn"),
    ("\u{feff} Slow Burn\u{200b}", "\u{feff} Slow Burn\u{200b}"),
    ("\u{ff33}low Burn", "\u{ff33}low Burn"),
  )

  archive = one_tag_each(["\u{a0}{written} ", "slow burn"], each(Numbering.all))
  expect archive.tag_name("SLOW BURN") == shown
}

test "one author's line breaks aren't shown to everyone" {
  first = each("Slow\r\n\nBurn", "Slow\r\r\rBurn")
  archive = one_tag_each([first, "Slow Burn", "Fluff"], each(Numbering.all))
  expect archive.search(Query {}).suggest() == [
    Suggestion { tag: "Slow Burn", if_included: 2, if_excluded: 1 },
    Suggestion { tag: "Fluff", if_included: 1, if_excluded: 2 },
  ]

  results = archive.search(Query { include: ["slow  burn"] })
  expect results.ids() == [1, 2]
  expect results.near_misses() == [NearMiss { id: 3, failed: :tag("slow  burn") }]
}

test "a direction override isn't shown, but an emoji's joiner and a curly quote are" {
  names: List<Text> = [
    "\u{202e} Dark\u{a0}\u{2066} Fic\u{2069}",
    "\u{2764}\u{fe0f}\u{200d}\u{1f525}",
    "Don\u{2019}t",
  ]

  archive = one_tag_each(names, each(Numbering.all))
  expect archive.tag_name("dark fic") == "Dark Fic"
  expect archive.tag_name("\u{2764}\u{1f525}") == names[1]
  expect archive.tag_name("don't") == names[2]
}

test "a direction mark and a control character are shown, and a choice is never tidied" {
  names: List<Text> = ["Dark\u{200f} \u{1b}Fic", "Dark Fic"]
  archive = one_tag_each(names, each(Numbering.all))
  expect archive.tag_name("dark \u{1b}fic") == names[0]

  typed = "dark\r\u{202e}fic"
  results = archive.search(Query { include: [typed] })
  expect results.ids() == [2]
  expect results.near_misses() == [NearMiss { id: 1, failed: :tag(typed) }]
}

test "a long block list may have spellings that no story has used" {
  archive = one_tag_each(["\"Plot...\"", "\u{2764}\u{fe0f}", "Fluff"], each(Numbering.all))
  unknown = List.filled_by(40, at => "unknown {at}")
  expect excluding(archive, unknown + ["\u{201c}Plot\u{2026}\u{201d}", "\u{2764}"]) == [3]
}
