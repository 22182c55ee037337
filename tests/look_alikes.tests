import random
import storytags { Archive, Link, NearMiss, Numbering, Offer, Query, Story, Suggestion, TagRules }
import ./fixtures { excluding, including, one_tag_each, stories_with }
import ./plain { direction_overrides, invisible, stand_ins }

test "a curly apostrophe is a straight one" {
  archive = one_tag_each(["Don't Eat", "Don\u{2019}t Eat", "Fluff"], each(Numbering.all))
  expect excluding(archive, [each("Don't Eat", "DON\u{2019}T EAT")]) == [3]
  expect archive.search(Query {}).suggest() == [
    Suggestion { tag: "Don't Eat", if_included: 2, if_excluded: 1 },
    Suggestion { tag: "Fluff", if_included: 1, if_excluded: 2 },
  ]
}

test "a run of white space is one space, in stories, synonyms and links" {
  names: List<Text> = [
    "Major Character Death",
    "Major  Character Death",
    "Major\u{a0}Character Death",
    "Major\tCharacter \u{200b} Death",
    "Fluff",
  ]

  archive = one_tag_each(names, each(Numbering.all), TagRules {
    synonyms: [["MCD", "Major Character  Death"]],
    hierarchy: [Link { tag: "Major\u{3000}Character Death", broader: "Death" }],
  })

  expect excluding(archive, ["Death"]) == [5]
  expect including(archive, ["mcd"]) == [1, 2, 3, 4]
  expect archive.tag_name("major character death") == "MCD"
}

test "invisible characters count for nothing, and may leave a name blank" {
  names: List<Text> = ["Gore", "Go\u{ad}re", "\u{feff} gore\u{200b}", "\u{200b} \u{2060}"]
  archive = one_tag_each(names, each(Numbering.all))
  expect including(archive, ["GORE"]) == [1, 2, 3]
  expect archive.search(Query {}).suggest()
    == [Suggestion { tag: "Gore", if_included: 3, if_excluded: 1 }]
  expect archive.tag_name("\u{200b}") is none
}

test "a blocked tag doesn't get through on a character that nobody can see" {
  names: List<Text> = [
    "MCD",
    "MCD\u{61c}",
    "MCD\u{2063}",
    "MCD\u{3164}",
    "M\u{34f}CD",
    "MCD\u{fe00}",
    "MCD\u{e0100}",
    "Fluff",
  ]

  archive = one_tag_each(names, each(Numbering.all))
  expect excluding(archive, ["MCD"]) == [8]
  expect including(archive, ["mcd\u{180e}"]) == [1, 2, 3, 4, 5, 6, 7]
  expect archive.search(Query {}).suggest() == [
    Suggestion { tag: "MCD", if_included: 7, if_excluded: 1 },
    Suggestion { tag: "Fluff", if_included: 1, if_excluded: 7 },
  ]
}

test "no invisible character gets a story past an exclusion, whoever typed it" {
  hidden = invisible.join("").char_list()
  (death, mcd) = (hidden.map(one => "De{one}ath"), hidden.map(one => "MCD{one}"))
  archive = one_tag_each(mcd + ["Fluff"], each(Numbering.all), TagRules {
    hierarchy: List.filled_by(hidden.size, at => Link {
      tag: "{hidden[at]}MCD",
      broader: death[at],
    }),
  })

  for name in mcd + death + ["MCD", "Death"] {
    expect excluding(archive, [name]) == [hidden.size + 1]
  }
}

test "invisible characters in the rules don't make a blocked story a near miss" {
  stories = stories_with([["Potter", "Major Character Death"], ["Potter"], ["General", "\u{3164}"]])
  rules = TagRules {
    synonyms: [["Major Character Death", "MCD\u{61c}"]],
    hierarchy: [Link { tag: "MCD\u{fe00}", broader: "Death\u{2063}" }],
  }

  archive = Archive.build(stories, rules, each(Numbering.all))
  results = archive.search(Query { include: ["Potter", "General"], exclude: ["Death"] })
  expect results.ids() == []
  expect results.near_misses()
    == [NearMiss { id: 2, failed: :tag("General") }, NearMiss { id: 3, failed: :tag("Potter") }]
  expect results.near_miss_count() == 2
  expect archive.tag_name("\u{3164}") is none
}

test "two flags, Turkish's two kinds of i and an unlisted apostrophe stay apart" {
  england = "\u{1f3f4}\u{e0067}\u{e0062}\u{e0065}\u{e006e}\u{e0067}\u{e007f}"
  scotland = "\u{1f3f4}\u{e0067}\u{e0062}\u{e0073}\u{e0063}\u{e0074}\u{e007f}"
  names: List<Text> = [england, scotland, "intihar", "İntihar", "Don't", "Don\u{2bc}t"]
  expect excluding(one_tag_each(names, each(Numbering.all)), [england, "intihar", "Don't"])
    == [2, 4, 6]
}

test "a dash is a hyphen, and is still shown as a dash" {
  archive = one_tag_each(["Self\u{2013}Harm", "self-harm", "Self Harm"], each(Numbering.all))
  expect excluding(archive, ["SELF\u{2011}HARM"]) == [3]
  expect archive.tag_name("self-harm") == "Self\u{2013}Harm"
}

test "full-width letters are ASCII ones, and can join two groups of synonyms" {
  archive = one_tag_each(
    ["Alt Verse", "Alternate Universe", "Fluff"],
    each(Numbering.all),
    TagRules { synonyms: [["AU", "Alternate Universe"], ["\u{ff21}\u{ff35}", "Alt Verse"]] },
  )

  expect excluding(archive, ["Alternate Universe"]) == [3]
  expect archive.tag_name("alt verse") == "AU"
}

test "names that differ in other ways stay apart" {
  names: List<Text> = ["A/B", "A / B", "ipek", "İpek", "x2", "x²", "cafe", "café"]
  archive = one_tag_each(names, each(Numbering.all))
  expect excluding(archive, ["A/B", "ipek", "x2", "cafe"]) == [2, 4, 6, 8]
  expect including(archive, ["cafe\u{200b}\u{301}"]) == [8]
}

test "a curly apostrophe sorts as a straight one does" {
  expect one_tag_each(["Donut", "Don\u{2019}t"], each(Numbering.all)).search(Query {}).suggest()
    == [
      Suggestion { tag: "Don\u{2019}t", if_included: 1, if_excluded: 1 },
      Suggestion { tag: "Donut", if_included: 1, if_excluded: 1 },
    ]
}

test "a tag is shown as it was first written, with single spaces and none at its ends" {
  (written, shown) = each(
    ("Slow  Burn", "Slow Burn"),
    ("Slow\tBurn", "Slow Burn"),
    ("\u{feff} Slow Burn\u{200b}", "\u{feff} Slow Burn\u{200b}"),
    ("\u{ff33}low Burn", "\u{ff33}low Burn"),
  )

  archive = one_tag_each(["\u{a0}{written} ", "slow burn"], each(Numbering.all))
  expect archive.tag_name("SLOW BURN") == shown
}

test "one author's line breaks aren't shown to everyone" {
  first = each("Slow\r\n\nBurn", "Slow\r\r\rBurn")
  archive = one_tag_each([first, "Slow Burn", "Fluff"], each(Numbering.all))
  expect archive.search(Query {}).suggest() == [
    Suggestion { tag: "Slow Burn", if_included: 2, if_excluded: 1 },
    Suggestion { tag: "Fluff", if_included: 1, if_excluded: 2 },
  ]

  results = archive.search(Query { include: ["slow  burn"] })
  expect results.ids() == [1, 2]
  expect results.near_misses() == [NearMiss { id: 3, failed: :tag("slow  burn") }]
}

test "a direction override isn't shown, but an emoji's joiner and a curly quote are" {
  names: List<Text> = [
    "\u{202e} Dark\u{a0}\u{2066} Fic\u{2069}",
    "\u{2764}\u{fe0f}\u{200d}\u{1f525}",
    "Don\u{2019}t",
  ]

  archive = one_tag_each(names, each(Numbering.all))
  expect archive.tag_name("dark fic") == "Dark Fic"
  expect archive.tag_name("\u{2764}\u{1f525}") == names[1]
  expect archive.tag_name("don't") == names[2]
}

test "a direction mark and a control character are shown, and a choice is never tidied" {
  names: List<Text> = ["Dark\u{200f} \u{1b}Fic", "Dark Fic"]
  archive = one_tag_each(names, each(Numbering.all))
  expect archive.tag_name("dark \u{1b}fic") == names[0]

  typed = "dark\r\u{202e}fic"
  results = archive.search(Query { include: [typed] })
  expect results.ids() == [2]
  expect results.near_misses() == [NearMiss { id: 1, failed: :tag(typed) }]
}

test "a long block list may have spellings that no story has used" {
  archive = one_tag_each(["\"Plot...\"", "\u{2764}\u{fe0f}", "Fluff"], each(Numbering.all))
  unknown = List.filled_by(40, at => "unknown {at}")
  expect excluding(archive, unknown + ["\u{201c}Plot\u{2026}\u{201d}", "\u{2764}"]) == [3]
}

// These are all different tags, though some come close.
const tidy_names: List<Text> = [
  "Don't Eat",
  "Dont Eat",
  "Don\"t Eat",
  "Don't Eat...",
  "Don't Eat..",
  "Self-Harm",
  "Self--Harm",
  "Self - Harm",
  "Self Harm",
  "SelfHarm",
  "AU",
  "A U",
  "Cafe AU",
  "Cafe\u{301} AU",
  "Major Character Death (but they all get better)",
  "",
]

const spaces = "    \t\n\u{b}\u{c}\r\u{85}\u{a0}\u{1680}\u{2003}\u{2028}\u{202f}\u{3000}"

fn any_of(edit rng: random.Rng, characters: Str) -> Text {
  "{characters.char_list()[rng.below(characters.char_count())]}"
}

// The run is drawn first, or nearly every character would come from the longest.
fn any_invisible(edit rng: random.Rng) -> Text {
  any_of(edit rng, invisible[rng.below(invisible.size)])
}

fn any_gap(edit rng: random.Rng) -> Text {
  gap = List.filled_by(rng.below(3), _ => {
    if rng.chance(0.5) { any_of(edit rng, spaces) } else { any_invisible(edit rng) }
  })

  gap.join("")
}

// Returns a name as a phone or a paste might leave it. Most of its characters stay as they are, so
// that one disguise doesn't hide a fault with another.
fn disguised(edit rng: random.Rng, name: Str) -> Text {
  var typed = if rng.chance(0.2) { any_gap(edit rng) } else { "" }, rest = name
  while rest.chars.first() is some(next) {
    var original = "{next}", replacement = "{next}"
    if next == ' ' and rng.chance(0.5) {
      replacement = any_gap(edit rng) + any_of(edit rng, spaces)
    } else if stand_ins.first_where(((ascii, _)) => rest.starts_with(ascii))
          is some((ascii, others))
        and rng.chance(if next is 'a'..='z' { 0.03 } else { 0.3 }) {
      (original, replacement) = (ascii, any_of(edit rng, others))
    }

    typed.add(replacement)
    if rng.chance(0.03) { typed.add(any_invisible(edit rng)) }
    rest = rest[original.size..]
  }

  if rng.chance(0.2) { typed + any_gap(edit rng) } else { typed }
}

fn all_disguised(edit rng: random.Rng, names: [Text]) -> List<Text> {
  names.map(name => disguised(edit rng, name))
}

fn any_names(edit rng: random.Rng, count: Size) -> List<Text> { rng.sample(tidy_names, count) }

fn any_disguised(edit rng: random.Rng, count: Size) -> List<Text> {
  all_disguised(edit rng, any_names(edit rng, count))
}

// This has no model. It only disguises names, and never reads one.
test "no answer depends on how the authors, the rules or the reader typed a name" (seed: u32) {
  var rng = random.new(seed)
  stories = List.filled_by(30, id => Story { id, tags: any_names(edit rng, 2) })
  synonyms = List.filled_by(rng.below(3), _ => any_names(edit rng, 2))
  links = List.filled_by(rng.below(5), _ => any_names(edit rng, 2))
  tidy = Archive.build(stories, TagRules {
    synonyms,
    hierarchy: links.map(ends => Link { tag: ends[0], broader: ends[1] }),
  })

  typed = Archive.build(
    stories.map(story => Story { id: story.id, tags: all_disguised(edit rng, story.tags) }),
    TagRules {
      synonyms: synonyms.map(group => all_disguised(edit rng, group)),
      hierarchy: links.map(ends => {
        Link { tag: disguised(edit rng, ends[0]), broader: disguised(edit rng, ends[1]) }
      }),
    },
    each(Numbering.all),
  )

  for count in [1, 1, 1, 2, 5] {
    names = any_names(edit rng, count)
    expect excluding(typed, all_disguised(edit rng, names)) == excluding(tidy, names)
    expect including(typed, all_disguised(edit rng, names)) == including(tidy, names)
  }

  for count in [1, 2, 3] {
    names = any_names(edit rng, count)
    include = all_disguised(edit rng, names + names)
    expect typed.search(Query { include }).near_misses(30).map(miss => miss.id)
      == tidy.search(Query { include: names + names }).near_misses(30).map(miss => miss.id)
  }

  for top in links.map(ends => copy ends[1]) {
    group = any_names(edit rng, 2)
    typed_group = all_disguised(edit rng, group)
    ours = typed.search(Query { groups: [typed_group] })
    theirs = tidy.search(Query { groups: [group] })
    expect ours.ids() == theirs.ids()

    offers = ours.offers(0, disguised(edit rng, top))
    expect offers.map(one => Offer { ..one, tag: tidy.tag_name(one.tag) else "unknown" })
      == theirs.offers(0, top)
    for one in offers {
      expect typed.search(Query { groups: [typed_group + [one.tag]] }).count == one.if_added
    }
  }

  suggestions = typed.search(Query {}).suggest(tidy_names.size)
  for one in suggestions {
    expect including(typed, [one.tag]).size == one.if_included
    expect excluding(typed, [one.tag]).size == one.if_excluded
  }

  expect suggestions.map(one => Suggestion { ..one, tag: tidy.tag_name(one.tag) else "unknown" })
    == tidy.search(Query {}).suggest(tidy_names.size)
}

// The stories use only half of the names, so the reader's may be known, unknown or blank.
test "including a name again, however it's typed, changes no near miss" (seed: u32) {
  var rng = random.new(seed)
  known = any_names(edit rng, tidy_names.size / 2)
  stories = List.filled_by(30, id => Story { id, tags: rng.sample(known, 4) })
  archive = Archive.build(stories, TagRules {}, each(Numbering.all))
  for count in [1, 1, 2, 2, 3] {
    names = any_names(edit rng, count)
    once = all_disguised(edit rng, names)
    var again = all_disguised(edit rng, names + names)
    rng.shuffle(edit again)
    expect archive.search(Query { include: once + again }).near_misses(30)
      == archive.search(Query { include: once }).near_misses(30)
  }
}

test "no disguise makes one tag of two" (seed: u32) {
  var rng = random.new(seed)
  names = tidy_names.filter(name => not name.is_empty())
  archive = one_tag_each(all_disguised(edit rng, names), each(Numbering.all))
  for at, name in names {
    expect including(archive, [disguised(edit rng, name)]) == [at + 1]
  }
}

const line_breaks = "\n\u{b}\u{c}\r\u{85}\u{2028}\u{2029}"

fn is_fit_to_print(name: Str) -> Bool {
  not name.chars.any(one => (line_breaks + direction_overrides).contains("{one}"))
}

// A tag's first name may come from the synonyms, the links or the stories.
test "every name that's shown is fit to print, and leaves the count beside it" (seed: u32) {
  var rng = random.new(seed)
  stories = List.filled_by(30, id => Story { id, tags: any_disguised(edit rng, 2) })
  rules = TagRules {
    synonyms: List.filled_by(2, _ => any_disguised(edit rng, 2)),
    hierarchy: any_disguised(edit rng, 6).map(tag => Link { tag, broader: "Top\n\u{2067}" }),
  }

  archive = Archive.build(stories, rules, each(Numbering.all))
  for name in tidy_names + ["Top"] {
    if archive.tag_name(name) is some(shown) { expect is_fit_to_print(shown) }
  }

  everything = archive.search(Query {})
  for one in everything.suggest(20) + everything.suggest_from("Top") {
    expect is_fit_to_print(one.tag)
    expect including(archive, [one.tag]).size == one.if_included
    expect excluding(archive, [one.tag]).size == one.if_excluded
  }

  for one in archive.search(Query { groups: [["AU"]] }).offers(0, "Top") {
    expect is_fit_to_print(one.tag)
    expect archive.search(Query { groups: [["AU", one.tag]] }).count == one.if_added
  }
}
