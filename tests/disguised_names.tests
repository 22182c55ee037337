// Checks drawn archives and queries whose names are disguised. These tests have no model, since
// they only disguise names, and never read one.

import random
import storytags { Archive, Link, Numbering, Offer, Query, Story, Suggestion, TagRules }
import ./disguises { all_disguised, any_disguised, any_names, disguised, tidy_names }
import ./fixtures { excluding, including, one_tag_each }
import ./plain { direction_overrides }

// One archive, built from tidy names and from disguised ones. `tops` has each link's broader name.
data Twins { tidy: Archive, typed: Archive, tops: List<Text> }

fn any_twins(edit rng: random.Rng, numbering: Numbering) -> Twins {
  stories = List.filled_by(30, id => Story { id, tags: any_names(edit rng, 2) })
  synonyms = List.filled_by(rng.below(3), _ => any_names(edit rng, 2))
  links = List.filled_by(rng.below(5), _ => any_names(edit rng, 2))
  tidy = Archive.build(stories, TagRules {
    synonyms,
    hierarchy: links.map(ends => Link { tag: ends[0], broader: ends[1] }),
  })

  typed = Archive.build(
    stories.map(story => Story { id: story.id, tags: all_disguised(edit rng, story.tags) }),
    TagRules {
      synonyms: synonyms.map(group => all_disguised(edit rng, group)),
      hierarchy: links.map(ends => {
        Link { tag: disguised(edit rng, ends[0]), broader: disguised(edit rng, ends[1]) }
      }),
    },
    numbering,
  )

  Twins { tidy, typed, tops: links.map(ends => copy ends[1]) }
}

test "no result depends on how the authors, the rules or the reader typed a name" (seed: u32) {
  var rng = random.new(seed)
  Twins { tidy, typed, .. } = any_twins(edit rng, each(Numbering.all))
  for count in [1, 1, 1, 2, 5] {
    names = any_names(edit rng, count)
    expect excluding(typed, all_disguised(edit rng, names)) == excluding(tidy, names)
    expect including(typed, all_disguised(edit rng, names)) == including(tidy, names)
  }
}

test "no near miss depends on how a name was typed" (seed: u32) {
  var rng = random.new(seed)
  Twins { tidy, typed, .. } = any_twins(edit rng, each(Numbering.all))
  for count in [1, 2, 3] {
    names = any_names(edit rng, count)
    include = all_disguised(edit rng, names + names)
    expect typed.search(Query { include }).near_misses(30).map(miss => miss.id)
      == tidy.search(Query { include: names + names }).near_misses(30).map(miss => miss.id)
  }
}

test "no group's results or offers depend on how a name was typed" (seed: u32) {
  var rng = random.new(seed)
  Twins { tidy, typed, tops } = any_twins(edit rng, each(Numbering.all))
  for top in tops {
    group = any_names(edit rng, 2)
    typed_group = all_disguised(edit rng, group)
    ours = typed.search(Query { groups: [typed_group] })
    theirs = tidy.search(Query { groups: [group] })
    expect ours.ids() == theirs.ids()

    offers = ours.offers(0, disguised(edit rng, top))
    expect offers.map(one => Offer { ..one, tag: tidy.tag_name(one.tag) else "unknown" })
      == theirs.offers(0, top)
    for one in offers {
      expect typed.search(Query { groups: [typed_group + [one.tag]] }).count == one.if_added
    }
  }
}

test "no suggestion depends on how a name was typed" (seed: u32) {
  var rng = random.new(seed)
  Twins { tidy, typed, .. } = any_twins(edit rng, each(Numbering.all))
  suggestions = typed.search(Query {}).suggest(tidy_names.size)
  for one in suggestions {
    expect including(typed, [one.tag]).size == one.if_included
    expect excluding(typed, [one.tag]).size == one.if_excluded
  }

  expect suggestions.map(one => Suggestion { ..one, tag: tidy.tag_name(one.tag) else "unknown" })
    == tidy.search(Query {}).suggest(tidy_names.size)
}

// The stories use only half of the names, so the reader's may be known, unknown or blank.
test "including a name again, however it's typed, changes no near miss" (seed: u32) {
  var rng = random.new(seed)
  known = any_names(edit rng, tidy_names.size / 2)
  stories = List.filled_by(30, id => Story { id, tags: rng.sample(known, 4) })
  archive = Archive.build(stories, TagRules {}, each(Numbering.all))
  for count in [1, 1, 2, 2, 3] {
    names = any_names(edit rng, count)
    once = all_disguised(edit rng, names)
    var again = all_disguised(edit rng, names + names)
    rng.shuffle(edit again)
    expect archive.search(Query { include: once + again }).near_misses(30)
      == archive.search(Query { include: once }).near_misses(30)
  }
}

test "no disguise makes one tag of two" (seed: u32) {
  var rng = random.new(seed)
  names = tidy_names.filter(name => not name.is_empty())
  archive = one_tag_each(all_disguised(edit rng, names), each(Numbering.all))
  for at, name in names {
    expect including(archive, [disguised(edit rng, name)]) == [at + 1]
  }
}

const line_breaks = "\n\u{b}\u{c}\r\u{85}\u{2028}\u{2029}"

fn is_fit_to_print(name: Str) -> Bool {
  not name.chars.any(one => (line_breaks + direction_overrides).contains("{one}"))
}

// A tag's first name may come from the synonyms, the links or the stories.
test "every name that's shown is fit to print, and leaves the count beside it" (seed: u32) {
  var rng = random.new(seed)
  stories = List.filled_by(30, id => Story { id, tags: any_disguised(edit rng, 2) })
  rules = TagRules {
    synonyms: List.filled_by(2, _ => any_disguised(edit rng, 2)),
    hierarchy: any_disguised(edit rng, 6).map(tag => Link { tag, broader: "Top\n\u{2067}" }),
  }

  archive = Archive.build(stories, rules, each(Numbering.all))
  for name in tidy_names + ["Top"] {
    if archive.tag_name(name) is some(shown) { expect is_fit_to_print(shown) }
  }

  everything = archive.search(Query {})
  for one in everything.suggest(20) + everything.suggest_from("Top") {
    expect is_fit_to_print(one.tag)
    expect including(archive, [one.tag]).size == one.if_included
    expect excluding(archive, [one.tag]).size == one.if_excluded
  }

  for one in archive.search(Query { groups: [["AU"]] }).offers(0, "Top") {
    expect is_fit_to_print(one.tag)
    expect archive.search(Query { groups: [["AU", one.tag]] }).count == one.if_added
  }
}
