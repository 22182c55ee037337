import random
import storytags { Archive, Link, Numbering, Query, Requirement, Story, TagRules }
import ./model { Model }
import ./fixtures { both_numberings }

// With so few names, generated rules often overlap, loop and contradict each other.
type Name = a | b | c | d | e | f | g | capital_a

fn spelled(name: Name) -> Text {
  if name is :capital_a { "A" } else { name.name }
}

fn all_spelled(names: [Name]) -> List<Text> { names.map(name => spelled(name)) }

data SmallWorld {
  stories: List<List<Name>>,
  synonyms: List<(Name, Name)>,
  links: List<(Name, Name)>,
}

data World { stories: List<Story>, rules: TagRules }

// Only the first few tags and rules are used, or nearly every story would have every tag.
fn SmallWorld.world(self) -> World {
  World {
    stories: List.filled_by(@stories.size, i => {
      Story { id: 100 - i, tags: all_spelled(@stories[i].first_items(3)) }
    }),
    rules: TagRules {
      synonyms: @synonyms.first_items(3).map(((one, other)) => all_spelled([one, other])),
      hierarchy: @links.first_items(5)
        .map(((tag, broader)) => { Link { tag: spelled(tag), broader: spelled(broader) } }),
    },
  }
}

const large_tag_count = 60

// Low numbers come up the most.
fn any_tag(edit rng: random.Rng) -> Text { "t{rng.below(1 + rng.below(large_tag_count))}" }

// Enough stories for lists of many blocks, with clusters, scattered tags and one on nearly all.
fn large_world(edit rng: random.Rng, story_count: Size) -> World {
  stories = List.filled_by(story_count, i => {
    var tags = List.filled_by(rng.below(5), _ => any_tag(edit rng))
    tags.push("t{10 + rng.below(3)}")
    if rng.chance(0.98) { tags.push("t20") }
    if i < story_count / 3 { tags.push("t21") }
    Story { id: i * 7919 % 100_003, tags }
  })

  synonyms = List.filled_by(5, _ => [any_tag(edit rng), any_tag(edit rng)].list())
  hierarchy = List.filled_by(20, _ => Link { tag: any_tag(edit rng), broader: any_tag(edit rng) })
  World { stories, rules: TagRules { synonyms, hierarchy } }
}

fn any_query(edit rng: random.Rng) -> Query {
  Query {
    include: List.filled_by(rng.below(3), _ => any_tag(edit rng)),
    exclude: List.filled_by(rng.below(3), _ => any_tag(edit rng)),
  }
}

fn any_groups(edit rng: random.Rng) -> List<List<Text>> {
  List.filled_by(1 + rng.below(3), _ => List.filled_by(rng.below(6), _ => any_tag(edit rng)))
}

// The model has no numbering, so this also shows that renumbering alters nothing.
fn expect_agreement(world: World, queries: [Query], branches: [Text] = []) {
  model = Model.new(world.stories, world.rules)
  archives = both_numberings(world.stories, world.rules)
  for query in queries {
    ids = model.search(query)
    suggestions = model.suggest(query)
    offers = List.filled_by(query.groups.size + 1, group => model.offers(query, group))
    misses = model.near_misses(query)
    for archive in archives {
      results = archive.search(query)
      expect results.ids() == ids
      expect results.count == ids.size
      expect results.near_miss_count() == misses.size
      for limit in [0, 1, 3, 10, 1000] {
        expect results.suggest(limit) == suggestions.first_items(limit)
        expect results.near_misses(limit) == misses.first_items(limit)
      }

      for branch in branches {
        within = suggestions.filter(one => model.is_beneath(one.tag, branch))
        for limit in [0, 1, 3, 1000] {
          expect results.suggest_from(branch, limit) == within.first_items(limit)
          for group, all in offers {
            expect results.offers(group, branch, limit)
              == all.filter(one => model.is_beneath(one.tag, branch)).first_items(limit)
          }
        }
      }
    }
  }
}

test "small archives agree with the model" (small: SmallWorld) {
  var name_lists: List<List<Text>> = [[], ["a", "b"], ["c", "d", "e"]]
  for name in Name.all { name_lists.push([spelled(name)]) }
  queries = name_lists.flat_map(include => name_lists.map(exclude => Query { include, exclude }))
  expect_agreement(small.world(), queries)
}

test "large archives agree with the model" {
  story_count = each(64, 129, 700, 2500)
  var rng = random.new(story_count)
  world = large_world(edit rng, story_count)
  expect_agreement(world, [Query {}] + List.filled_by(40, _ => any_query(edit rng)))
}

test "tick boxes in small archives agree with the model" (
  small: SmallWorld,
  groups: List<List<Name>>,
) {
  ticked = groups.first_items(3).map(group => all_spelled(group.first_items(3)))
  name_lists: List<List<Text>> = [[], ["a"], ["b"]]
  queries = name_lists.flat_map(include => {
    name_lists.map(exclude => Query { include, exclude, groups: ticked })
  })

  expect_agreement(small.world(), [Query {}] + queries, all_spelled(Name.all))
}

test "tick boxes in large archives agree with the model" {
  story_count = each(64, 129, 700, 2500)
  var rng = random.new(story_count)
  world = large_world(edit rng, story_count)
  queries = List.filled_by(20, _ => Query { ..any_query(edit rng), groups: any_groups(edit rng) })
  branches = world.rules.hierarchy.first_items(4).map(link => link.broader)
  expect_agreement(world, [Query {}] + queries, branches)
}

test "near misses in small archives agree with the model" (
  small: SmallWorld,
  include: List<Name>,
  groups: List<List<Name>>,
) {
  ticked = groups.first_items(3).map(group => all_spelled(group.first_items(3)))
  queries = List.filled_by(5, count => all_spelled(include.first_items(count))).flat_map(names => {
    [Query { include: names, groups: ticked }, Query { include: names, exclude: ["b"] }].list()
  })

  expect_agreement(small.world(), queries)
}

// This doesn't use the model. It does what a reader would, and counts the stories that come back.
test "choosing a suggestion leaves just as many stories as it said, and fewer than before" {
  var rng = random.new(each(0..5))
  world = large_world(edit rng, 3000)
  archive = Archive.build(world.stories, world.rules)
  var query = Query {}
  loop {
    before = archive.search(query).ids().size
    var next_queries = List<Query>()
    for suggestion in archive.search(query).suggest(large_tag_count) {
      including = Query { ..query, include: query.include + [suggestion.tag] }
      excluding = Query { ..query, exclude: query.exclude + [suggestion.tag] }
      expect archive.search(including).ids().size == suggestion.if_included
      expect archive.search(excluding).ids().size == suggestion.if_excluded
      expect suggestion.if_included < before and suggestion.if_excluded < before
      next_queries.extend([including, excluding])
    }

    query = rng.choice(next_queries.first_items(6)) else break
  }

  expect query.include.size + query.exclude.size >= 5
}

// This doesn't use the model either.
test "taking an offer gives just as many stories as it said, and none that was excluded" {
  var rng = random.new(each(0..5)), taken = 0
  var world = large_world(edit rng, 3000)
  for tag in 0..large_tag_count {
    world.rules.hierarchy.push(Link { tag: "t{tag}", broader: "top" })
  }

  archive = Archive.build(world.stories, world.rules, each(Numbering.all))
  for _ in 0..10 {
    var query = Query { ..any_query(edit rng), groups: any_groups(edit rng) }
    hidden = Set.of(query.exclude.flat_map(name => archive.search(Query { include: [name] }).ids()))
    for group in 0..query.groups.size {
      before = archive.search(query).ids()
      var next_queries = List<Query>()
      for offer in archive.search(query).offers(group, "top", large_tag_count) {
        var wider = copy query
        wider.groups[group].push(offer.tag)
        after = Set.of(archive.search(wider).ids())
        expect after.size == offer.if_added and after.size > before.size
        expect before.all(id => after.has(id)) and not after.has_any(hidden)
        next_queries.push(wider)
      }

      query = rng.choice(next_queries) else continue
      taken += 1
    }
  }

  expect taken >= 3
}

// Nor does this.
test "giving up the choice beside a near miss finds the story, and giving up another doesn't" {
  var rng = random.new(each(0..5)), tried = 0
  world = large_world(edit rng, 3000)
  archive = Archive.build(world.stories, world.rules, each(Numbering.all))
  for _ in 0..10 {
    query = Query { ..any_query(edit rng), groups: any_groups(edit rng) }
    results = archive.search(query)
    (shown, misses) = (Set.of(results.ids()), results.near_misses(3000))
    var gained = List<(Int, Requirement)>()
    for (choice, rest) in ways_to_give_up(archive, query) {
      for id in archive.search(rest).ids() {
        if not shown.has(id) { gained.push((id, choice)) }
      }
    }

    expect misses.sorted_by(miss => miss.id).map(miss => (miss.id, miss.failed))
      == gained.sorted_by(((id, _)) => id)
    tried += misses.size
  }

  expect tried >= 100
}

// Returns each included tag and group, with what's left of the query without it.
fn ways_to_give_up(archive: Archive, query: Query) -> List<(Requirement, Query)> {
  var ways = List<(Requirement, Query)>()
  for at, name in query.include {
    tag = archive.tag_name(name) else name
    later = query.include[at..].filter(other => (archive.tag_name(other) else other) != tag)
    ways.push((:tag(name), Query { ..query, include: query.include[..at] + later }))
  }

  for at, names in query.groups {
    var rest = copy query
    rest.groups.remove(at)
    ways.push((:group(names), rest))
  }

  ways
}
