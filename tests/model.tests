// A slow, plain archive, written from SPEC.md and NOTES.md. It takes only data types from the
// package. It works down from a query's tags, whereas the package works up from a story's, and it
// only knows names of ASCII letters and digits.

import storytags { NearMiss, Offer, Query, Requirement, Story, Suggestion, TagRules }

// `tags` has an entry for each name, in lower case.
pub type Model { ids: List<Int>, tags: Map<Text, Tag> }

data Tag { shown_as: Text, is_on: List<Bool>, branch: Set<Text> }

pub fn Model.new(stories: [Story], rules: TagRules) -> Model {
  mentions = rules.synonyms.flatten()
    + rules.hierarchy.flat_map(link => [link.tag, link.broader])
    + stories.flat_map(story => story.tags)
  var spellings = Map<Text, Text>()
  for name in mentions { _ = spellings.get_or_insert(name.lower_ascii(), name) }

  written = stories.map(story => story.tags.map(name => name.lower_ascii()))
  var tags = Map<Text, Tag>()
  for name, _ in spellings {
    synonyms = covered_by(name, TagRules { synonyms: rules.synonyms })
    first = spellings.keys().filter(other => synonyms.has(other))[0]
    covered = covered_by(name, rules)
    is_on = written.map(names => names.any(other => covered.has(other)))
    branch = covered.difference(synonyms)
    tags[name] = Tag { shown_as: spellings.get(first) else panic("it's a key"), is_on, branch }
  }

  Model { ids: stories.map(story => story.id), tags }
}

// Returns a name, its synonyms and everything beneath it.
fn covered_by(name: Str, rules: TagRules) -> Set<Text> {
  var covered = Set<Text>()
  covered.add(name)
  loop {
    size = covered.size
    for group in rules.synonyms {
      if group.any(other => covered.has(other.lower_ascii())) {
        for other in group { covered.add(other.lower_ascii()) }
      }
    }

    for link in rules.hierarchy {
      if covered.has(link.broader.lower_ascii()) { covered.add(link.tag.lower_ascii()) }
    }

    if covered.size == size { return covered }
  }
}

fn Model.has(self, story: Int, name: Str) -> Bool {
  @tags.get(name.lower_ascii()) is some(tag) and tag.is_on[story]
}

// Returns the positions of the stories that match.
fn Model.matches(self, query: Query) -> List<Int> {
  List.filled_by(@ids.size, story => story).filter(story => {
    query.include.all(name => @has(story, name))
      and not query.exclude.any(name => @has(story, name))
      and query.groups.all(group => group.is_empty() or group.any(name => @has(story, name)))
  })
}

pub fn Model.search(self, query: Query) -> List<Int> { @matches(query).map(story => @ids[story]) }

// Tries including and excluding every tag, and returns those for which both change something.
pub fn Model.suggest(self, query: Query) -> List<Suggestion> {
  now = @matches(query).size
  var suggestions = List<Suggestion>()
  for name, tag in @tags {
    if name != tag.shown_as.lower_ascii() { continue }
    if_included = @matches(Query { ..query, include: query.include + [name] }).size
    if_excluded = @matches(Query { ..query, exclude: query.exclude + [name] }).size
    if if_included != now and if_excluded != now {
      suggestions.push(Suggestion { tag: tag.shown_as, if_included, if_excluded })
    }
  }

  suggestions.sorted_by(one => {
    overall = @matches(Query { include: [one.tag] }).size
    ((one.if_included - one.if_excluded).abs(), -overall, one.tag.lower_ascii())
  })
}

pub fn Model.is_beneath(self, name: Str, top: Str) -> Bool {
  @tags.get(top.lower_ascii()) is some(tag) and tag.branch.has(name.lower_ascii())
}

// Tries adding every tag to a group, and returns all the tags that give more stories.
pub fn Model.offers(self, query: Query, group: Int) -> List<Offer> {
  if group < 0 or group >= query.groups.size { return [] }

  now = @matches(query).size
  var offers = List<Offer>()
  for name, tag in @tags {
    if name != tag.shown_as.lower_ascii() { continue }
    var wider = copy query
    wider.groups[group].push(name)
    if_added = @matches(wider).size
    if if_added > now { offers.push(Offer { tag: tag.shown_as, if_added }) }
  }

  offers.sorted_by(one => {
    overall = @matches(Query { include: [one.tag] }).size
    (-one.if_added, -overall, one.tag.lower_ascii())
  })
}

// Tries every choice on every story that isn't excluded, and returns all that fail just one.
pub fn Model.near_misses(self, query: Query) -> List<NearMiss> {
  var choices = List<Requirement>()
  for at, name in query.include {
    if not query.include[..at].any(earlier => @are_one_choice(earlier, name)) {
      choices.push(:tag(name))
    }
  }

  for group in query.groups {
    if not group.is_empty() { choices.push(:group(group)) }
  }

  @matches(Query { exclude: query.exclude }).filter_map(story => {
    failed = choices.filter(choice => match choice {
      :tag(name) => not @has(story, name)
      :group(names) => not names.any(name => @has(story, name))
    })

    if failed.size == 1 { NearMiss { id: @ids[story], failed: failed[0] } } else { none }
  })
}

fn Model.are_one_choice(self, name: Str, other: Str) -> Bool {
  if name.lower_ascii() == other.lower_ascii() { return true }

  @tags.get(name.lower_ascii()) is some(ours)
    and @tags.get(other.lower_ascii()) is some(theirs)
    and ours.shown_as == theirs.shown_as
}
