// A plain archive, which keeps each story's tags and scans them all for each query. It shares no
// code with the package. Unlike the model, it knows Unicode names, and it's quick enough for
// archives that are large enough to take the package's fast paths.

import storytags {
  Archive, NearMiss, Offer, Query, Requirement, Results, Story, Suggestion, TagRules,
}
import unicode

// NOTES.md's list of the characters that count for nothing, and of those that count as others.
pub const invisible: List<Text> = [
  run(0xad, 0xad),
  run(0x34f, 0x34f),
  run(0x61c, 0x61c),
  run(0x115f, 0x1160),
  run(0x17b4, 0x17b5),
  run(0x180b, 0x180f),
  run(0x200b, 0x200f),
  run(0x202a, 0x202e),
  run(0x2060, 0x206f),
  run(0x3164, 0x3164),
  run(0xfe00, 0xfe0f),
  run(0xfeff, 0xfeff),
  run(0xffa0, 0xffa0),
  run(0xfff0, 0xfff8),
  run(0x1bca0, 0x1bca3),
  run(0x1d173, 0x1d17a),
  run(0xe0000, 0xe001f),
  run(0xe0080, 0xe0fff),
]

pub const stand_ins: List<(Text, Text)> = [
  ("'", "\u{2018}\u{2019}"),
  ("\"", "\u{201c}\u{201d}"),
  ("-", "\u{2010}\u{2011}\u{2012}\u{2013}\u{2014}\u{2015}"),
  ("...", "\u{2026}"),
] + List.filled_by(94, at => (spelled(0x21 + at), spelled(0xff01 + at)))

fn spelled(code: Int) -> Text { "{Char.of(u32(code)) else panic("it's a character")}" }

fn run(first: Int, last: Int) -> Text {
  List.filled_by(last - first + 1, at => spelled(first + at)).join("")
}

const counts_as: Map<Char, Text> = Map.of_pairs(
  stand_ins.flat_map(((ascii, others)) => others.char_list().map(other => (other, ascii)))
    + invisible.join("").char_list().map(one => (one, ""))
)

// Two names are one tag if they have the same key.
pub fn key_of(name: Str) -> Text {
  var replaced = ""
  for one in name.chars {
    if counts_as.get(one) is some(text) { replaced.add(text) } else { replaced.push_char(one) }
  }

  unicode.name_key(unicode.words(replaced).join(" "))
}

pub const direction_overrides: Text = run(0x202a, 0x202e) + run(0x2066, 0x2069)

fn as_shown(name: Str) -> Text {
  kept = name.chars.filter(one => not direction_overrides.contains("{one}"))
  unicode.words(kept.map(one => "{one}").join("")).join(" ")
}

data Tag { shown_as: Text, key: Text, broader: List<Int> = [], uses: Int = 0 }

data Tagged { id: Int, tags: List<Int> }

pub type PlainArchive { tag_by_key: Map<Text, Int>, tags: List<Tag>, stories: List<Tagged> }

pub fn PlainArchive.new(stories: [Story], rules: TagRules) -> PlainArchive {
  var plain = PlainArchive { tag_by_key: Map(), tags: [], stories: [] }
  plain.add_synonyms(rules.synonyms)
  for link in rules.hierarchy {
    if (plain.add(link.tag), plain.add(link.broader)) is (some(tag), some(broader)) {
      plain.tags[tag].broader.push(broader)
    }
  }

  for story in stories {
    written = story.tags.filter_map(name => plain.add(name))
    tags = plain.with_all_above(written)
    for tag in tags { plain.tags[tag].uses += 1 }
    plain.stories.push(Tagged { id: story.id, tags: tags.keys() })
  }

  plain
}

fn PlainArchive.with_all_above(self, take pending: List<Int>) -> Set<Int> {
  var tags = Set<Int>()
  while pending.pop() is some(tag) {
    if tags.add(tag) { pending.extend(@tags[tag].broader) }
  }

  tags
}

// Gives all of a group's names the earliest tag that any of them has, until nothing changes.
fn PlainArchive.add_synonyms(edit self, synonyms: [List<Text>]) {
  var has_changed = true
  while has_changed {
    has_changed = false
    for group in synonyms {
      earliest = group.filter_map(name => @add(name)).min() else continue
      for name in group {
        edit tag = @tag_by_key.get(key_of(name)) else continue
        has_changed = has_changed or tag != earliest
        tag = earliest
      }
    }
  }
}

fn PlainArchive.add(edit self, name: Str) -> Int? {
  key = key_of(name)
  if key.is_empty() { return none }
  if not @tag_by_key.has(key) {
    @tag_by_key[key] = @tags.size
    @tags.push(Tag { shown_as: as_shown(name), key })
  }

  @find(name)
}

fn PlainArchive.find(self, name: Str) -> Int? { @tag_by_key.get(key_of(name)) }

pub fn PlainArchive.tag_name(self, name: Str) -> Str? { @tags[try @find(name)].shown_as }

// Returns the positions of the stories that match.
fn PlainArchive.matches(self, query: Query) -> List<Int> {
  included = query.include.map(name => @find(name) else -1)
  excluded = Set.of(query.exclude.filter_map(name => @find(name)))
  groups = query.groups.map(group => group.map(name => @find(name) else -1))
  List.filled_by(@stories.size, at => at).filter(at => {
    tags = @stories[at].tags
    included.all(tag => tags.has(tag))
      and not tags.any(tag => excluded.has(tag))
      and groups.all(group => group.is_empty() or group.any(tag => tags.has(tag)))
  })
}

// Returns how many of the stories at these positions have each tag.
fn PlainArchive.tally(self, positions: [Int]) -> List<Int> {
  var counts = List.filled(@tags.size, 0)
  for at in positions {
    for tag in @stories[at].tags { counts[tag] += 1 }
  }

  counts
}

// Returns all the tags that divide the stories at these positions.
fn PlainArchive.suggestions(self, positions: [Int]) -> List<Suggestion> {
  (counts, total) = (@tally(positions), positions.size)
  List
    .filled_by(@tags.size, tag => tag)
    .filter(tag => 0 < counts[tag] < total)
    .sorted_by(tag => ((2 * counts[tag] - total).abs(), -@tags[tag].uses, @tags[tag].key[..]))
    .map(tag => Suggestion {
      tag: @tags[tag].shown_as,
      if_included: counts[tag],
      if_excluded: total - counts[tag],
    })
}

// Returns the offers for a group from among all the tags. Each would add those of its stories that
// match the query without the group, but not with it.
fn PlainArchive.offers(self, query: Query, group: Int) -> List<Offer> {
  var rest = copy query
  rest.groups.remove(group)
  now = @matches(query)
  (before, after) = (@tally(now), @tally(@matches(rest)))
  List
    .filled_by(@tags.size, tag => tag)
    .filter(tag => after[tag] > before[tag])
    .sorted_by(tag => (before[tag] - after[tag], -@tags[tag].uses, @tags[tag].key[..]))
    .map(tag => Offer { tag: @tags[tag].shown_as, if_added: now.size + after[tag] - before[tag] })
}

// Returns all the stories that have no excluded tag, and fail just one choice.
fn PlainArchive.near_misses(self, query: Query) -> List<NearMiss> {
  var choices = List<(Requirement, List<Int>)>()
  for at, name in query.include {
    if query.include[..at].any(earlier => key_of(earlier) == key_of(name)) { continue }
    tags = [name].filter_map(one => @find(one))
    if tags.is_empty() or not choices.any(((_, earlier)) => earlier == tags) {
      choices.push((:tag(name), tags))
    }
  }

  for group in query.groups {
    if not group.is_empty() {
      choices.push((:group(group), group.filter_map(name => @find(name))))
    }
  }

  var misses = List<NearMiss>()
  for at in @matches(Query { exclude: query.exclude }) {
    story = @stories[at]
    are_met = choices.map(((_, tags)) => tags.any(tag => story.tags.has(tag)))
    if are_met.count(is_met => not is_met) == 1 and are_met.find(false) is some(failed) {
      misses.push(NearMiss { id: story.id, failed: choices[failed].0 })
    }
  }

  misses
}

fn PlainArchive.is_beneath(self, name: Str, branch: Str) -> Bool {
  (some(tag), some(top)) = (@find(name), @find(branch)) else return false
  tag != top and @with_all_above([tag]).has(top)
}

pub data Disagreement { about: Text, query: Query }

// Fails unless each of the archives gives this one's answers.
pub fn PlainArchive.compare(self, archives: [Archive], query: Query, branches: [Text] = [])
    fails Disagreement {
  all_results = archives.map(archive => archive.search(query))
  positions = @matches(query)
  suggestions = @suggestions(positions)
  compare_ids(all_results, query, positions.map(at => @stories[at].id))
  compare_suggestions(all_results, query, suggestions)
  compare_near_misses(all_results, query, @near_misses(query))
  if branches.is_empty() { return }

  offers = List.filled_by(query.groups.size, group => @offers(query, group))
  for branch in branches {
    within = suggestions.filter(one => @is_beneath(one.tag, branch))
    compare_suggestions_from(all_results, query, branch, within)
    for group, all in offers {
      offered = all.filter(one => @is_beneath(one.tag, branch))
      compare_offers(all_results, query, group, branch, offered)
    }
  }
}

// No list is this long.
const no_limit = 10_000_000

fn compare_ids(all_results: [Results], query: Query, ids: [Int]) {
  for results in all_results {
    if results.count != ids.size { fail Disagreement { about: "the count", query } }
    if results.ids() != ids { fail Disagreement { about: "the ids", query } }
  }
}

fn compare_suggestions(all_results: [Results], query: Query, suggestions: [Suggestion]) {
  for limit in [1, 10, 64, 65, 300, no_limit] {
    if all_results.any(results => results.suggest(limit) != suggestions.first_items(limit)) {
      fail Disagreement { about: "{limit} suggestions", query }
    }
  }
}

fn compare_near_misses(all_results: [Results], query: Query, misses: [NearMiss]) {
  if all_results.any(results => results.near_miss_count() != misses.size) {
    fail Disagreement { about: "the number of near misses", query }
  }

  for limit in [10, no_limit] {
    if all_results.any(results => results.near_misses(limit) != misses.first_items(limit)) {
      fail Disagreement { about: "{limit} near misses", query }
    }
  }
}

fn compare_suggestions_from(
  all_results: [Results],
  query: Query,
  branch: Str,
  suggestions: [Suggestion],
) {
  for limit in [1, 10, no_limit] {
    expected = suggestions.first_items(limit)
    if all_results.any(results => results.suggest_from(branch, limit) != expected) {
      fail Disagreement { about: "{limit} suggestions from {branch}", query }
    }
  }
}

fn compare_offers(all_results: [Results], query: Query, group: Int, branch: Str, offers: [Offer]) {
  for limit in [1, 10, no_limit] {
    expected = offers.first_items(limit)
    if all_results.any(results => results.offers(group, branch, limit) != expected) {
      fail Disagreement { about: "{limit} offers from {branch} for group {group}", query }
    }
  }
}
