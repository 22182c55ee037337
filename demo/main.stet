// Browses a small shelf of stories. Each argument is one of these:
//
//   AU                  includes a tag
//   -Death              excludes a tag
//   any:Fluff,Angst     adds a group, which asks for any of its tags
//   from:AU             lists the suggestions from a tag's branch
//   widen:1:AU          lists the offers for the first group, from a tag's branch
//   near:10             lists up to that many near misses

import storytags { Archive, Link, Query, Story, Suggestion, TagRules }

const shelf: List<(Text, List<Text>)> = [
  ("Two Sugars", ["Fluff", "Coffee Shop AU", "Slow Burn"]),
  ("Last Orders", ["Angst", "Café AU", "MCD"]),
  ("Low Orbit", ["Space AU", "slow burn", "Angst"]),
  ("The Long Way Home", ["Hurt/Comfort", "Found Family"]),
  ("Crew Manifest", ["Space AU", "Found Family", "fluff"]),
  ("What the Tide Kept", ["Angst", "Minor Character Death"]),
  ("Mended", ["H/C", "Slow Burn", "AU"]),
  ("Sunday Pancakes", ["Fluff", "Found Family"]),
]

fn build_archive() -> Archive {
  stories = List.filled_by(shelf.size, id => Story { id, tags: shelf[id].1 })
  Archive.build(stories, TagRules {
    synonyms: [
      ["Alternate Universe", "AU"],
      ["Coffee Shop AU", "Café AU"],
      ["Hurt/Comfort", "H/C"],
      ["Major Character Death", "MCD"],
    ],
    hierarchy: [
      Link { tag: "Coffee Shop AU", broader: "AU" },
      Link { tag: "Space AU", broader: "AU" },
      Link { tag: "Major Character Death", broader: "Death" },
      Link { tag: "Minor Character Death", broader: "Death" },
    ],
  })
}

data UnknownTag { name: Text }

UnknownTag is Shown {
  fn text(self) -> Text { "there's no tag called {@name}" }
}

data BadWiden { argument: Text }

BadWiden is Shown {
  fn text(self) -> Text {
    "{@argument} needs a group's number, from 1, and a tag, as in widen:1:AU"
  }
}

data BadNear { argument: Text }

BadNear is Shown {
  fn text(self) -> Text {
    "{@argument} needs the most near misses to list, as in near:10"
  }
}

// `widenings` has the number of a group, from 1, and a branch.
data Request {
  query: Query = Query {},
  branches: List<Text> = [],
  widenings: List<(Int, Text)> = [],
  near_limit: Size? = none,
}

// A misspelled exclusion would hide nothing, so each name is looked up first.
fn look_up(archive: Archive, name: Str) -> Text {
  archive.tag_name(name) else fail UnknownTag { name }
}

// A near miss shows a choice as the query has it, so the query keeps the reader's spelling.
fn as_typed(archive: Archive, name: Str) -> Text {
  _ = look_up(archive, name)
  name
}

fn read_request(archive: Archive, arguments: [Text]) -> Request {
  var request = Request {}
  for argument in arguments {
    match argument.cut(':') {
      ("any", some(names)) => {
        ticked = names.split(',').filter(name => not name.is_empty())
        request.query.groups.push(ticked.map(name => as_typed(archive, name)))
      }
      ("from", some(name)) => request.branches.push(look_up(archive, name))
      ("widen", some(rest)) => {
        (digits, some(name)) = rest.cut(':') else fail BadWiden { argument }
        number = digits.to_int() else fail BadWiden { argument }
        if number < 1 { fail BadWiden { argument } }
        request.widenings.push((number, look_up(archive, name)))
      }
      ("near", some(digits)) => {
        limit = Size.of(digits.to_int() else -1) else fail BadNear { argument }
        request.near_limit = limit
      }
      else => {
        tag = as_typed(archive, argument.trim_prefix("-"))
        if argument.starts_with("-") {
          request.query.exclude.push(tag)
        } else {
          request.query.include.push(tag)
        }
      }
    }
  }

  request
}

fn browse(arguments: [Text]) -> List<Text> {
  archive = build_archive()
  request = read_request(archive, arguments)
  results = archive.search(request.query)
  var lines: List<Text> = [results.count.with_noun("story", "stories")]
  for id in results.ids() { lines.push("  {shelf[id].0}") }

  if request.near_limit is some(limit) {
    lines.push("Almost what you asked for")
    for miss in results.near_misses(limit) {
      lacking = match miss.failed {
        :tag(name) => "{name}"
        :group(names) => "any of {names.join(", ")}"
      }

      lines.push("  {shelf[miss.id].0}, without {lacking}")
    }
  }

  suggestions = results.suggest(3)
  if not suggestions.is_empty() { lines.push("Narrow by") }
  for one in suggestions { lines.push(line_for(one)) }

  for branch in request.branches {
    lines.push("Narrow within {branch}")
    for one in results.suggest_from(branch) { lines.push(line_for(one)) }
  }

  for (number, branch) in request.widenings {
    lines.push("Widen group {number} within {branch}")
    for one in results.offers(number - 1, branch) {
      lines.push("  {one.tag}: {one.if_added} if added")
    }
  }

  lines
}

fn line_for(one: Suggestion) -> Text {
  "  {one.tag}: {one.if_included} with, {one.if_excluded} without"
}

fn main() {
  for line in browse(Env.args().map(arg => "{arg}")) { Console.print(line) }
}
