// Browses a small shelf of stories. Each argument is a tag to include, or to exclude if it starts
// with a minus sign, as in `demo AU -Death`.

import storytags { Archive, Link, Query, Story, TagRules }

const shelf: List<(Text, List<Text>)> = [
  ("Two Sugars", ["Fluff", "Coffee Shop AU", "Slow Burn"]),
  ("Last Orders", ["Angst", "Café AU", "MCD"]),
  ("Low Orbit", ["Space AU", "slow burn", "Angst"]),
  ("The Long Way Home", ["Hurt/Comfort", "Found Family"]),
  ("Crew Manifest", ["Space AU", "Found Family", "fluff"]),
  ("What the Tide Kept", ["Angst", "Minor Character Death"]),
  ("Mended", ["H/C", "Slow Burn", "AU"]),
  ("Sunday Pancakes", ["Fluff", "Found Family"]),
]

fn build_archive() -> Archive {
  stories = List.filled_by(shelf.size, id => Story { id, tags: shelf[id].1 })
  Archive.build(stories, TagRules {
    synonyms: [
      ["Alternate Universe", "AU"],
      ["Coffee Shop AU", "Café AU"],
      ["Hurt/Comfort", "H/C"],
      ["Major Character Death", "MCD"],
    ],
    hierarchy: [
      Link { tag: "Coffee Shop AU", broader: "AU" },
      Link { tag: "Space AU", broader: "AU" },
      Link { tag: "Major Character Death", broader: "Death" },
      Link { tag: "Minor Character Death", broader: "Death" },
    ],
  })
}

data UnknownTag { name: Text }

UnknownTag is Shown {
  fn text(self) -> Text { "there's no tag called {@name}" }
}

fn browse(choices: [Text]) -> List<Text> {
  archive = build_archive()
  var query = Query {}
  for choice in choices {
    // A misspelled exclusion would hide nothing, so each name is looked up first.
    name = choice.trim_prefix("-")
    tag = archive.tag_name(name) else fail UnknownTag { name }
    if choice.starts_with("-") { query.exclude.push(tag) } else { query.include.push(tag) }
  }

  results = archive.search(query)
  var lines: List<Text> = [results.count.with_noun("story", "stories")]
  for id in results.ids() { lines.push("  {shelf[id].0}") }

  suggestions = results.suggest(3)
  if not suggestions.is_empty() { lines.push("Narrow by") }
  for one in suggestions {
    lines.push("  {one.tag}: {one.if_included} with, {one.if_excluded} without")
  }

  lines
}

fn main() {
  for line in browse(Env.args().map(arg => "{arg}")) { Console.print(line) }
}
