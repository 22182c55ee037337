// The stories, builds and searches that several tests and scripts share.

import storytags { Archive, Link, Numbering, Query, Story, TagRules }

// Returns a story for each list of tags. Their ids count from 1.
pub fn stories_with(tags: [List<Text>]) -> List<Story> {
  List.filled_by(tags.size, at => Story { id: at + 1, tags: tags[at] })
}

// The worked examples of tick boxes and of near misses use these, each with rules of its own.
pub fn eight_stories() -> List<Story> {
  stories_with([
    ["General", "Trek", "Kirk/Spock", "Fluff"],
    ["Teen", "Trek", "Kirk/Spock", "MCD"],
    ["Teen", "Who", "Fluff"],
    ["Mature", "Trek", "Who", "Kirk/McCoy"],
    ["General", "Who", "Doctor/Rose", "Fluff"],
    ["Mature", "Potter", "MCD"],
    ["Teen", "Potter", "Fluff"],
    ["Explicit", "Trek", "Kirk/Spock"],
  ])
}

pub fn beneath(broader: Str, tags: [Text]) -> List<Link> { tags.map(tag => Link { tag, broader }) }

// Builds an archive in which each story has one of the names. Their ids count from 1.
pub fn one_tag_each(names: [Text], numbering: Numbering, rules: TagRules = TagRules {}) -> Archive {
  Archive.build(stories_with(names.map(name => [name].list())), rules, numbering)
}

pub fn both_numberings(stories: [Story], rules: TagRules = TagRules {}) -> List<Archive> {
  Numbering.all.map(numbering => Archive.build(stories, rules, numbering))
}

pub fn found(archive: Archive, query: Query) -> List<Int> { archive.search(query).ids() }

pub fn including(archive: Archive, names: [Text]) -> List<Int> {
  found(archive, Query { include: names })
}

pub fn excluding(archive: Archive, names: [Text]) -> List<Int> {
  found(archive, Query { exclude: names })
}
