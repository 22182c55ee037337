// Makes up an archive that's as costly to read as a real one. It has about 12 tags to a story as
// written, with random names of a realistic length, and a hierarchy that's up to four deep.

import random
import storytags { Link, Story, TagRules }
import ./popularity { popular }

const ratings: List<Text> = ["General Audiences", "Teen And Up Audiences", "Mature", "Explicit"]
const media = 10
const characters_per_fandom = 24
const pairings_per_fandom = 30

// `fandoms` and `tropes` are in order of popularity.
pub type FanArchive {
  pub stories: List<Story>,
  pub rules: TagRules,
  pub fandoms: List<Text>,
  pub tropes: List<Text>,
  positions: List<u32>,
}

// Ids are shuffled, and have gaps.
const id_step = 3

pub fn FanArchive.story_with(self, id: Int) -> read Story { @stories[@positions[id / id_step]] }

data Fandom { name: Text, characters: List<Text>, pairings: List<Text> }

pub fn make(story_count: Size) -> FanArchive {
  var rng = random.new(1), rules = TagRules {}
  fandoms = make_fandoms(edit rng, story_count * 3 / 1000 + 5, edit rules)
  tropes = List.filled_by(story_count * 6 / 100 + 50, _ => any_name(edit rng, 1 + rng.below(3)))

  // Every fourth trope has synonyms, and a third of them are beneath a broader one.
  for trope in 0..tropes.size by 4 {
    rules.synonyms.push([tropes[trope], "{tropes[trope]} AU", "{tropes[trope]} (trope)"])
  }

  var depths = List.filled(tropes.size, 1)
  for trope in 20..tropes.size by 3 {
    broader = rng.below(trope / 4)
    if depths[broader] == 4 { continue }
    depths[trope] = depths[broader] + 1
    rules.hierarchy.push(Link { tag: tropes[trope], broader: tropes[broader] })
  }

  var ids = List.filled_by(story_count, i => id_step * i)
  rng.shuffle(edit ids)
  stories = ids.map(id => Story { id, tags: any_tags(edit rng, fandoms, tropes) })
  var positions = List.filled(story_count, u32(0))
  for at, id in ids { positions[id / id_step] = u32(at) }
  FanArchive { stories, rules, fandoms: fandoms.map(one => one.name), tropes, positions }
}

fn make_fandoms(edit rng: random.Rng, count: Size, edit rules: TagRules) -> List<Fandom> {
  franchises = List.filled_by(count / 5, _ => "{any_name(edit rng, 2)} - All Media Types")
  for at, tag in franchises {
    rules.hierarchy.push(Link { tag, broader: "Medium {at % media}" })
  }

  List.filled_by(count, _ => {
    name = any_name(edit rng, 2 + rng.below(2))
    rules.hierarchy.push(Link { tag: name, broader: franchises[rng.below(franchises.size)] })
    characters = List.filled_by(characters_per_fandom, _ => any_name(edit rng, 2))
    pairings = List.filled_by(pairings_per_fandom, _ => {
      one = characters[popular(edit rng, characters.size)]
      other = characters[rng.below(characters.size)]
      tag = "{one}/{other}"
      rules.hierarchy.extend([Link { tag, broader: one }, Link { tag, broader: other }])
      tag
    })

    Fandom { name, characters, pairings }
  })
}

fn any_tags(edit rng: random.Rng, fandoms: [Fandom], tropes: [Text]) -> List<Text> {
  var tags: List<Text> = [ratings[rng.below(ratings.size)]]
  fandom = fandoms[popular(edit rng, fandoms.size)]
  tags.push(fandom.name)
  if rng.chance(0.15) { tags.push(fandoms[popular(edit rng, fandoms.size)].name) }
  for _ in 0..1 + rng.below(4) {
    tags.push(fandom.characters[popular(edit rng, characters_per_fandom)])
  }

  if rng.chance(0.8) {
    tags.push(fandom.pairings[popular(edit rng, pairings_per_fandom)])
  }

  for _ in 0..rng.below(13) {
    trope = popular(edit rng, tropes.size)
    name = if trope % 4 == 0 and rng.chance(0.3) { "{tropes[trope]} AU" } else { tropes[trope] }
    tags.push(if rng.chance(0.05) { name.lower_ascii() } else { name })
  }

  if rng.chance(0.5) {
    tags.push(any_name(edit rng, 3 + rng.below(3)).lower_ascii())
  }

  tags
}

// One word in a hundred has an accent.
fn any_name(edit rng: random.Rng, word_count: Size) -> Text {
  List
    .filled_by(word_count, _ => {
      var word = "{Char(u8(65 + rng.below(26)))}"
      for _ in 0..3 + rng.below(6) { word.push_char(Char(u8(97 + rng.below(26)))) }
      if rng.chance(0.01) { word.add("é") }
      word
    })
    .join(" ")
}

// The tags that `with_headings` adds.
pub const headings: List<Text> = ["Rating", "Fandom", "Pairing", "Trope", "Anything"]

// Returns the rules, with a heading above each kind of tag, and one above all the other headings.
pub fn FanArchive.with_headings(self) -> TagRules {
  pairings = @rules.hierarchy.map(link => link.tag).filter(tag => tag.contains("/"))
  var rules = copy @rules
  for at, tags in [ratings, @fandoms, pairings, @tropes] {
    for tag in tags { rules.hierarchy.push(Link { tag, broader: headings[at] }) }
    rules.hierarchy.push(Link { tag: headings[at], broader: "Anything" })
  }

  rules
}
