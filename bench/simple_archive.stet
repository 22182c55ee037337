// Makes up an archive whose tags have predictable names, such as "fandom 0" for the most popular
// fandom, so that queries can be written by hand. Characters belong to fandoms, the hierarchy is
// one link deep, and stories arrive in no particular order.

import random
import storytags { Link, Story, TagRules }
import ./popularity { popular }

const media = 8
const characters_per_fandom = 30
const themes = 40

pub data SimpleArchive { stories: List<Story>, rules: TagRules }

pub fn make(story_count: Size) -> SimpleArchive {
  var rng = random.new(1)
  fandoms = story_count / 500 + 5
  tropes = story_count / 20 + 50
  stories = List.filled_by(story_count, id => {
    var tags: List<Text> = ["rating {rng.below(4)}"]
    fandom = popular(edit rng, fandoms)
    tags.push("fandom {fandom}")
    if rng.chance(0.05) { tags.push("fandom {popular(edit rng, fandoms)}") }  // A crossover.
    for _ in 0..1 + rng.below(4) {
      tags.push("character {fandom}.{popular(edit rng, characters_per_fandom)}")
    }

    for _ in 0..rng.below(12) {
      // Each fandom has its own favorite tropes, as well as everyone's.
      trope = (popular(edit rng, tropes) + if rng.chance(0.3) { fandom * 97 } else { 0 }) % tropes
      tags.push(if trope % 5 == 0 and rng.chance(0.3) { "alias {trope}" } else { "trope {trope}" })
    }

    Story { id, tags }
  })

  var rules = TagRules {}
  for fandom in 0..fandoms {
    rules.hierarchy.push(Link { tag: "fandom {fandom}", broader: "medium {fandom % media}" })
  }

  for trope in 0..tropes by 5 { rules.synonyms.push(["trope {trope}", "alias {trope}"]) }
  for trope in 0..tropes by 2 {
    rules.hierarchy.push(Link { tag: "trope {trope}", broader: "theme {trope / 2 % themes}" })
  }

  SimpleArchive { stories, rules }
}
