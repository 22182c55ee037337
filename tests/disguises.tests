// Makes up ways to type a name that don't change which tag it is.

import random
import ./plain { invisible, stand_ins }

// These are all different tags, though some come close.
pub const tidy_names: List<Text> = [
  "Don't Eat",
  "Dont Eat",
  "Don\"t Eat",
  "Don't Eat...",
  "Don't Eat..",
  "Self-Harm",
  "Self--Harm",
  "Self - Harm",
  "Self Harm",
  "SelfHarm",
  "AU",
  "A U",
  "Cafe AU",
  "Cafe\u{301} AU",
  "Major Character Death (but they all get better)",
  "",
]

const spaces = "    \t\n\u{b}\u{c}\r\u{85}\u{a0}\u{1680}\u{2003}\u{2028}\u{202f}\u{3000}"

fn any_of(edit rng: random.Rng, characters: Str) -> Text {
  "{characters.char_list()[rng.below(characters.char_count())]}"
}

// The run is drawn first, or nearly every character would come from the longest.
fn any_invisible(edit rng: random.Rng) -> Text {
  any_of(edit rng, invisible[rng.below(invisible.size)])
}

fn any_gap(edit rng: random.Rng) -> Text {
  gap = List.filled_by(rng.below(3), _ => {
    if rng.chance(0.5) { any_of(edit rng, spaces) } else { any_invisible(edit rng) }
  })

  gap.join("")
}

// Returns a name as a phone or a paste might leave it. Most of its characters stay as they are, so
// that one disguise doesn't hide a fault with another.
pub fn disguised(edit rng: random.Rng, name: Str) -> Text {
  var typed = if rng.chance(0.2) { any_gap(edit rng) } else { "" }, rest = name
  while rest.chars.first() is some(next) {
    var original = "{next}", replacement = "{next}"
    if next == ' ' and rng.chance(0.5) {
      replacement = any_gap(edit rng) + any_of(edit rng, spaces)
    } else if stand_ins.first_where(((ascii, _)) => rest.starts_with(ascii))
          is some((ascii, others))
        and rng.chance(if next is 'a'..='z' { 0.03 } else { 0.3 }) {
      (original, replacement) = (ascii, any_of(edit rng, others))
    }

    typed.add(replacement)
    if rng.chance(0.03) { typed.add(any_invisible(edit rng)) }
    rest = rest[original.size..]
  }

  if rng.chance(0.2) { typed + any_gap(edit rng) } else { typed }
}

pub fn all_disguised(edit rng: random.Rng, names: [Text]) -> List<Text> {
  names.map(name => disguised(edit rng, name))
}

pub fn any_names(edit rng: random.Rng, count: Size) -> List<Text> { rng.sample(tidy_names, count) }

pub fn any_disguised(edit rng: random.Rng, count: Size) -> List<Text> {
  all_disguised(edit rng, any_names(edit rng, count))
}
