// Says which names are one tag, however a phone or a paste has changed them, and how a name is
// shown. NOTES.md has the list.

import unicode

// Two names are one tag if they have the same key, and tags are ordered by their keys. Accents are
// composed last, since an invisible character may have come between one and its letter.
pub fn key_of(name: Str) -> Text {
  if reads_as_written(name) { unicode.name_key(name) } else { unicode.name_key(as_read(name)) }
}

fn as_read(name: Str) -> Text {
  var text = ""
  text.reserve(name.size)
  for character in name.chars {
    match reading_of(character) {
      :itself => text.push_char(character)
      :nothing => {}
      :space => if not text.ends_with(" ") { text.push(' ') }
      :other(other) => text.push_char(other)
      :ellipsis => text.add("...")
    }
  }

  text
}

type Reading = itself | nothing | space | other(Char) | ellipsis

inline fn reading_of(character: Char) -> Reading {
  match character {
    '\u{e0020}'..='\u{e007f}' => :itself  // These are invisible, but they tell flags apart.
    '\u{2018}' | '\u{2019}' => :other('\'')
    '\u{201c}' | '\u{201d}' => :other('"')
    '\u{2010}'..='\u{2015}' => :other('-')
    '\u{2026}' => :ellipsis
    '\u{ff01}'..='\u{ff5e}' => :other(Char(u8(Int(character) - 0xff01) + '!'))
    _ if unicode.is_default_ignorable(character) => :nothing
    else => if character.is_space() { :space } else { :itself }
  }
}

// Most names do, and needn't be copied.
fn reads_as_written(name: Str) -> Bool {
  for character in name.chars {
    if character != ' ' and reading_of(character) is not :itself { return false }
  }

  not name.contains("  ")
}

// Returns a name without what would disturb the text around it: direction overrides are left out,
// and white space is only single spaces between words. That doesn't change its key.
pub fn as_shown(name: Str) -> Text {
  var text = ""
  text.reserve(name.size)
  for character in name.chars {
    if character is '\u{202a}'..='\u{202e}' | '\u{2066}'..='\u{2069}' { continue }
    if not character.is_space() {
      text.push_char(character)
    } else if not text.is_empty() and not text.ends_with(" ") {
      text.push(' ')
    }
  }

  if text.ends_with(" ") { text.truncate(text.size - 1) }
  text
}

const other_spaces = ascii_set("\t\n\u{b}\u{c}\r")

// Whether a name is ASCII, and its only white space is single spaces between words. Such a name is
// its own key, but for its case.
pub fn is_tidy_ascii(name: Str) -> Bool {
  name.is_ascii()
    and unicode.trim(name).size == name.size
    and name.bytes.find_in(other_spaces) is none
    and not name.contains("  ")
}
