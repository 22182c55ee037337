// Puts every Unicode character in names, and checks that just the right names become one tag, that
// each tag is shown by its first name, and that the tags are suggested in order.

import storytags { Archive, Query, Story, TagRules }
import ../tests/plain { PlainArchive }

data WrongTag { name: Text }

fn main() {
  characters = List.filled_by(0x11_0000, code => u32(code)).filter_map(code => Char.of(code))
  check(characters.map(one => "{one}") + ["..."])
  check(characters.map(one => "e{one}\u{301} {one}{one}z") + ["é z", "e...\u{301} ......z"])
  Console.print("the names agree")
}

fn check(names: [Text]) {
  stories = List.filled_by(names.size, id => Story { id, tags: [names[id]] })
  plain = PlainArchive.new(stories, TagRules {})
  archive = Archive.build(stories)
  for name in names {
    if archive.tag_name(name) != plain.tag_name(name) { fail WrongTag { name } }
  }

  plain.compare([archive], Query {})
}
