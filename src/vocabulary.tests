fn Vocabulary.shown(self, name: Str) -> Str? { @name_of(try @find(name)) }

test "case, outer spaces and the way that an accent is typed don't make a new tag" {
  var vocabulary = Vocabulary.new([])
  tag = vocabulary.add(" Café AU ")
  expect vocabulary.add(each("café au", "CAFÉ AU\t", "Cafe\u{301} AU")) == tag
  expect vocabulary.shown("café au") == "Café AU"
  expect vocabulary.find("Cafe AU") is none
}

test "a blank name is no tag, and doesn't join two groups" {
  var vocabulary = Vocabulary.new([["", "Fluff"], ["Angst", ""], []])
  expect vocabulary.add(each("", "  ", "\u{3000}")) is none
  expect vocabulary.size() == 2
}

test "groups that share a name merge, under the earliest name" {
  vocabulary =
    Vocabulary.new([["Alternate Universe", "AU"], ["Fluff"], ["Alt", "A.U."], ["a.u.", "au"]])
  expect vocabulary.shown(each("AU", "Alt", "A.U.")) == "Alternate Universe"
  expect vocabulary.shown("fluff") == "Fluff"
  expect vocabulary.size() == 2
}

test "a long chain of synonyms is one tag" {
  links = List.filled_by(2000, i => ["n{i}", "n{i + 1}"].list())
  expect Vocabulary.new(each(links, links.reversed())).size() == 1
}

// A suggestion is chosen by the name that it's shown with.
test "a tag is found by the name that it's shown with" (names: List<Text>) {
  var vocabulary = Vocabulary.new([])
  for name in names {
    tag = vocabulary.add(name) else continue
    expect vocabulary.find(vocabulary.name_of(tag)) == tag
  }
}
