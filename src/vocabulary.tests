import unicode

fn Vocabulary.shown(self, name: Str) -> Str? { @name_of(try @find(name)) }

// Counts the numbers whose names lead back to them.
fn Vocabulary.tag_count(self) -> Int {
  var count = 0
  for shard, names in @names {
    for at in 0..names.keys.size {
      tag = u32(at * shard_count + shard)
      count += Int(@find(@name_of(tag)) == tag)
    }
  }

  count
}

fn Vocabulary.add_one(edit self, name: Str) -> u32? {
  tag = @add_all([name], _ => 1, (one, _) => one).row(0)[0]
  if tag == blank { none } else { tag }
}

test "case, outer spaces and the way that an accent is typed don't make a new tag" {
  var vocabulary = Vocabulary.new([])
  tag = vocabulary.add_one(" Café AU ")
  expect vocabulary.add_one(each("café au", "CAFÉ AU\t", "Cafe\u{301} AU")) == tag
  expect vocabulary.shown("café au") == "Café AU"
  expect vocabulary.find("Cafe AU") is none
}

test "a blank name is no tag, and doesn't join two groups" {
  var vocabulary = Vocabulary.new([["", "Fluff"], ["Angst", ""], []])
  expect vocabulary.add_one(each("", "  ", "\u{3000}")) is none
  expect vocabulary.tag_count() == 2
}

test "groups that share a name merge, under the earliest name" {
  vocabulary =
    Vocabulary.new([["Alternate Universe", "AU"], ["Fluff"], ["Alt", "A.U."], ["a.u.", "au"]])
  expect vocabulary.shown(each("AU", "Alt", "A.U.")) == "Alternate Universe"
  expect vocabulary.shown("fluff") == "Fluff"
  expect vocabulary.tag_count() == 2
}

test "a long chain of synonyms is one tag" {
  links = List.filled_by(2000, i => ["n{i}", "n{i + 1}"].list())
  expect Vocabulary.new(each(links, links.reversed())).tag_count() == 1
}

// A suggestion is chosen by the name that it's shown with.
test "a tag is found by the name that it's shown with" (names: List<Text>) {
  var vocabulary = Vocabulary.new([])
  for name in names {
    tag = vocabulary.add_one(name) else continue
    expect vocabulary.find(vocabulary.name_of(tag)) == tag
  }
}

test "names are the same, and are ordered, just as their keys are" (one: Text, other: Text) {
  var vocabulary = Vocabulary.new([])
  respelled = each(other, unicode.upper(one), look_alikes.key_of(one), " {one}", "{one}{other}")
  (ours, theirs) = (vocabulary.add_one(one), vocabulary.add_one(respelled))
  expect (ours == theirs) == (look_alikes.key_of(one) == look_alikes.key_of(respelled))
  expect vocabulary.is_before(ours else blank, theirs else blank)
    == (look_alikes.key_of(one) < look_alikes.key_of(respelled))
}

test "a name that comes up in many rounds keeps its first spelling" {
  names = List.filled_by(5000, i => if i < 1000 { "É {i % 700}" } else { "é {i % 900}" })
  var vocabulary = Vocabulary.new([])
  tags = vocabulary.add_all(names, _ => 1, (name, _) => name)
  expect vocabulary.tag_count() == 900
  for at, name in names {
    number = name[3..].to_int() else -1
    expect vocabulary.name_of(tags.row(at)[0]) == "{if number < 700 { "É" } else { "é" }} {number}"
  }
}
