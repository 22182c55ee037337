// Gives each tag a number, which all of its spellings and synonyms share.

import unicode

pub type Vocabulary { tag_by_key: Map<Text, u32>, names: List<Text> }

// Each group holds names for one tag, and groups that share a name are merged. A tag is shown by
// the earliest of its names.
pub fn Vocabulary.new(synonyms: [List<Text>]) -> Vocabulary {
  var vocabulary = Vocabulary { tag_by_key: Map(), names: [] }
  groups = synonyms.map(group => group.filter_map(name => vocabulary.add(name)))

  // A union-find forest, in which each root is the earliest name in its tree.
  var links = List.filled_by(vocabulary.size(), i => u32(i))
  for group in groups {
    for name in group {
      ours = find_root(edit links, name)
      theirs = find_root(edit links, group[0])
      links[max(ours, theirs)] = min(ours, theirs)
    }
  }

  // A link always leads to an earlier name, which has its number by then.
  var numbers = List<u32>(), names = List<Text>()
  for at, link in links {
    if link == at {
      numbers.push(u32(names.size))
      names.push(vocabulary.names[at])
    } else {
      numbers.push(numbers[link])
    }
  }

  vocabulary.relabel(numbers, names)
  vocabulary
}

fn find_root(edit links: [u32], start: u32) -> u32 {
  var at = start
  while links[at] != at {
    links[at] = links[links[at]]
    at = links[at]
  }

  at
}

// Returns a name's tag, which is a new one if the name is new. A blank name has no tag.
pub fn Vocabulary.add(edit self, name: Str) -> u32? {
  key = unicode.name_key(name)
  if key.is_empty() { return none }
  if @tag_by_key.get(key) is some(tag) { return tag }

  tag = u32(@names.size)
  @tag_by_key[key] = tag
  @names.push(unicode.trim(name))
  tag
}

pub fn Vocabulary.find(self, name: Str) -> u32? { @tag_by_key.get(unicode.name_key(name)) }

pub fn Vocabulary.name_of(self, tag: u32) -> Str { @names[tag] }

pub fn Vocabulary.size(self) -> Size { @names.size }

// Numbers the tags again, from the most used to the least and then by name, and returns each one's
// new number.
pub fn Vocabulary.sort_by_use(edit self, counts: [u32]) -> List<u32> {
  keys = @names.map(name => unicode.name_key(name))
  var tags = List.filled_by(@size(), i => u32(i))
  tags.sort_by(tag => (-Int(counts[tag]), keys[tag][..]))

  var numbers = List.filled(@size(), u32(0))
  for number, tag in tags { numbers[tag] = u32(number) }
  @relabel(numbers, tags.map(tag => copy @names[tag]))
  numbers
}

// Changes each tag t to `numbers[t]`. The names are those of the new numbers.
fn Vocabulary.relabel(edit self, numbers: [u32], take names: List<Text>) {
  for _, edit tag in @tag_by_key { tag = numbers[tag] }
  @names = names
}
