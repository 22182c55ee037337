// Gives each tag a number, which all of its spellings and synonyms share.
//
// Two names are the same if they have the same `unicode.name_key`. That's slow, so it's only worked
// out for a name that isn't ASCII, and the name is then kept beside its key for the next time.

import parallel
import unicode
import ./rows { Rows }
import ./spellings { Record, Spellings, hash_of }

// The number of a blank name, which is no tag.
pub const blank: u32 = 0

// `add_all` gives a thread this many items at a time, and up to this many such passes in a round.
const items_per_pass = 128
const max_passes = 128

const prefetch_distance = 12

// `keys` has the record of each tag's first name, which is its key but for the case of ASCII
// letters. If a name differs from its key by more, the record has the key, and the name is in
// `shown_as`.
pub type Vocabulary { spellings: Spellings, keys: List<Record>, shown_as: Map<Record, Text> }

// Each group holds names for one tag, and groups that share a name are merged. A tag is shown by
// the earliest of its names.
pub fn Vocabulary.new(synonyms: [List<Text>]) -> Vocabulary {
  var vocabulary = Vocabulary { spellings: Spellings.new(), keys: [], shown_as: Map() }
  _ = vocabulary.add_tag("", hash_of(""))
  groups = vocabulary.add_all(synonyms, group => group.size, (group, at) => group[at])

  // A union-find forest, in which each root is the earliest name in its tree.
  var links = List.filled_by(vocabulary.size(), i => u32(i))
  for group in 0..groups.size() {
    names = groups.row(group)
    first = names.first_where(name => name != blank) else continue
    for name in names {
      if name == blank { continue }
      ours = find_root(edit links, name)
      theirs = find_root(edit links, first)
      links[max(ours, theirs)] = min(ours, theirs)
    }
  }

  // A link always leads to an earlier name, which has its number by then.
  var numbers = List<u32>(), keys = List<Record>()
  for at, link in links {
    if link == at {
      numbers.push(u32(keys.size))
      keys.push(vocabulary.keys[at])
    } else {
      numbers.push(numbers[link])
    }
  }

  vocabulary.spellings.relabel(numbers)
  vocabulary.keys = keys
  vocabulary
}

fn find_root(edit links: [u32], start: u32) -> u32 {
  var at = start
  while links[at] != at {
    links[at] = links[links[at]]
    at = links[at]
  }

  at
}

// Returns a row for each item, with the tags of its names. New names get new tags, in order.
//
// In each round, all the threads look names up, and then one adds those that they missed. The
// rounds start small, so that a popular name is only missed a few times.
pub inline fn Vocabulary.add_all<T>(
  edit self,
  items: [T],
  name_count: pure fn(T) -> Size,
  name_at: pure fn(T, Int) -> Str,
) -> Rows {
  var rows = Rows.of_sizes(items.size, at => name_count(items[at])), done = 0
  while done < items.size {
    passes = (done / items_per_pass / 4).clamp(1, max_passes)
    round =
      items[done..min(done + passes * items_per_pass, items.size)].chunks(items_per_pass).list()
    bounds =
      List.filled_by(round.size + 1, k => rows.start_of(min(done + k * items_per_pass, items.size)))
    missed = parallel.map_parts(edit rows.items, bounds, (k, edit tags) => {
      var names = List<Str>()
      names.reserve(tags.size)
      for item in round[k] {
        for at in 0..name_count(item) { names.push(name_at(item, at)) }
      }

      @find_all(names, edit tags)
    })

    for k, misses in missed { @add_missed(misses, edit rows.items[bounds[k]..]) }
    done += passes * items_per_pass
  }

  rows
}

// The names that one pass's lookups missed, end to end.
data Missed { text: Text = "", names: List<Miss> = [] }

// `end` is where the name ends in the text. `key` is from `key_unless_plain`.
data Miss { position: Size, end: Size, hash: u64, key: Text? }

// Returns a name's key, unless the two only differ in the case of ASCII letters.
fn key_unless_plain(name: Str) -> Text? {
  if name.is_ascii() and unicode.trim(name).size == name.size { return none }
  key = unicode.name_key(name)
  if key.equals_no_case_ascii(name) { none } else { key }
}

simd fn Vocabulary.find_all(self, names: [Str], edit tags: [u32]) -> Missed {
  var missed = Missed {}
  @spellings.find_all(names, edit tags, (position, hash) => {
    name = names[position]
    missed.text.add(name)
    missed.names.push(Miss { position, end: missed.text.size, hash, key: key_unless_plain(name) })
  })

  missed
}

fn Vocabulary.add_missed(edit self, missed: Missed, edit tags: [u32]) {
  for miss in missed.names.first_items(prefetch_distance) { @spellings.prefetch(miss.hash) }

  var start = 0
  for at, miss in missed.names {
    if missed.names.get(at + prefetch_distance) is some(later) { @spellings.prefetch(later.hash) }
    tags[miss.position] = @add(missed.text[start..miss.end], miss)
    start = miss.end
  }
}

inline fn Vocabulary.add(edit self, name: Str, miss: Miss) -> u32 {
  if @spellings.find(name, miss.hash) is some(record) { return @spellings.tag_at(record) }
  key = miss.key else return @add_tag(name, miss.hash)

  var tag = u32(@keys.size)
  if @record_of(key) is some(record) {
    tag = @spellings.tag_at(record)
  } else {
    _ = @add_tag(key, hash_of(key))
    @shown_as[@keys[tag]] = unicode.trim(name)
  }

  _ = @spellings.insert(name, miss.hash, tag)
  tag
}

inline fn Vocabulary.add_tag(edit self, key: Str, hash: u64) -> u32 {
  tag = u32(@keys.size)
  @keys.push(@spellings.insert(key, hash, tag))
  tag
}

// Returns a name's tag. A blank name has none.
pub fn Vocabulary.find(self, name: Str) -> u32? {
  record = @record_of(name) else @record_of(try key_unless_plain(name))
  tag = @spellings.tag_at(try record)
  if tag == blank { none } else { tag }
}

fn Vocabulary.record_of(self, spelling: Str) -> Record? {
  @spellings.find(spelling, hash_of(spelling))
}

pub fn Vocabulary.name_of(self, tag: u32) -> Str {
  if @shown_as.get(@keys[tag]) is some(name) { return name }
  @spellings.spelling_at(@keys[tag]).utf8() else panic("a record holds a whole name")
}

// Compares two tags by their names' keys.
pub fn Vocabulary.is_before(self, tag: u32, other: u32) -> Bool {
  spellings.is_before(@spellings.spelling_at(@keys[tag]), @spellings.spelling_at(@keys[other]))
}

// How many numbers are in use, counting `blank`.
pub fn Vocabulary.size(self) -> Size { @keys.size }
