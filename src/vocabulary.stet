// Gives each tag a number, which all of its spellings and synonyms share.
//
// Two names are the same if they have the same `look_alikes.key_of`. That's slow, so it's only
// worked out for a name that isn't tidy ASCII, and the name is then kept beside its key for the
// next time.
//
// Names are divided among shards by their hashes, so that several threads can add them at once.
// Tag t belongs to shard t % shard_count. A few numbers are no tag's.

import parallel
import ./look_alikes
import ./rows { Rows }
import ./spellings { Record, Spellings, hash_of, shard_count, shard_of }
import ./synonyms

// The number of a blank name, which is no tag.
pub const blank: u32 = 0

// `add_all` gives a thread this many items at a time, and up to this many such passes in a round.
const items_per_pass = 512
const max_passes = 96

const prefetch_distance = 12

// `keys` has the record of each tag's first name, which is its key but for the case of ASCII
// letters. If a name differs from its key by more, the record has the key, and `shown_as` has
// the name as it's shown.
type Names { keys: List<Record>, shown_as: Map<Record, Text> = Map() }

// Both lists have an item for each shard.
pub type Vocabulary { tables: List<Spellings>, names: List<Names> }

// Each group holds names for one tag, and groups that share a name are merged. A tag is shown by
// the earliest of its names.
pub fn Vocabulary.new(synonym_groups: [List<Text>]) -> Vocabulary {
  var vocabulary = Vocabulary { tables: List.filled(shard_count, Spellings.new()), names: [] }
  for edit table in vocabulary.tables {
    vocabulary.names.push(Names { keys: [table.insert("", hash_of(""), blank)] })
  }

  groups = vocabulary.add_all(synonym_groups, group => group.size, (group, at) => group[at])
  earliest = synonyms.earliest(groups, vocabulary.size())
  for edit table in vocabulary.tables { table.relabel(earliest) }
  vocabulary
}

// Returns a row for each item, with the tags of its names. New names get new tags.
//
// In each round, the threads look names up, and then add those that they missed. The rounds start
// small, so that a popular name is only missed a few times.
pub inline fn Vocabulary.add_all<T>(
  edit self,
  items: [T],
  name_count: pure fn(T) -> Size,
  name_at: pure fn(T, Int) -> Str,
) -> Rows {
  var rows = Rows.of_sizes(items.size, at => name_count(items[at])), done = 0
  while done < items.size {
    end = min(done + (done / items_per_pass / 2).clamp(1, max_passes) * items_per_pass, items.size)
    passes = items[done..end].chunks(items_per_pass).list()
    bounds =
      List.filled_by(passes.size + 1, at => rows.start_of(min(done + at * items_per_pass, end)))
    missed = parallel.map_parts(edit rows.items, bounds, (pass, edit tags) => {
      var names = List<Str>()
      names.reserve(tags.size)
      for item in passes[pass] {
        for at in 0..name_count(item) { names.push(name_at(item, at)) }
      }

      @find_all(names, edit tags)
    })

    @add_missed(missed, edit rows.items, bounds)
    done = end
  }

  rows
}

// The names that one pass missed, for one shard. `text` has their keys end to end.
data Missed { text: Text = "", misses: List<Miss> = [], respelled: List<Text> = [] }

// `end` is where the key ends in the text, and `hash` is the key's. A plain name stands for its own
// key, and any other is the next in `respelled`.
data Miss { position: Size, end: Size, hash: u64, is_plain: Bool }

// Returns a name's key, unless the two only differ in the case of ASCII letters.
fn key_unless_plain(name: Str) -> Text? {
  if look_alikes.is_tidy_ascii(name) { return none }
  key = look_alikes.key_of(name)
  if key.equals_no_case_ascii(name) { none } else { key }
}

fn Vocabulary.find_all(self, names: [Str], edit tags: [u32]) -> List<Missed> {
  unknown = spellings.find_all(@tables, names, edit tags)
  var by_shard = List.filled(shard_count, Missed {})
  for edit missed in by_shard {
    missed.misses.reserve(unknown.size / 3)
    missed.text.reserve(8 * unknown.size)
  }

  for position in unknown {
    name = names[position]
    key = key_unless_plain(name)
    spelling = if key is some(text) { text[..] } else { name }
    hash = hash_of(spelling)
    edit missed = by_shard[shard_of(hash)]
    missed.text.add(spelling)
    missed.misses.push(Miss { position, end: missed.text.size, hash, is_plain: key is none })
    if key is not none { missed.respelled.push(name) }
  }

  by_shard
}

// The tags for one pass's `misses`, and for its `respelled`.
data Added { tags: List<u32> = [], respelled: List<u32> = [] }

// `missed` goes by pass and then by shard, and each pass has the tags between two bounds.
fn Vocabulary.add_missed(edit self, missed: [List<Missed>], edit tags: [u32], bounds: [Int]) {
  var added = List.filled(shard_count, List<Added>())
  edit tables = @tables[..]
  edit names = @names[..]
  if missed.size == 1 {
    for shard in 0..shard_count {
      added[shard] = names[shard].add_all(missed, shard, edit tables[shard])
    }
  } else {
    parallel.each_index(shard_count, shard => {
      added[shard] = names[shard].add_all(missed, shard, edit tables[shard])
    })
  }

  parallel.parts(edit tags, bounds, (pass, edit ours) => {
    for shard in 0..shard_count {
      for at, miss in missed[pass][shard].misses {
        ours[miss.position] = added[shard][pass].tags[at]
      }
    }
  })

  // A name may belong to another shard than its key does, so one thread adds these.
  for shard in 0..shard_count {
    for pass, ours in added[shard] {
      for at, name in missed[pass][shard].respelled {
        hash = hash_of(name)
        edit table = tables[shard_of(hash)]
        if table.find(name, hash) is none { _ = table.insert(name, hash, ours.respelled[at]) }
      }
    }
  }
}

simd fn Names.add_all(
  edit self,
  passes: [List<Missed>],
  shard: Int,
  edit table: Spellings,
) -> List<Added> {
  passes.map(by_shard => {
    missed = by_shard[shard]
    for at in 0..missed.text.size by 64 { missed.text.bytes.prefetch(at) }
    for miss in missed.misses.first_items(prefetch_distance) { table.prefetch(miss.hash) }

    var added = Added { tags: List.filled(missed.misses.size, blank) }, start = 0
    for at, miss in missed.misses {
      if missed.misses.get(at + prefetch_distance) is some(later) { table.prefetch(later.hash) }
      key = missed.text.bytes[start..miss.end]
      start = miss.end
      if table.find(key, miss.hash) is some(record) {
        added.tags[at] = table.tag_at(record)
      } else {
        added.tags[at] = u32(@keys.size * shard_count + shard)
        record = table.insert(key, miss.hash, added.tags[at])
        @keys.push(record)
        if not miss.is_plain {
          @shown_as[record] = look_alikes.as_shown(missed.respelled[added.respelled.size])
        }
      }

      if not miss.is_plain { added.respelled.push(added.tags[at]) }
    }

    added
  })
}

// Returns a name's tag. A blank name has none.
pub fn Vocabulary.find(self, name: Str) -> u32? {
  tag = try (@tag_of(name) else @tag_of(try key_unless_plain(name)))
  if tag == blank { none } else { tag }
}

// Like `find` for each name, with `blank` for none. It's quicker for a long list.
pub fn Vocabulary.find_each(self, names: [Text]) -> List<u32> {
  claim result.size == names.size

  if names.size < 4 { return names.map(name => @find(name) else blank) }

  var tags = List.filled(names.size, blank)
  for at in spellings.find_all(@tables, names.map(name => name[..]), edit tags) {
    tags[at] = @find(names[at]) else blank
  }

  tags
}

fn Vocabulary.tag_of(self, spelling: Str) -> u32? {
  hash = hash_of(spelling)
  table = @tables[shard_of(hash)]
  table.tag_at(try table.find(spelling, hash))
}

pub fn Vocabulary.name_of(self, tag: u32) -> Str {
  names = @names[tag % shard_count]
  if names.shown_as.get(names.keys[tag / shard_count]) is some(name) { return name }
  @key_of(tag).utf8() else panic("a record holds a whole name")
}

fn Vocabulary.key_of(self, tag: u32) -> [u8] {
  @tables[tag % shard_count].spelling_at(@names[tag % shard_count].keys[tag / shard_count])
}

// Compares two tags by their names' keys.
pub fn Vocabulary.is_before(self, tag: u32, other: u32) -> Bool {
  spellings.is_before(@key_of(tag), @key_of(other))
}

// Every tag's number is below this.
pub fn Vocabulary.size(self) -> Size {
  shard_count * (@names.map(names => names.keys.size).max() else 0)
}
