// A hash table from spellings to tags, which ignores the case of ASCII letters.
//
// The spellings are packed end to end, each in a record after its tag and its size. A slot has the
// top bits of a spelling's hash, and below them where its record starts. So a lookup reads one slot
// and one record, and a batch of lookups can fetch those ahead of time.

// Where a record starts. No record starts at 0, so that an empty slot can be 0.
pub type Record = Size

const record_bits = 40
const record_mask = (u64(1) << record_bits) - 1
const tag_bytes = 4

// A size is one byte, or else this byte and eight more.
const long_size = 255

// Anyone can write a tag, and this hash isn't secret. So a spelling that finds no free slot among
// this many goes in a Map, and tags that were made to collide can't make a build quadratic.
const max_probes = 48

// How many spellings apart the stages of `find_all` are. It's a power of two.
const lead = 16

pub const shard_count = 4

pub inline fn shard_of(hash: u64) -> Int { Int(hash % shard_count) }

// The size of `slots` is a power of two, and at most half of them are used.
pub type Spellings {
  slots: List<u64>,
  count: Size,
  records: List<u8>,
  crowded_out: Map<List<u8>, Record>,
}

pub fn Spellings.new() -> Spellings {
  Spellings { slots: List.filled(64, u64(0)), count: 0, records: [0], crowded_out: Map() }
}

pub inline fn Spellings.tag_at(self, record: Record) -> u32 { @records.load_le32(record) }

pub inline fn Spellings.spelling_at(self, record: Record) -> [u8] {
  at = record + tag_bytes + 1
  size = @records[at - 1]
  if size < long_size { return @records[at..at + size] }
  @records[at + 8..at + 8 + Int(@records.load_le64(at))]
}

pub inline fn Spellings.find(self, spelling: [u8], hash: u64) -> Record? {
  home = @home_of(hash)
  for probe in 0..max_probes {
    slot = @slots[(home + probe) & (@slots.size - 1)]
    if slot == 0 { break }
    record = Int(slot & record_mask)
    if slot ^ hash <= record_mask and is_same(@spelling_at(record), spelling) { return record }
  }

  if @crowded_out.is_empty() { none } else { @crowded_out.get(spelling.lower_ascii()) }
}

// Looks each spelling up in its shard, and puts its tag in `tags`. Returns the positions of those
// that it didn't find.
//
// Each pass of the loop hashes one spelling, reads an earlier one's slot and compares a still
// earlier one, so that the fetches overlap with the work.
pub simd fn find_all(shards: [Spellings], spellings: [Str], edit tags: [u32]) -> List<Size> {
  require tags.size == spellings.size, shards.size == shard_count

  var hashes = [u64(0); 4 * lead], records = [0; 4 * lead], unknown = List<Size>()
  for at in -2 * lead..spellings.size {
    if spellings.get(at + 3 * lead) is some(spelling) { spelling.bytes.prefetch(0) }
    if spellings.get(at + 2 * lead) is some(spelling) {
      hash = hash_of(spelling)
      hashes[(at + 2 * lead) & (4 * lead - 1)] = hash
      shards[shard_of(hash)].prefetch(hash)
    }

    if spellings.get(at + lead) is some(spelling) {
      hash = hashes[(at + lead) & (4 * lead - 1)]
      table = shards[shard_of(hash)]
      record = table.likely_record(hash)
      records[(at + lead) & (4 * lead - 1)] = record
      table.records.prefetch(record)
      table.records.prefetch(record + tag_bytes + spelling.size)
    }

    if at < 0 { continue }
    (hash, record) = (hashes[at & (4 * lead - 1)], records[at & (4 * lead - 1)])
    table = shards[shard_of(hash)]
    if record != 0 and is_same(table.spelling_at(record), spellings[at]) {
      tags[at] = table.tag_at(record)
    } else if table.find_again(spellings[at], hash, record) is some(found) {
      tags[at] = table.tag_at(found)
    } else {
      unknown.push(at)
    }
  }

  unknown
}

// Finds a spelling that isn't at its likely record.
fn Spellings.find_again(self, spelling: [u8], hash: u64, likely: Record) -> Record? {
  if likely == 0 and @crowded_out.is_empty() { none } else { @find(spelling, hash) }
}

// Returns the first record whose slot matches the hash, or 0.
inline fn Spellings.likely_record(self, hash: u64) -> Record {
  home = @home_of(hash)
  for probe in 0..max_probes {
    slot = @slots[(home + probe) & (@slots.size - 1)]
    if (slot ^ hash <= record_mask) | (slot == 0) { return Int(slot & record_mask) }
  }

  0
}

pub inline fn Spellings.prefetch(self, hash: u64) { @slots.prefetch(@home_of(hash)) }

// Adds a spelling that isn't in the table yet.
pub inline fn Spellings.insert(edit self, spelling: [u8], hash: u64, tag: u32) -> Record {
  record = @records.size
  if record > record_mask { panic("the tags' names take more than a terabyte") }
  @records.put_le32(tag)
  @records.push(u8(min(spelling.size, long_size)))
  if spelling.size >= long_size { @records.put_le64(u64(spelling.size)) }
  @records.extend(spelling)

  @count += 1
  if 2 * @count > @slots.size { @grow() }
  @place((hash & ~record_mask) | u64(record))
  record
}

fn Spellings.grow(edit self) {
  for slot in replace(edit @slots, List.filled(2 * @slots.size, u64(0))) {
    if slot != 0 { @place(slot) }
  }
}

inline fn Spellings.place(edit self, slot: u64) {
  home = @home_of(slot)
  for probe in 0..max_probes {
    at = (home + probe) & (@slots.size - 1)
    if @slots[at] == 0 {
      @slots[at] = slot
      return
    }
  }

  record = Int(slot & record_mask)
  @crowded_out.put(@spelling_at(record).lower_ascii(), record)
}

inline fn Spellings.home_of(self, hash: u64) -> Int {
  Int((hash & ~record_mask).mul_high(u64(@slots.size)))
}

// Changes each tag t to `numbers[t]`.
pub fn Spellings.relabel(edit self, numbers: [u32]) {
  in_slots = @slots.filter(slot => slot != 0).map(slot => Int(slot & record_mask))
  for record in in_slots + @crowded_out.values() {
    @records.store_le32(record, numbers[@tag_at(record)])
  }
}

// Setting this bit makes an ASCII capital small. It changes some other bytes too, which is harmless
// in a hash.
const case_bits: u64 = 0x2020_2020_2020_2020

// Most names have from 8 to 32 bytes. Four loads that overlap cover those without a branch.
pub inline fn hash_of(spelling: [u8]) -> u64 {
  size = spelling.size
  var hash = u64(size) *% 0x9e37_79b9_7f4a_7c15
  if size < 8 { return mix(hash, spelling.load_le64_padded(), 0) }

  last = size - 8
  hash = mix(hash, spelling.load_le64(0), spelling.load_le64(min(8, last)))
  var at = 16
  loop {
    hash = mix(hash, spelling.load_le64(min(at, last)), spelling.load_le64(min(at + 8, last)))
    at += 16
    if at >= size { return hash }
  }
}

inline fn mix(hash: u64, one: u64, other: u64) -> u64 {
  left = (one | case_bits) ^ hash ^ 0xa076_1d64_78bd_642f
  right = (other | case_bits) ^ 0xe703_7ed1_a0b4_28db
  (left *% right) ^ left.mul_high(right)
}

inline fn is_same(ours: [u8], theirs: [u8]) -> Bool {
  if ours.size != theirs.size { return false }
  if ours.size < 8 {
    return lowered(ours.load_le64_padded()) == lowered(theirs.load_le64_padded())
  }

  last = ours.size - 8
  var difference = u64(0), at = 0
  while at < ours.size {
    for word in 0..4 {
      start = min(at + 8 * word, last)
      difference |= ours.load_le64(start) ^ theirs.load_le64(start)
    }

    at += 32
  }

  difference == 0 or is_same_but_for_case(ours, theirs)
}

fn is_same_but_for_case(ours: [u8], theirs: [u8]) -> Bool {
  require ours.size == theirs.size, ours.size >= 8

  for at in 0..ours.size by 8 {
    start = min(at, ours.size - 8)
    if lowered(ours.load_le64(start)) != lowered(theirs.load_le64(start)) { return false }
  }

  true
}

// Makes each ASCII capital among eight bytes small. The sums set a byte's top bit if it's at least
// 'A', and if it's past 'Z'.
inline fn lowered(word: u64) -> u64 {
  low_bits = word & 0x7f7f_7f7f_7f7f_7f7f
  in_range = (low_bits + 0x3f3f_3f3f_3f3f_3f3f) & ~(low_bits + 0x2525_2525_2525_2525)
  word | (((in_range & ~word) >> 2) & case_bits)
}

// Compares two spellings as if their ASCII letters were small.
pub fn is_before(ours: [u8], theirs: [u8]) -> Bool {
  for at in 0..min(ours.size, theirs.size) by 8 {
    one = lowered(ours[at..].load_le64_padded())
    other = lowered(theirs[at..].load_le64_padded())
    if one != other { return one.swap_bytes() < other.swap_bytes() }
  }

  ours.size < theirs.size
}
