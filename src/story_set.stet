// A set of story numbers, with a bit for each story in the archive.

pub type StorySet { words: List<u64> }

// Returns an empty set with room for the numbers below `story_count`.
pub fn StorySet.empty(story_count: Size) -> StorySet {
  StorySet { words: List.filled(story_count.ceil_div(64), u64(0)) }
}

pub fn StorySet.full(story_count: Size) -> StorySet {
  var set = StorySet.empty(story_count)
  if story_count > 0 { set.add_range(0, u32(story_count - 1)) }
  set
}

pub inline fn StorySet.has(self, story: u32) -> Bool {
  (@words[story >> 6] >> (story & 63)) & 1 == 1
}

pub inline fn StorySet.add(edit self, story: u32) { @words[story >> 6] |= u64(1) << (story & 63) }

// In this module, a range includes both of its ends.
pub fn StorySet.add_range(edit self, first: u32, last: u32) {
  require first <= last

  for at in first >> 6..=last >> 6 { @words[at] |= range_mask(at, first, last) }
}

pub fn StorySet.has_any_in(self, first: u32, last: u32) -> Bool {
  require first <= last

  for at in first >> 6..=last >> 6 {
    if @words[at] != 0 and @words[at] & range_mask(at, first, last) != 0 { return true }
  }

  false
}

pub fn StorySet.keep_only(edit self, other: StorySet) {
  require other.words.size == @words.size

  for at, word in other.words { @words[at] &= word }
}

pub fn StorySet.remove_all(edit self, other: StorySet) {
  require other.words.size == @words.size

  for at, word in other.words { @words[at] &= ~word }
}

pub simd fn StorySet.count(self) -> Size { @words.sum(word => word.count_ones()) }

// Visits the members in rising order.
pub inline fn StorySet.each_member(self, visit: fn(u32)) {
  for at, word in @words {
    var rest = word
    while rest != 0 {
      visit(u32(at * 64 + rest.trailing_zeros()))
      rest &= rest - 1
    }
  }
}

// A set with an index that counts its members in any range in constant time.
pub type CountedSet {
  pub readonly set: read StorySet,
  before_word: List<u32>,
  pub readonly total: Size,
}

pub simd fn StorySet.counted(self) -> CountedSet {
  claim result.total == @count()

  var before_word = List.filled(@words.size, u32(0)), total: Size = 0
  for at, word in @words {
    before_word[at] = u32(total)
    total += word.count_ones()
  }

  CountedSet { set: self, before_word, total }
}

pub inline fn CountedSet.count_in(self, first: u32, last: u32) -> Int {
  below_first = @set.words[first >> 6] & ~(u64.max_value() <<% (first & 63))
  up_to_last = @set.words[last >> 6] <<% (63 - (last & 63))
  whole_words = Int(@before_word[last >> 6]) - Int(@before_word[first >> 6])
  whole_words + up_to_last.count_ones() - below_first.count_ones()
}

// Returns the bits of word `at` that stand for stories in the range.
fn range_mask(at: u32, first: u32, last: u32) -> u64 {
  from_first = if at == first >> 6 { u64.max_value() <<% (first & 63) } else { u64.max_value() }
  up_to_last = if at == last >> 6 { u64.max_value() >> (63 - (last & 63)) } else { u64.max_value() }
  from_first & up_to_last
}
