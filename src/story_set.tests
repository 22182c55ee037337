fn StorySet.members(self) -> List<u32> {
  var members = List<u32>()
  @each_member(story => members.push(story))
  members
}

fn set_of(stories: [u8]) -> StorySet {
  var set = StorySet.empty(256)
  for story in stories { set.add(story) }
  set
}

const word_edges: List<u32> = [0, 1, 62, 63, 64, 65, 127, 128, 191, 192, 255]

test "a full set has no story past the end" {
  size = each(0, 1, 63, 64, 65, 128)
  expect StorySet.full(size).members() == List.filled_by(size, i => u32(i))
  expect StorySet.full(size).count() == size
}

test "ranges that start and end at the edges of words" {
  for first in word_edges {
    for last in word_edges.filter(edge => edge >= first) {
      var set = StorySet.empty(256)
      set.add_range(first, last)
      expect set.members() == List.filled_by(last - first + 1, i => first + u32(i))
      for story in word_edges {
        expect set_of([u8(story)]).has_any_in(first, last) == (first <= story <= last)
      }
    }
  }
}

test "keeping and removing agree with plain lists" (ours: List<u8>, theirs: List<u8>) {
  var kept = set_of(ours), rest = set_of(ours)
  kept.keep_only(set_of(theirs))
  rest.remove_all(set_of(theirs))
  for story in 0..256 {
    expect kept.has(u32(story)) == (ours.has(u8(story)) and theirs.has(u8(story)))
    expect rest.has(u32(story)) == (ours.has(u8(story)) and not theirs.has(u8(story)))
  }
}

test "counting a range agrees with a plain count" (stories: List<u8>) {
  set = set_of(stories)
  counted = set.counted()
  expect counted.total == set.members().size
  for first in word_edges {
    for last in word_edges.filter(edge => edge >= first) {
      expect counted.count_in(first, last) == set.members().count(story => first <= story <= last)
    }
  }
}
