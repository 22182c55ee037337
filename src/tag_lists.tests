// A stretch of stories, of which a list has none, a few, half, nearly all or all.
type Density = absent | sparse | half | dense | solid
data Stretch { density: Density, size: u8 }

const story_count = 3000

fn stories_in(stretches: [Stretch]) -> List<u32> {
  var stories = List<u32>(), start = 0
  for stretch in stretches {
    end = min(start + 2 * Int(stretch.size), story_count)
    for story in start..end {
      roll = (u32(story) *% 2_654_435_761 +% u32(stretch.size) *% 40_503_001) >> 28
      is_member = match stretch.density {
        :absent => false
        :sparse => roll < 1
        :half => roll < 8
        :dense => roll < 15
        :solid => true
      }

      if is_member { stories.push(u32(story)) }
    }

    start = end
  }

  stories
}

fn lists_of(lists: [List<u32>]) -> TagLists {
  var coded = TagLists.new()
  for stories in lists { coded.add(stories) }
  coded
}

fn set_of(stories: [u32]) -> StorySet {
  var set = StorySet.empty(story_count)
  for story in stories { set.add(story) }
  set
}

fn TagLists.marked(self, tag: u32, wanted: StorySet) -> List<u32> {
  var marks = StorySet.empty(story_count), stories = List<u32>()
  @mark(tag, wanted, edit marks)
  marks.each_member(story => stories.push(story))
  stories
}

fn every_third(count: Size) -> List<u32> { List.filled_by(count, i => u32(3 * i)) }

test "lists that are stored together read back" (shapes: [List<Stretch>; 3]) {
  lists = shapes.map(shape => stories_in(shape))
  coded = lists_of(lists)
  for tag, stories in lists {
    expect coded.size_of(u32(tag)) == stories.size
    expect coded.marked(u32(tag), StorySet.full(story_count)) == stories
  }
}

test "lists that end at the edge of a block read back" {
  size = each(0, 1, 127, 128, 129, 256, 257)
  lists = [every_third(size), List.filled_by(size, i => u32(i)) + [999]]
  for tag, stories in lists {
    expect lists_of(lists).marked(u32(tag), StorySet.full(story_count)) == stories
  }
}

test "skipping loses no wanted story" (list: List<Stretch>, chosen: List<Stretch>) {
  stories = stories_in(list)
  wanted = set_of(stories_in(chosen))
  marked = lists_of([stories]).marked(0, wanted)
  expect marked.filter(story => wanted.has(story)) == stories.filter(story => wanted.has(story))
}

test "only a block whose range has a wanted story is decoded" {
  stories = every_third(1000)
  coded = lists_of([stories])
  expect coded.marked(0, set_of([stories[each(256, 300, 383)]])) == stories[256..384]
  expect coded.marked(0, set_of([stories[255] + 1])).is_empty()
}

test "a run of any length is one header and no code" {
  coded = lists_of([List.filled_by(100_000, i => u32(7 + i))])
  expect coded.blocks.size == 1 and coded.code_bytes() == 0
}

test "a count is exact, and is given just when it's between the limits" (
  list: List<Stretch>,
  picked: List<Stretch>,
) {
  stories = stories_in(list)
  set = set_of(stories_in(picked))
  chosen = set.counted()
  coded = lists_of([every_third(200), stories])
  count = stories.count(story => set.has(story))
  expect coded.count_between(1, chosen, -1, story_count + 1) == count
  expect coded.count_between(1, chosen, count - 1, count + 1) == count
  expect coded.count_between(1, chosen, count, story_count + 1) is none
  expect coded.count_between(1, chosen, -1, count) is none
}

test "a count that the headers settle decodes nothing" {
  var coded = lists_of([every_third(1000)])
  coded.code.clear()  // Decoding any block would now panic.
  first_two_blocks = set_of(List.filled_by(3 * 256, i => u32(i)))
  expect coded.count_between(0, first_two_blocks.counted(), 0, story_count) == 256

  too_few = set_of([3, 4, 500])
  expect coded.count_between(0, too_few.counted(), 3, story_count) is none
}
