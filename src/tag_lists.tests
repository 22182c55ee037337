// A stretch of stories, of which a list has none, a few, half, nearly all or all.
type Density = absent | sparse | half | dense | solid
data Stretch { density: Density, size: u8 }

const story_count = 3000

fn stories_in(stretches: [Stretch]) -> List<u32> {
  var stories = List<u32>(), start = 0
  for stretch in stretches {
    end = min(start + 2 * Int(stretch.size), story_count)
    for story in start..end {
      roll = (u32(story) *% 2_654_435_761 +% u32(stretch.size) *% 40_503_001) >> 28
      is_member = match stretch.density {
        :absent => false
        :sparse => roll < 1
        :half => roll < 8
        :dense => roll < 15
        :solid => true
      }

      if is_member { stories.push(u32(story)) }
    }

    start = end
  }

  stories
}

fn lists_of(lists: [List<u32>]) -> TagLists {
  var shelf = Shelf.new()
  for stories in lists { shelf.add(stories) }
  shelf.finish()
  TagLists.of([shelf])
}

fn TagLists.tagged(self, tag: u32, take stories: List<u32>) -> List<u32> {
  @list(tag).keep_listed(edit stories)
  stories
}

fn TagLists.blocks(self, tag: u32) -> List<Block> {
  List.filled_by(@list(tag).block_count(), number => @list(tag).block(number))
}

fn every_third(count: Size) -> List<u32> { List.filled_by(count, i => u32(3 * i)) }

test "lists that are stored together read back" (shapes: [List<Stretch>; 3]) {
  lists = shapes.map(shape => stories_in(shape))
  coded = lists_of(lists)
  for tag, stories in lists {
    expect coded.blocks(u32(tag)).sum(block => Int(block.size)) == stories.size
    expect coded.list(u32(tag)).stories() == stories
  }
}

test "lists that end at the edge of a block read back" {
  size = each(0, 1, 2, 3, 127, 128, 129, 256, 257)
  lists = [every_third(size), List.filled_by(size, i => u32(i)) + [999]]
  for tag, stories in lists { expect lists_of(lists).list(u32(tag)).stories() == stories }
}

test "skipping loses no wanted story" (list: List<Stretch>, chosen: List<Stretch>) {
  stories = stories_in(list)
  wanted = stories_in(chosen)
  is_wanted = Set.of(wanted)
  expect lists_of([stories]).tagged(0, wanted) == stories.filter(story => is_wanted.has(story))
}

test "only a block whose range has a wanted story is decoded" {
  stories = every_third(1000)
  var coded = lists_of([stories])

  // Decoding any block after the first two would now panic.
  blocks = coded.blocks(0)
  coded.shelves[0].bytes.truncate(blocks[2].code + padding)
  wanted = stories[each(128, 200, 255)]
  expect coded.tagged(0, [wanted, stories[255] + 1, stories[383] + 2]) == [wanted]

  coded.shelves[0].bytes.truncate(blocks[0].code)
  expect coded.tagged(0, [stories[127] + 1, stories[999] + 1]).is_empty()
}

test "a run of any length is one header and no code" {
  coded = lists_of([List.filled_by(100_000, i => u32(7 + i))])
  expect coded.blocks(0).size == 1 and coded.code_bytes() == 0
}
