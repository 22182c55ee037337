// The coded story lists of all the tags, packed end to end.
//
// A list is cut into blocks. Each has a header with its first and last story, so a query can tell
// without decoding it whether it matters. A block is either a run of consecutive stories, which can
// be any length and has no code, or up to 128 stories in interpolative code.

import ./interpolative { Buffer, max_block_size, padding }
import ./story_set { CountedSet, StorySet }

// `offset` is where the block's code starts, in bytes from the start of its list's code.
data Block { first: u32, last: u32, size: u32, offset: u32 }

// A list's blocks end where the next list's begin.
data Head { first_block: Size, code_start: Size, size: u32 }

const block_bytes = 16
const head_bytes = 24

// Lists are numbered in the order that they were added.
pub type TagLists { heads: List<Head>, blocks: List<Block>, code: List<u8> }

pub fn TagLists.new() -> TagLists {
  TagLists { heads: [], blocks: [], code: List.filled(padding, u8(0)) }
}

// Adds a list, whose stories have to rise strictly.
pub fn TagLists.add(edit self, stories: [u32]) {
  code_start = @code.size - padding
  @code.truncate(code_start)
  @heads.push(Head { first_block: @blocks.size, code_start, size: u32(stories.size) })

  var rest = stories
  while not rest.is_empty() {
    size = next_block_size(rest)
    offset = u32(@code.size - code_start)
    block = Block { first: rest[0], last: rest[size - 1], size: u32(size), offset }
    if not block.is_run() { interpolative.encode(rest[..size], edit @code) }
    @blocks.push(block)
    rest = rest[size..]
  }

  @code.grow_by(padding, 0)
}

// Returns a full block's worth of stories, or more if they begin with a longer run.
fn next_block_size(stories: [u32]) -> Size {
  var run = 1
  while run < stories.size and stories[run] == stories[run - 1] + 1 { run += 1 }
  min(max(run, max_block_size), stories.size)
}

pub fn TagLists.count(self) -> Size { @heads.size }

// The number of stories in a tag's list.
pub fn TagLists.size_of(self, tag: u32) -> Size { @heads[tag].size }

pub fn TagLists.entries(self) -> Size { @heads.sum(head => Int(head.size)) }

pub fn TagLists.code_bytes(self) -> Size { @code.size - padding }

pub fn TagLists.header_bytes(self) -> Size { @heads.size * head_bytes + @blocks.size * block_bytes }

// Adds to `marks` each of the tag's stories that's in `wanted`, and maybe others of the tag's. It
// skips every block whose range has nothing that's wanted.
pub fn TagLists.mark(self, tag: u32, wanted: StorySet, edit marks: StorySet) {
  var buffer = interpolative.empty_buffer()
  for block in @blocks_of(tag) {
    if not wanted.has_any_in(block.first, block.last) { continue }
    if block.is_run() {
      marks.add_range(block.first, block.last)
    } else {
      @decode(tag, block, edit buffer)
      for story in buffer[..block.size] { marks.add(story) }
    }
  }
}

// Returns how many of the chosen stories have the tag, if that's more than `above` and less than
// `below`. The headers alone put bounds on the count. It then decodes the blocks that they leave in
// doubt, and gives up as soon as the bounds rule the tag out.
pub simd fn TagLists.count_between(
  self,
  tag: u32,
  chosen: CountedSet,
  above: Int,
  below: Int,
) -> Int? {
  claim if result is some(count) { above < count < below }

  blocks = @blocks_of(tag)
  var least = 0, most = 0
  for block in blocks {
    (block_least, block_most) = block.overlap_bounds(chosen)
    least += block_least
    most += block_most
  }

  var buffer = interpolative.empty_buffer()
  for block in blocks {
    if least == most or most <= above or least >= below { break }
    (block_least, block_most) = block.overlap_bounds(chosen)
    if block_least == block_most { continue }

    @decode(tag, block, edit buffer)
    overlap = buffer[..block.size].count(story => chosen.set.has(story))
    least += overlap - block_least
    most += overlap - block_most
  }

  if least == most and above < least < below { least } else { none }
}

// Returns the fewest and the most of a block's stories that can be chosen ones. The two are equal
// for a run, and for a block in whose range all or none of the stories are chosen.
inline fn Block.overlap_bounds(self, chosen: CountedSet) -> (Int, Int) {
  in_range = chosen.count_in(@first, @last)
  (max(in_range - (@span() - @size), 0), min(in_range, Int(@size)))
}

fn TagLists.blocks_of(self, tag: u32) -> [Block] {
  end = @heads.get(Int(tag) + 1)?.first_block else @blocks.size
  @blocks[@heads[tag].first_block..end]
}

fn TagLists.decode(self, tag: u32, block: Block, edit buffer: Buffer) {
  code = @code[@heads[tag].code_start + block.offset..]
  interpolative.decode(code, block.first, block.last, block.size, edit buffer) catch _ {
    panic("`add` stores each block whole, and pads the last")
  }
}

// The number of stories in the block's range, whether or not they're in the list.
fn Block.span(self) -> Int { Int(@last) - Int(@first) + 1 }

fn Block.is_run(self) -> Bool { @span() == @size }
