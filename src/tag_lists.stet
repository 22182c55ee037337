// The coded story lists of all the tags, packed end to end.
//
// A list is cut into blocks. Each has a header with its first and last story, so a query can tell
// without decoding it whether it matters. A block is either a run of consecutive stories, which can
// be any length and has no code, or up to 128 stories in interpolative code.

import ./interpolative { Buffer, max_block_size, padding }

// `offset` is where the block's code starts, in bytes from the start of its list's code.
pub data Block { first: u32, last: u32, size: u32, offset: u32 }

// A list's blocks end where the next list's begin.
data Head { first_block: Size, code_start: Size, size: u32 }

const block_bytes = 16
const head_bytes = 24

// Lists are numbered in the order that they were added.
pub type TagLists { heads: List<Head>, blocks: List<Block>, code: List<u8> }

pub fn TagLists.new() -> TagLists {
  TagLists { heads: [], blocks: [], code: List.filled(padding, u8(0)) }
}

// Adds a list, whose stories have to rise strictly.
pub fn TagLists.add(edit self, stories: [u32]) {
  code_start = @code.size - padding
  @code.truncate(code_start)
  @heads.push(Head { first_block: @blocks.size, code_start, size: u32(stories.size) })

  var rest = stories
  while not rest.is_empty() {
    size = next_block_size(rest)
    offset = u32(@code.size - code_start)
    block = Block { first: rest[0], last: rest[size - 1], size: u32(size), offset }
    if not block.is_run() { interpolative.encode(rest[..size], edit @code) }
    @blocks.push(block)
    rest = rest[size..]
  }

  @code.grow_by(padding, 0)
}

// Returns a full block's worth of stories, or more if they begin with a longer run.
fn next_block_size(stories: [u32]) -> Size {
  var run = 1
  while run < stories.size and stories[run] == stories[run - 1] + 1 { run += 1 }
  min(max(run, max_block_size), stories.size)
}

// The number of stories in a tag's list.
pub fn TagLists.size_of(self, tag: u32) -> Size { @heads[tag].size }

pub fn TagLists.entries(self) -> Size { @heads.sum(head => Int(head.size)) }

pub fn TagLists.code_bytes(self) -> Size { @code.size - padding }

pub fn TagLists.header_bytes(self) -> Size { @heads.size * head_bytes + @blocks.size * block_bytes }

pub inline fn TagLists.each_block(self, tag: u32, visit: fn(Block)) {
  for block in @blocks_of(tag) { visit(block) }
}

// Visits the stories of one of a tag's blocks, in rising order.
pub inline fn TagLists.each_story(
  self,
  tag: u32,
  block: Block,
  edit buffer: Buffer,
  visit: fn(u32),
) {
  if block.is_run() {
    for story in block.first..=block.last { visit(story) }
  } else {
    @decode(tag, block, edit buffer)
    for story in buffer[..block.size] { visit(story) }
  }
}

pub fn TagLists.stories_of(self, tag: u32) -> List<u32> {
  var stories = List<u32>(), buffer = interpolative.empty_buffer()
  stories.reserve(@size_of(tag))
  @each_block(tag, block => @each_story(tag, block, edit buffer, story => stories.push(story)))
  stories
}

// Keeps those of the stories that have the tag. They have to be in rising order. It skips every
// block whose range has none of them.
pub fn TagLists.keep_tagged(self, tag: u32, edit stories: List<u32>) {
  var buffer = interpolative.empty_buffer(), next = 0, kept = 0
  @each_block(tag, block => {
    while next < stories.size and stories[next] < block.first { next += 1 }
    if next == stories.size or stories[next] > block.last { return }

    is_run = block.is_run()
    if not is_run { @decode(tag, block, edit buffer) }
    while next < stories.size and stories[next] <= block.last {
      story = stories[next]
      stories[kept] = story
      kept += Int(is_run or has(buffer, block.size, story))
      next += 1
    }
  })

  stories.truncate(kept)
}

// A binary search of `buffer[..size]` that doesn't branch on the numbers.
inline fn has(buffer: Buffer, size: Size, story: u32) -> Bool {
  var at = 0
  for level in reverse 0..7 {
    probe = min(at + (1 << level), size - 1)
    at = if buffer[probe] <= story { probe } else { at }
  }

  buffer[at] == story
}

fn TagLists.blocks_of(self, tag: u32) -> [Block] {
  end = @heads.get(Int(tag) + 1)?.first_block else @blocks.size
  @blocks[@heads[tag].first_block..end]
}

simd fn TagLists.decode(self, tag: u32, block: Block, edit buffer: Buffer) {
  code = @code[@heads[tag].code_start + block.offset..]
  interpolative.decode(code, block.first, block.last, block.size, edit buffer) catch _ {
    panic("`add` stores each block whole, and pads the last")
  }
}

// The number of stories in the block's range, whether or not they're in the list.
fn Block.span(self) -> Int { Int(@last) - Int(@first) + 1 }

fn Block.is_run(self) -> Bool { @span() == @size }
