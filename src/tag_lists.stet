// The coded story lists of all the tags.
//
// A list is cut into blocks. Each has a header with its first and last story, so a query can tell
// without decoding it whether it matters. A block is either a run of consecutive stories, which can
// be any length and has no code, or up to 128 stories in interpolative code.
//
// Most lists are short, with one block at most. Such a list is a byte for its size, its first
// story, its last story if that's another, and its code. A long one is `long_list`, its number of
// blocks, their headers and their code. Numbers take four bytes, lowest first.

import ./interpolative { Buffer, max_block_size, padding }

const long_list = 255
const block_bytes = 16
const start_bytes = 8

// `code` is where the block's code starts in its shelf.
pub data Block { first: u32, last: u32, size: u32, code: Size }

// Some of the lists, end to end, so that one thread can make them.
pub type Shelf { starts: List<Size>, bytes: List<u8>, entries: Size, code_bytes: Size }

// Returns a shelf of the lists that `fill` adds.
pub inline fn Shelf.filled_by(fill: fn(edit Shelf)) -> Shelf {
  var shelf = Shelf { starts: [], bytes: [], entries: 0, code_bytes: 0 }
  fill(edit shelf)
  shelf.bytes.grow_by(padding, 0)
  shelf.bytes.shrink_to_fit()
  shelf.starts.shrink_to_fit()
  shelf
}

// Adds a list, whose stories have to rise strictly.
pub inline fn Shelf.add(edit self, stories: [u32]) {
  @starts.push(@bytes.size)
  @entries += stories.size
  if stories.size > max_block_size { return @add_long(stories) }

  @bytes.push(u8(stories.size))
  if stories.size > 0 { @bytes.put_le32(stories[0]) }
  if stories.size > 1 { @bytes.put_le32(stories[stories.size - 1]) }
  if stories.size > 2 { @add_code(stories) }
}

fn Shelf.add_long(edit self, stories: [u32]) {
  var blocks = List<[u32]>(), rest = stories
  while not rest.is_empty() {
    size = next_block_size(rest)
    blocks.push(rest[..size])
    rest = rest[size..]
  }

  @bytes.push(long_list)
  @bytes.put_le32(u32(blocks.size))
  headers = @bytes.size
  @bytes.grow_by(blocks.size * block_bytes, 0)
  code = @bytes.size
  for at, block in blocks {
    fields = [block[0], block[block.size - 1], u32(block.size), u32(@bytes.size - code)]
    for field, number in fields {
      @bytes.store_le32(headers + at * block_bytes + 4 * field, number)
    }

    @add_code(block)
  }
}

fn Shelf.add_code(edit self, block: [u32]) {
  if block[block.size - 1] - block[0] == block.size - 1 { return }

  start = @bytes.size
  interpolative.encode(block, edit @bytes)
  @code_bytes += @bytes.size - start
}

// Returns a full block's worth of stories, or more if they begin with a longer run.
fn next_block_size(stories: [u32]) -> Size {
  var run = 1
  while run < stories.size and stories[run] == stories[run - 1] + 1 { run += 1 }
  min(max(run, max_block_size), stories.size)
}

// With n shelves, tag t's list is number t / n on shelf t % n.
pub data TagLists { shelves: List<Shelf> }

pub fn TagLists.entries(self) -> Size { @shelves.sum(shelf => shelf.entries) }

pub fn TagLists.code_bytes(self) -> Size { @shelves.sum(shelf => shelf.code_bytes) }

pub fn TagLists.header_bytes(self) -> Size {
  @shelves.sum(shelf => shelf.starts.size * start_bytes + shelf.bytes.size - padding)
    - @code_bytes()
}

// One tag's list.
pub type TagList { bytes: [u8], start: Size }

pub inline fn TagLists.list(self, tag: u32) -> TagList {
  shelf = @shelves[tag % u32(@shelves.size)]
  TagList { bytes: shelf.bytes, start: shelf.starts[tag / u32(@shelves.size)] }
}

pub inline fn TagList.prefetch(self) { @bytes.prefetch(@start) }

pub inline fn TagList.each_block(self, visit: fn(Block)) {
  size = @bytes[@start]
  if size == 0 { return }

  at = @start + 1
  if size != long_list {
    last = @bytes.load_le32(if size == 1 { at } else { at + 4 })
    return visit(Block { first: @bytes.load_le32(at), last, size, code: at + 8 })
  }

  code = at + 4 + block_bytes * Int(@bytes.load_le32(at))
  for header in at + 4..code by block_bytes {
    fields = @bytes[header..header + block_bytes]
    visit(Block {
      first: fields.load_le32(0),
      last: fields.load_le32(4),
      size: fields.load_le32(8),
      code: code + fields.load_le32(12),
    })
  }
}

// Visits the stories of one of the list's blocks, in rising order.
pub inline fn TagList.each_story(self, block: Block, edit buffer: Buffer, visit: fn(u32)) {
  if block.is_run() {
    for story in block.first..=block.last { visit(story) }
  } else {
    @decode(block, edit buffer)
    for story in buffer[..block.size] { visit(story) }
  }
}

pub fn TagList.stories(self) -> List<u32> {
  var stories = List<u32>(), buffer = interpolative.empty_buffer()
  @each_block(block => @each_story(block, edit buffer, story => stories.push(story)))
  stories
}

// Keeps those of the stories that are in the list. They have to be in rising order. It skips every
// block whose range has none of them.
pub fn TagList.keep_listed(self, edit stories: List<u32>) {
  var buffer = interpolative.empty_buffer(), next = 0, kept = 0
  @each_block(block => {
    while next < stories.size and stories[next] < block.first { next += 1 }
    if next == stories.size or stories[next] > block.last { return }

    is_run = block.is_run()
    if not is_run { @decode(block, edit buffer) }
    while next < stories.size and stories[next] <= block.last {
      story = stories[next]
      stories[kept] = story
      kept += Int(is_run or has(buffer, block.size, story))
      next += 1
    }
  })

  stories.truncate(kept)
}

// A binary search of `buffer[..size]` that doesn't branch on the numbers.
inline fn has(buffer: Buffer, size: Size, story: u32) -> Bool {
  var at = 0
  for level in reverse 0..7 {
    probe = min(at + (1 << level), size - 1)
    at = if buffer[probe] <= story { probe } else { at }
  }

  buffer[at] == story
}

simd fn TagList.decode(self, block: Block, edit buffer: Buffer) {
  interpolative.decode(
    @bytes[block.code..],
    block.first,
    block.last,
    block.size,
    edit buffer,
    proof_only([]),
  ) catch _ {
    panic("a shelf stores each block whole, and pads the last")
  }
}

fn Block.is_run(self) -> Bool { Int(@last) - Int(@first) + 1 == @size }
