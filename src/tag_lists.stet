// The coded story lists of all the tags.
//
// A list is cut into blocks. Each has a header with its first and last story, so a query can tell
// without decoding it whether it matters. A block is either a run of consecutive stories, which can
// be any length and has no code, or up to 128 stories in interpolative code.
//
// Most lists are short, with one block at most. Such a list is a byte for its size, its first
// story, its last story if that's another, and its code. A long one is `long_list`, its number of
// blocks, their headers and their code. Numbers take four bytes, lowest first.

part proofs/tag_lists

import ./interpolative { Buffer, code_of, is_block, max_block_size, padding }
import ./sequences { is_rising, rises_by_steps }

const long_list = 255
const block_bytes = 16
const start_bytes = 8

// `code` is where the block's code starts in its shelf.
pub data Block { first: u32, last: u32, size: u32, code: Size, stories: ProofOnly<List<u32>> }

// What a list was made from. Block n has the stories from `cuts[n]` up to `cuts[n + 1]`.
pub spec data Contents { stories: List<u32>, cuts: List<Int> }

// Some of the lists, end to end, so that one thread can make them.
pub type Shelf {
  starts: List<Size> = [],
  bytes: List<u8> = [],
  entries: Size = 0,
  code_bytes: Size = 0,
  contents: ProofOnly<List<Contents>> = proof_only([]),
}

// The lists that were added.
pub spec fn Shelf.lists(self) -> [List<u32>] { @contents.map(list => list.stories) }

// Whether the bytes have all of those lists, and then at least this many more.
pub spec fn Shelf.is_intact(self, spare: Int) -> Bool {
  @starts.size == @contents.size
    and spare <= @bytes.size
    and every at, list in @contents { is_stored(@bytes, @bytes.size - spare, @starts[at], list) }
}

pub fn Shelf.new() -> Shelf {
  claim result.is_intact(0) and result.lists() == []

  Shelf {}
}

// Call this after the last `add`.
pub fn Shelf.finish(edit self) {
  proved require @is_intact(0)

  claim @is_intact(padding) and @lists() == (old self).lists()

  @bytes.grow_by(padding, 0)
  @bytes.shrink_to_fit()
  @starts.shrink_to_fit()
}

pub inline fn Shelf.add(edit self, stories: [u32]) {
  proved require @is_intact(0), is_rising(stories)

  claim @is_intact(0) and @lists() == (old self).lists() + [stories]

  start = @bytes.size
  spec before = @bytes
  cuts = if stories.size > max_block_size { @add_long(stories) } else { @add_short(stories) }
  proof all_stay_stored(before, @bytes, @bytes.size, @starts, @contents)
  @starts.push(start)
  @entries += stories.size
  @contents = proof_only(@contents + [Contents { stories, cuts }])
}

// Like `add_long`, this returns where it cut the list.
inline fn Shelf.add_short(edit self, stories: [u32]) -> ProofOnly<List<Int>> {
  proved require stories.size <= max_block_size, is_rising(stories)

  claim @extends(old self)
  claim is_stored(@bytes, @bytes.size, old @bytes.size, Contents { stories, cuts: result })

  @bytes.push(u8(stories.size))
  if stories.size > 0 { @bytes.put_le32(stories[0]) }
  if stories.size > 1 { @bytes.put_le32(stories[stories.size - 1]) }
  proof if stories.size == 2 { interpolative.pair_has_no_code(stories) }
  if stories.size > 2 { @add_code(stories) }
  proof_only(if stories.size == 0 { [0] } else { [0, stories.size] })
}

fn Shelf.add_long(edit self, stories: [u32]) -> ProofOnly<List<Int>> {
  proved require is_rising(stories)

  claim @extends(old self)
  claim is_stored(@bytes, @bytes.size, old @bytes.size, Contents { stories, cuts: result })

  cuts = cuts_of(stories)
  count = cuts.size - 1
  spec list = Contents { stories, cuts }
  spec start = @bytes.size
  @bytes.push(long_list)
  @bytes.put_le32(u32(count))
  headers = @bytes.size
  @bytes.grow_by(count * block_bytes, 0)
  code = @bytes.size
  for at in 0..count {
    invariant @extends(old self) and @bytes.size >= code
    invariant @bytes[start] == long_list and number_at(@bytes, start + 1) == count
    invariant every done in 0..at {
      has_block(
        @bytes,
        @bytes.size,
        long_header(@bytes, headers + done * block_bytes, code),
        list.block(done),
      )
    }

    block = stories[cuts[at]..cuts[at + 1]]
    spec before = @bytes
    header = headers + at * block_bytes
    store_header(edit @bytes, header, block, u32(@bytes.size - code))
    @add_code(block)
    prove every done in 0..at {
      has_block(
        @bytes,
        @bytes.size,
        long_header(@bytes, headers + done * block_bytes, code),
        list.block(done),
      )
    } by {
      block_stays(before, @bytes, headers + done * block_bytes, code, list.block(done))
    }
  }

  proof_only(cuts)
}

inline fn store_header(edit bytes: [u8], at: Int, block: [u32], code: u32) {
  claim 0 <= at and at + block_bytes <= bytes.size
  claim every other in 0..bytes.size {
    at <= other < at + block_bytes or bytes[other] == (old bytes)[other]
  }

  claim block.size > 0
    and number_at(bytes, at) == block[0]
    and number_at(bytes, at + 4) == block[block.size - 1]
  claim number_at(bytes, at + 8) == block.size and number_at(bytes, at + 12) == code

  bytes.store_le32(at, block[0])
  bytes.store_le32(at + 4, block[block.size - 1])
  bytes.store_le32(at + 8, u32(block.size))
  bytes.store_le32(at + 12, code)
}

fn Shelf.add_code(edit self, block: [u32]) {
  proved require is_rising(block), block.size <= max_block_size or is_run(block)

  claim @extends(old self) and has_code(@bytes, @bytes.size, old @bytes.size, block)

  if block[block.size - 1] - block[0] == block.size - 1 { return }

  start = @bytes.size
  interpolative.encode(block, edit @bytes)
  @code_bytes += @bytes.size - start
}

// Returns where each block starts, and then the list's size.
fn cuts_of(stories: [u32]) -> List<Int> {
  claim are_cuts(result, stories.size)
  claim every at in 1..result.size {
    result[at] - result[at - 1] <= max_block_size or is_run(stories[result[at - 1]..result[at]])
  }

  var cuts: List<Int> = [0], done = 0
  while done < stories.size {
    done += next_block_size(stories[done..])
    cuts.push(done)
  }

  cuts
}

// Returns a full block's worth of stories, or more if they begin with a longer run.
fn next_block_size(stories: [u32]) -> Size {
  claim min(1, stories.size) <= result <= stories.size
  claim result <= max_block_size or stories[result - 1] - stories[0] == result - 1

  var run = 1
  while run < stories.size and stories[run] == stories[run - 1] + 1 {
    invariant run >= 1
      and (run == 1 or run <= stories.size and stories[run - 1] - stories[0] == run - 1)

    run += 1
  }

  min(max(run, max_block_size), stories.size)
}

// With n shelves, tag t's list is number t / n on shelf t % n.
pub type TagLists { shelves: List<Shelf> }
  claim every shelf in @shelves { shelf.is_intact(padding) }

// The stories that were stored for a tag.
pub spec fn TagLists.stories_of(self, tag: Int) -> [u32] { stored_for(@shelves, tag) }

pub spec fn stored_for(shelves: [Shelf], tag: Int) -> [u32] {
  if tag < 0 or shelves.size == 0 { return [] }
  shelves[tag % shelves.size].lists().get(tag / shelves.size) else []
}

pub fn TagLists.of(take shelves: List<Shelf>) -> TagLists {
  proved require every shelf in shelves { shelf.is_intact(padding) }

  claim every tag: u32 { result.stories_of(tag) == stored_for(shelves, tag) }

  TagLists { shelves }
}

pub fn TagLists.entries(self) -> Size { @shelves.sum(shelf => shelf.entries) }

pub fn TagLists.code_bytes(self) -> Size { @shelves.sum(shelf => shelf.code_bytes) }

pub fn TagLists.header_bytes(self) -> Size {
  @shelves.sum(shelf => shelf.starts.size * start_bytes + shelf.bytes.size - padding)
    - @code_bytes()
}

// One tag's list.
pub type TagList { bytes: [u8], start: Size, pub readonly contents: ProofOnly<Contents> }
  claim is_stored(@bytes, @bytes.size - padding, @start, @contents)

pub inline fn TagLists.list(self, tag: u32) -> TagList {
  claim result.contents.stories == @stories_of(tag)

  shelf = @shelves[tag % u32(@shelves.size)]
  number = tag / u32(@shelves.size)
  start = shelf.starts[number]
  TagList { bytes: shelf.bytes, start, contents: proof_only(shelf.contents[number]) }
}

pub inline fn TagList.prefetch(self) { @bytes.prefetch(@start) }

pub inline fn TagList.block_count(self) -> Size {
  claim result == @contents.cuts.size - 1 and @contents.is_valid()

  size = @bytes[@start]
  if size == long_list { @bytes.load_le32(@start + 1) } else { Int(size > 0) }
}

pub inline fn TagList.block(self, number: Int) -> Block {
  proved require 0 <= number < @contents.cuts.size - 1

  claim result.stories == @contents.block(number) and @has(result) and result.is_described()

  stories: ProofOnly<List<u32>> = proof_only(@contents.block(number))
  size = @bytes[@start]
  at = @start + 1
  if size != long_list {
    last = @bytes.load_le32(if size == 1 { at } else { at + 4 })
    return Block { first: @bytes.load_le32(at), last, size, code: at + 8, stories }
  }

  header = at + 4 + block_bytes * number
  Block {
    first: @bytes.load_le32(header),
    last: @bytes.load_le32(header + 4),
    size: @bytes.load_le32(header + 8),
    code: at + 4 + block_bytes * Int(@bytes.load_le32(at)) + @bytes.load_le32(header + 12),
    stories,
  }
}

// Whether this is one of the list's blocks.
pub spec fn TagList.has(self, block: Block) -> Bool {
  block.is_described() and has_code(@bytes, @bytes.size - padding, block.code, block.stories)
}

pub spec fn Block.is_described(self) -> Bool {
  0 < @size == @stories.size
    and @first == @stories[0]
    and @last == @stories[@size - 1]
    and is_rising(@stories)
}

// Visits the stories of one of the list's blocks, in rising order.
pub inline fn TagList.each_story(self, block: Block, edit buffer: Buffer, visit: fn(u32)) {
  proved require @has(block)

  if block.is_run() {
    proof run_counts_up(block)
    for at in 0..block.size { visit(block.first + at) }
  } else {
    @decode(block, edit buffer)
    for story in buffer[..block.size] { visit(story) }
  }
}

pub fn TagList.stories(self) -> List<u32> {
  // A list reads back just as it was stored.
  claim result == @contents.stories and is_rising(result)

  var stories = List<u32>(), buffer = interpolative.empty_buffer()
  for number in 0..@block_count() {
    invariant stories == @contents.stories[..@contents.cuts[number]]

    block = @block(number)
    spec before = stories
    spec var done = 0
    @each_story(block, edit buffer, story => {
      invariant 0 <= done <= block.size and stories == before + block.stories[..done]

      stories.push(story)
      spec done += 1
    })
  }

  stories
}

// Keeps those of the stories that are in the list. It skips every block whose range has none of
// them.
pub fn TagList.keep_listed(self, edit stories: List<u32>) {
  proved require is_rising(stories)

  claim stories == (old stories).filter(story => @contents.stories.has(story))

  spec all = stories
  spec listed = @contents.stories
  var buffer = interpolative.empty_buffer(), next = 0, kept = 0
  for number in 0..@block_count() {
    invariant is_sifted(all, listed, stories, kept, next)
    invariant next == all.size or number == 0 or all[next] > listed[@contents.cuts[number] - 1]

    block = @block(number)
    while next < stories.size and stories[next] < block.first {
      invariant is_sifted(all, listed, stories, kept, next)

      prove not listed.has(all[next])
      next += 1
    }

    if next == stories.size or stories[next] > block.last { continue }

    is_run = block.is_run()
    if not is_run { @decode(block, edit buffer) }
    while next < stories.size and stories[next] <= block.last {
      story = stories[next]
      proof listed_in_block(@contents, number, story)
      proof if is_run {
        run_counts_up(block)
        prove block.stories[story - block.first] == story
      }

      stories[kept] = story
      kept += Int(is_run or has(buffer, block.size, story))
      next += 1
    }
  }

  prove every story in all[next..] { not listed.has(story) }
  stories.truncate(kept)
}

// A binary search of `buffer[..size]` that doesn't branch on the numbers.
inline fn has(buffer: Buffer, size: Size, story: u32) -> Bool {
  proved require 1 <= size <= max_block_size, is_rising(buffer[..size])

  claim result == buffer[..size].has(story)

  var at = 0
  for level in reverse 0..7 {
    invariant 0 <= at < size and (at == 0 or buffer[at] <= story)

    probe = min(at + (1 << level), size - 1)
    at = if buffer[probe] <= story { probe } else { at }
  }

  buffer[at] == story
}

simd fn TagList.decode(self, block: Block, edit buffer: Buffer) {
  proved require @has(block), not is_run(block.stories)

  claim block.size <= max_block_size and buffer[..block.size] == block.stories

  interpolative.decode(
    @bytes[block.code..],
    block.first,
    block.last,
    block.size,
    edit buffer,
    block.stories,
  ) catch _ {
    panic("a shelf stores each block whole, and pads the last")
  }
}

fn Block.is_run(self) -> Bool { Int(@last) - Int(@first) + 1 == @size }
