// What it means for a shelf's bytes to have a list, and why later writes don't disturb it.

part of tag_lists

spec fn are_cuts(cuts: [Int], size: Int) -> Bool {
  cuts.size > 0
    and cuts[0] == 0
    and cuts[cuts.size - 1] == size
    and is_rising(cuts)
    and every cut in cuts { 0 <= cut <= size }
}

pub spec fn Contents.is_valid(self) -> Bool {
  is_rising(@stories) and are_cuts(@cuts, @stories.size)
}

pub spec fn Contents.block(self, number: Int) -> [u32] {
  if 0 <= number < @cuts.size - 1 and 0 <= @cuts[number] <= @cuts[number + 1] <= @stories.size {
    @stories[@cuts[number]..@cuts[number + 1]]
  } else {
    []
  }
}

spec fn is_run(block: [u32]) -> Bool {
  block.size > 0 and block[block.size - 1] - block[0] == block.size - 1
}

spec fn number_at(bytes: [u8], at: Int) -> Int {
  if at < 0 or at + 4 > bytes.size { return 0 }
  bytes[at] + 0x100 * bytes[at + 1] + 0x1_0000 * bytes[at + 2] + 0x100_0000 * bytes[at + 3]
}

spec data Header { first: Int, last: Int, size: Int, code: Int }

spec fn long_header(bytes: [u8], at: Int, code: Int) -> Header {
  Header {
    first: number_at(bytes, at),
    last: number_at(bytes, at + 4),
    size: number_at(bytes, at + 8),
    code: code + number_at(bytes, at + 12),
  }
}

spec fn header_of(bytes: [u8], start: Int, number: Int) -> Header {
  require 0 <= start < bytes.size

  size = bytes[start]
  if size == long_list {
    code = start + 5 + block_bytes * number_at(bytes, start + 1)
    return long_header(bytes, start + 5 + block_bytes * number, code)
  }

  last = number_at(bytes, if size == 1 { start + 1 } else { start + 5 })
  Header { first: number_at(bytes, start + 1), last, size, code: start + 9 }
}

spec fn has_code(bytes: [u8], end: Int, code: Int, block: [u32]) -> Bool {
  is_run(block)
    or is_block(block)
      and 0 <= code
      and code + code_of(block).size <= end <= bytes.size
      and every at, byte in code_of(block) { bytes[code + at] == byte }
}

spec fn has_block(bytes: [u8], end: Int, header: Header, block: [u32]) -> Bool {
  0 < header.size == block.size
    and header.first == block[0]
    and header.last == block[block.size - 1]
    and has_code(bytes, end, header.code, block)
}

// Whether the list is at `start`, and takes no byte from `end` on.
spec fn is_stored(bytes: [u8], end: Int, start: Int, list: Contents) -> Bool {
  if not (0 <= start < end <= bytes.size and list.is_valid()) { return false }
  size = bytes[start]
  count = if size == long_list { number_at(bytes, start + 1) } else { Int(size > 0) }
  headers = if size == long_list { 4 + block_bytes * count } else { 4 * min(size, 2) }
  count == list.cuts.size - 1 and start + 1 + headers <= end and every number in 0..count {
    has_block(bytes, end, header_of(bytes, start, number), list.block(number))
  }
}

// Whether only the code's size has changed, and bytes have been added.
spec fn Shelf.extends(self, before: Shelf) -> Bool {
  @starts == before.starts
    and identical(@contents, before.contents)
    and before.bytes.is_prefix_of(@bytes)
}

proof fn block_stays(before: [u8], after: [u8], at: Int, code: Int, block: [u32]) {
  require 0 <= at, at + block_bytes <= code <= before.size <= after.size
  require every byte in at..at + block_bytes { after[byte] == before[byte] }
  require every byte in code..before.size { after[byte] == before[byte] }
  require has_block(before, before.size, long_header(before, at, code), block)

  claim has_block(after, after.size, long_header(after, at, code), block)
}

proof fn all_stay_stored(before: [u8], after: [u8], end: Int, starts: [Int], lists: [Contents]) {
  require starts.size == lists.size, before.is_prefix_of(after), before.size <= end <= after.size
  require every at, list in lists { is_stored(before, before.size, starts[at], list) }

  claim every at, list in lists { is_stored(after, end, starts[at], list) }
}

proof fn run_counts_up(block: Block) {
  require block.is_described(), is_run(block.stories)

  claim every at, story in block.stories { story == block.first + at } by {
    rises_by_steps(block.stories, 0, at)
  }
}

// `stories` starts with those of `all[..next]` that are listed, and is untouched from `next` on.
spec fn is_sifted(all: [u32], listed: [u32], stories: [u32], kept: Int, next: Int) -> Bool {
  0 <= kept <= next <= all.size == stories.size
    and (every at in next..all.size { stories[at] == all[at] })
    and stories[..kept] == all[..next].filter(story => listed.has(story))
}

proof fn listed_in_block(list: Contents, number: Int, story: u32) {
  require list.is_valid(), 0 <= number < list.cuts.size - 1
  require list.stories[list.cuts[number]] <= story <= list.stories[list.cuts[number + 1] - 1]

  claim list.stories.has(story) == list.block(number).has(story)
}
