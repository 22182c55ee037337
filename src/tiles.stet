// A tile has a bit for each of 4,096 stories in a row. Bitmaps are made of them.

part proofs/tiles

import masks
import ./sequences { filtered_range, is_rising }

pub const tile_words = 64
pub const tile_size = 64 * tile_words

pub type Tile = [u64; tile_words]

pub const empty_tile: Tile = [0; tile_words]

// Whether a story's bit is set, if this is the tile that has room for it.
pub spec fn holds(tile: Tile, story: Int) -> Bool {
  story >= 0 and has_bit(tile[story / 64 % tile_words], story % 64)
}

// Whether a bit is set, in a list of tiles that starts with the one whose index is `start`.
pub spec fn is_marked(found: [Tile], start: Int, bit: Int) -> Bool {
  0 <= bit / tile_size - start < found.size and holds(found[bit / tile_size - start], bit)
}

// The stories in the tile with this index, in rising order.
pub spec fn stories_of(tile: Tile, index: Int) -> [Int] {
  opaque

  range_list(index * tile_size, index * tile_size + tile_size).filter(story => holds(tile, story))
}

pub spec fn size_of(tile: Tile) -> Int {
  opaque

  tile.sum(word => word.count_ones())
}

// How many bits two tiles share, in their first few words.
pub spec fn size_of_both(tile: Tile, other: Tile, words: Int) -> Int {
  require 0 <= words <= tile_words

  range_list(0, words).sum(at => (tile[at] & other[at]).count_ones())
}

// Returns a tile with all of an archive's stories that it has room for.
pub inline fn full(index: Int, story_count: Size) -> Tile {
  claim every story: u32 {
    if story / tile_size == index { holds(result, story) == (story < story_count) }
  }

  var tile = [u64.max_value(); tile_words]
  size = story_count - index * tile_size
  if size < tile_size {
    tile[size / 64] = (u64(1) << (size % 64)) - 1
    tile[size / 64 + 1..].fill(0)
  }

  tile
}

pub inline fn count(tile: Tile) -> Size {
  claim result == size_of(tile)

  var total = u64(0)
  for at in 0..tile_words { total += u64(tile[at].count_ones()) }
  Size(total)
}

pub inline fn count_both(tile: Tile, other: Tile) -> Size {
  claim result == size_of_both(tile, other, tile_words)

  var total = u64(0)
  for at in 0..tile_words { total += u64((tile[at] & other[at]).count_ones()) }

  Size(total)
}

pub inline fn keep_only(edit tile: Tile, other: Tile) {
  claim every story: u32 {
    holds(tile, story) == (holds(old tile, story) and holds(other, story))
  }

  for at in 0..tile_words { tile[at] &= other[at] }
}

pub inline fn remove_all(edit tile: Tile, other: Tile) {
  claim every story: u32 {
    holds(tile, story) == (holds(old tile, story) and not holds(other, story))
  }

  for at in 0..tile_words { tile[at] &= ~other[at] }
}

pub inline fn flip(edit tile: Tile, other: Tile) {
  claim every story: u32 {
    holds(tile, story) == (holds(old tile, story) != holds(other, story))
  }

  for at in 0..tile_words { tile[at] ^= other[at] }
}

pub inline fn remove(edit tile: Tile, story: u32) {
  claim every other: u32 {
    if other / tile_size == story / tile_size {
      holds(tile, other) == (holds(old tile, other) and other != story)
    }
  }

  tile[story / 64 % tile_words] &= ~(u64(1) << (story % 64))
}

pub inline fn flip_one(edit tile: Tile, story: u32) {
  claim every other: u32 {
    if other / tile_size == story / tile_size {
      holds(tile, other) == (holds(old tile, other) != (other == story))
    }
  }

  tile[story / 64 % tile_words] ^= u64(1) << (story % 64)
}

// `members` writes up to eight numbers past its answer.
pub type Members = [u32; tile_size + 8]

pub const no_members: Members = [0; tile_size + 8]

// Starts the buffer with the stories in the tile with this index, in rising order, and returns how
// many there are.
//
// It takes several from a word before it asks whether there were that many, since the processor
// can't predict the answer.
pub inline fn members(tile: Tile, index: Int, edit buffer: Members) -> Size {
  proved require index >= 0

  claim result <= buffer.size and buffer[..result] == stories_of(tile, index)

  size = count(tile)
  if size < tile_words {
    few_members(tile, index, edit buffer)
  } else if size < 2 * tile_words {
    members_by<4>(tile, index, edit buffer)
  } else if size < 5 * tile_words {
    members_by<8>(tile, index, edit buffer)
  } else {
    members_by_byte(tile, index, edit buffer)
  }
}

inline fn few_members(tile: Tile, index: Int, edit buffer: Members) -> Size {
  proved require index >= 0

  claim result <= buffer.size and buffer[..result] == stories_of(tile, index)

  var in_use = masks.bitmask_x64(at => tile[at] != 0), size = 0
  spec var done = 0
  while in_use != 0 {
    invariant every word in 0..64 { has_bit(in_use, word) == (word >= done and tile[word] != 0) }
    invariant 0 <= size <= buffer.size and buffer[..size] == first_stories(tile, index, done)

    at = in_use.trailing_zeros()
    proof empty_words(tile, index, done, at)
    proof one_more_word(tile, index, at)

    spec done = at + 1
    size = add_word<3>(tile[at], u32(index * tile_size + 64 * at), size, edit buffer)
    in_use &= in_use - 1
  }

  proof empty_words(tile, index, done, tile_words)
  size
}

// The positions of each byte's set bits, followed by zeros.
const bits_of_byte: List<[u8; 8]> = List.filled_by(256, byte => {
  var bits = [u8(0); 8], size = 0
  for bit in 0..8 {
    if (byte >> bit) & 1 == 1 {
      bits[size] = u8(bit)
      size += 1
    }
  }

  bits
})

inline fn members_by_byte(tile: Tile, index: Int, edit buffer: Members) -> Size {
  proved require index >= 0

  claim result <= buffer.size and buffer[..result] == stories_of(tile, index)

  var size = 0
  for at, word in tile {
    invariant 0 <= size <= buffer.size and buffer[..size] == first_stories(tile, index, at)

    first = u32(index * tile_size + 64 * at)
    proof one_more_word(tile, index, at)
    proof word_size(word, first)
    edit out = buffer[size..size + 72]
    for byte in 0..8 {
      spec done = lowest_stories(word, first, 8 * byte)

      invariant done.size <= 8 * byte and out[..done.size] == done

      proof lowest_size(word, first, 8 * byte)
      proof one_more_byte(word, first, byte)
      proof table_lists_bits(u8.wrap(word >> (8 * byte)), first + 8 * byte)
      next = (word & ((u64(1) << (8 * byte)) - 1)).count_ones()
      bits = bits_of_byte[u8.wrap(word >> (8 * byte))]
      var stories = [u32(0); 8]
      for lane in 0..8 { stories[lane] = first | u32(8 * byte) | u32(bits[lane]) }
      spec added = lowest_stories(u64(u8.wrap(word >> (8 * byte))), first + 8 * byte, 8)
      prove every lane in 0..added.size { stories[lane] == added[lane] } by {
        prove bits[lane] < 8
        prove first | u32(8 * byte) | u32(bits[lane]) == first + 8 * byte + bits[lane]
      }

      out[next..next + 8].copy_from(stories)
    }

    prove out[..word.count_ones()] == word_stories(word, first)
    size += word.count_ones()
  }

  size
}

inline fn members_by<step>(tile: Tile, index: Int, edit buffer: Members) -> Size {
  proved require index >= 0

  claim result <= buffer.size and buffer[..result] == stories_of(tile, index)

  var size = 0
  for at, word in tile {
    invariant 0 <= size <= buffer.size and buffer[..size] == first_stories(tile, index, at)

    proof one_more_word(tile, index, at)
    size = add_word<step>(word, u32(index * tile_size + 64 * at), size, edit buffer)
  }

  size
}

// Adds a word's stories after `buffer[..size]`, and returns the new size.
inline fn add_word<step>(word: u64, first: u32, size: Size, edit buffer: Members) -> Size {
  proved require first % 64 == 0, size <= buffer.size

  claim result <= buffer.size
    and buffer[..result] == (old buffer)[..size] + word_stories(word, first)

  spec stories = word_stories(word, first)
  proof word_size(word, first)
  proof no_stories(first)
  var rest = word, next = size
  loop {
    invariant buffer[..next] == (old buffer)[..size] + stories[..next - size]

    edit out = buffer[next..next + step]
    for lane in 0..step {
      invariant word_stories(rest, first) == stories[min(next - size + lane, stories.size)..]
      invariant every done in 0..lane {
        next - size + done >= stories.size or out[done] == stories[next - size + done]
      }

      proof if rest != 0 { without_lowest(rest, first) }
      prove if rest != 0 {
        first | u32(rest.trailing_zeros()) == first + rest.trailing_zeros()
      }

      // A lane past the word's last member gets a number that's never read.
      out[lane] = first | u32(rest.trailing_zeros())
      rest &= rest -% 1
    }

    proof if rest != 0 { without_lowest(rest, first) }
    next += step
    if rest == 0 { return size + word.count_ones() }
  }
}

// Makes bit j of word i into bit i of word j.
pub inline fn transpose(edit words: [u64; 64]) {
  claim every i in 0..64 {
    every j in 0..64 { has_bit(words[i], j) == has_bit((old words)[j], i) }
  }

  first: ProofOnly<[u64; 64]> = proof_only(words)
  swap_blocks<32>(edit words, 0x0000_0000_ffff_ffff, first)
  swap_blocks<16>(edit words, 0x0000_ffff_0000_ffff, first)
  swap_blocks<8>(edit words, 0x00ff_00ff_00ff_00ff, first)
  swap_blocks<4>(edit words, 0x0f0f_0f0f_0f0f_0f0f, first)
  swap_blocks<2>(edit words, 0x3333_3333_3333_3333, first)
  swap_blocks<1>(edit words, 0x5555_5555_5555_5555, first)
  proof ends_of_transposing(words, first)
}

inline fn swap_blocks<width>(edit words: [u64; 64], low_halves: u64, first: ProofOnly<[u64; 64]>) {
  proved require are_low_halves(low_halves, width), is_transposed(words, first, 2 * width)

  claim is_transposed(words, first, width)

  for block in 0..32 / width {
    for lane in 0..width {
      invariant every at in 0..64 {
        if at < 2 * width * block or at < 2 * width * (block + 1) and at % width < lane {
          is_swapped(words[at], old words, at, width)
        } else {
          words[at] == (old words)[at]
        }
      }

      at = 2 * width * block + lane
      proof halves_swap(words[at], words[at + width], low_halves, width)
      change = ((words[at] >> width) ^ words[at + width]) & low_halves
      words[at] ^= change << width
      words[at + width] ^= change
      prove is_swapped(words[at], old words, at, width)
        and is_swapped(words[at + width], old words, at + width, width)
    }
  }

  proof one_more_level(first, old words, words, width)
}
