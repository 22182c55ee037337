// How a tile's stories are made up of its words' stories.

part of tiles

// The stories that a word has, if its lowest bit is for the story `first`.
spec fn word_stories(word: u64, first: Int) -> [Int] { lowest_stories(word, first, 64) }

// Those in the word's lowest `width` bits.
spec fn lowest_stories(word: u64, first: Int, width: Int) -> [Int] {
  range_list(first, first + width).filter(story => has_bit(word, story - first))
}

// The stories in the first few words of a tile.
spec fn first_stories(tile: Tile, index: Int, words: Int) -> [Int] {
  range_list(index * tile_size, index * tile_size + 64 * words).filter(story => holds(tile, story))
}

proof fn one_more_word(tile: Tile, index: Int, at: Int) {
  require index >= 0, 0 <= at < tile_words

  spec first = index * tile_size + 64 * at
  claim first_stories(tile, index, at + 1)
    == first_stories(tile, index, at) + word_stories(tile[at], first)

  range_list_join(index * tile_size, first, first + 64)
}

proof fn lowest_size(word: u64, first: Int, width: Int) {
  require 0 <= width < 64
  decreases width

  claim lowest_stories(word, first, width).size == (word & ((u64(1) << width) - 1)).count_ones()

  if width > 0 {
    lowest_size(word, first, width - 1)
    one_more_bit(word, width - 1)
  }
}

proof fn one_more_bit(word: u64, bit: Int) {
  require 0 <= bit < 63

  claim (word & ((u64(1) << (bit + 1)) - 1)).count_ones()
    == (word & ((u64(1) << bit) - 1)).count_ones() + Int(has_bit(word, bit))
}

proof fn word_size(word: u64, first: Int) {
  claim word_stories(word, first).size == word.count_ones()

  lowest_size(word, first, 63)
  prove word.count_ones() == (word & ((u64(1) << 63) - 1)).count_ones() + Int(has_bit(word, 63))
}

proof fn no_stories(first: Int) { claim word_stories(0, first) == [] }

proof fn empty_words(tile: Tile, index: Int, start: Int, end: Int) {
  require index >= 0, 0 <= start <= end <= tile_words, every at in start..end { tile[at] == 0 }
  decreases end

  claim first_stories(tile, index, end) == first_stories(tile, index, start)

  if start < end {
    empty_words(tile, index, start, end - 1)
    one_more_word(tile, index, end - 1)
    no_stories(index * tile_size + 64 * (end - 1))
  }
}

// Clearing a word's lowest bit takes its first story away.
proof fn without_lowest(word: u64, first: Int) {
  require word != 0

  spec rest = word & (word -% 1)
  spec lowest = first + word.trailing_zeros()
  claim word_stories(word, first) == [lowest] + word_stories(rest, first)

  prove every bit in 0..64 {
    has_bit(rest, bit) == (has_bit(word, bit) and bit != word.trailing_zeros())
  }

  prove every bit in 0..word.trailing_zeros() { not has_bit(word, bit) }
  prove has_bit(word, word.trailing_zeros())
  prove every width in 0..65 {
    lowest_stories(word, first, width)
        == if first + width <= lowest { [] } else { [lowest] + lowest_stories(rest, first, width) }
      and (first + width > lowest + 1 or lowest_stories(rest, first, width) == [])
  }
}

// A byte's stories come after those of the bytes below it.
proof fn one_more_byte(word: u64, first: Int, byte: Int) {
  require 0 <= byte < 8

  spec bits = u64(u8.wrap(word >> (8 * byte)))
  claim lowest_stories(word, first, 8 * byte + 8)
    == lowest_stories(word, first, 8 * byte) + lowest_stories(bits, first + 8 * byte, 8)

  range_list_join(first, first + 8 * byte, first + 8 * byte + 8)
  filter_same(
    range_list(first + 8 * byte, first + 8 * byte + 8),
    story => has_bit(word, story - first),
    story => has_bit(bits, story - (first + 8 * byte)),
  )
}

proof fn table_lists_bits(byte: u8, first: Int) {
  spec stories = lowest_stories(byte, first, 8)
  claim stories.size <= 8
  claim every lane in 0..stories.size {
    stories[lane] == first + bits_of_byte[byte][lane] and bits_of_byte[byte][lane] < 8
  }

  prove every bit in 0..8 {
    if has_bit(byte, bit) {
      bits_of_byte[byte][(u64(byte) & ((u64(1) << bit) - 1)).count_ones()] == bit
    }
  }

  prove every width in 0..9 {
    lowest_stories(byte, first, width).size <= width
      and every lane, story in lowest_stories(byte, first, width) {
        story == first + bits_of_byte[byte][lane] and story < first + 8
      }
  } by {
    if width > 0 { lowest_size(byte, first, width - 1) }
  }
}

proof fn first_size(tile: Tile, index: Int, words: Int) {
  require index >= 0, 0 <= words <= tile_words
  decreases words

  claim first_stories(tile, index, words).size == tile[..words].sum(word => word.count_ones())

  if words > 0 {
    first_size(tile, index, words - 1)
    one_more_word(tile, index, words - 1)
    word_size(tile[words - 1], index * tile_size + 64 * (words - 1))
  }
}

// Counting a tile's bits counts its stories.
pub proof fn size_is_count(tile: Tile, index: Int) {
  require index >= 0

  claim stories_of(tile, index).size == size_of(tile)

  first_size(tile, index, tile_words)
}

proof fn first_shared(tile: Tile, other: Tile, index: Int, words: Int) {
  require index >= 0, 0 <= words <= tile_words
  decreases words

  claim first_stories(tile, index, words).count(story => holds(other, story))
    == size_of_both(tile, other, words)

  if words > 0 {
    spec at = words - 1
    spec first = index * tile_size + 64 * at
    first_shared(tile, other, index, at)
    one_more_word(tile, index, at)
    word_size(tile[at] & other[at], first)
    prove every story in first..first + 64 {
      has_bit(tile[at] & other[at], story - first)
        == (has_bit(tile[at], story - first) and holds(other, story))
    }

    prove word_stories(tile[at], first).count(story => holds(other, story))
      == word_stories(tile[at] & other[at], first).size
  }
}

// Counting the bits that two tiles share counts the stories that they share.
pub proof fn shared_is_count(tile: Tile, other: Tile, index: Int) {
  require index >= 0

  claim stories_of(tile, index).count(story => holds(other, story))
    == size_of_both(tile, other, tile_words)

  first_shared(tile, other, index, tile_words)
}

// A tile's stories are those in its range whose bits are set, in rising order.
pub proof fn stories_are_held(tile: Tile, index: Int) {
  require index >= 0

  spec stories = stories_of(tile, index)
  claim is_rising(stories)
  claim every story in stories {
    story >= 0 and story / tile_size == index and holds(tile, story)
  }

  claim every story: u32 {
    stories.has(story) == (story / tile_size == index and holds(tile, story))
  }

  filtered_range(index * tile_size, index * tile_size + tile_size, story => holds(tile, story))
}

// Whether the squares of this width have been transposed, but not yet the bits within each.
spec fn is_transposed(words: [u64; 64], before: [u64; 64], width: Int) -> Bool {
  opaque

  require width > 0

  every i in 0..64 {
    every j in 0..64 {
      has_bit(words[i], j) == bit_at(before, source(i, j, width), source(j, i, width))
    }
  }
}

spec fn bit_at(words: [u64; 64], i: Int, j: Int) -> Bool { 0 <= i < 64 and has_bit(words[i], j) }

// The row that the bit in row i and column j started in. For the column, swap i and j.
spec fn source(i: Int, j: Int, width: Int) -> Int {
  opaque

  require width > 0

  j - j % width + i % width
}

// The row that it was in before the blocks of this width were swapped.
spec fn last_source(i: Int, j: Int, width: Int) -> Int {
  require width > 0

  i + width * (j / width % 2 - i / width % 2)
}

proof fn sources_compose(i: Int, j: Int, width: Int) {
  require 0 <= i < 64, 0 <= j < 64, is_width(width)

  claim 0 <= last_source(i, j, width) < 64
  claim source(last_source(i, j, width), last_source(j, i, width), 2 * width)
    == source(i, j, width) by bits
}

spec fn is_width(width: Int) -> Bool {
  width == 1 or width == 2 or width == 4 or width == 8 or width == 16 or width == 32
}

proof fn one_more_level(first: [u64; 64], before: [u64; 64], words: [u64; 64], width: Int) {
  require is_width(width), is_transposed(before, first, 2 * width)
  require every at in 0..64 { is_swapped(words[at], before, at, width) }

  claim is_transposed(words, first, width)

  prove every i in 0..64 {
    every j in 0..64 {
      has_bit(words[i], j) == bit_at(first, source(i, j, width), source(j, i, width))
    }
  } by {
    sources_compose(i, j, width)
    sources_compose(j, i, width)
  }
}

proof fn ends_of_transposing(words: [u64; 64], before: [u64; 64]) {
  claim is_transposed(before, before, 64)
  claim if is_transposed(words, before, 1) {
    every i in 0..64 {
      every j in 0..64 { has_bit(words[i], j) == has_bit(before[j], i) }
    }
  }

  unfold is_transposed(words, before, 1)
}

spec fn are_low_halves(word: u64, width: Int) -> Bool {
  width == 32 and word == 0x0000_0000_ffff_ffff
    or width == 16 and word == 0x0000_ffff_0000_ffff
    or width == 8 and word == 0x00ff_00ff_00ff_00ff
    or width == 4 and word == 0x0f0f_0f0f_0f0f_0f0f
    or width == 2 and word == 0x3333_3333_3333_3333
    or width == 1 and word == 0x5555_5555_5555_5555
}

// Whether a word has swapped half of its bits with the word that's `width` away.
spec fn is_swapped(word: u64, before: [u64; 64], at: Int, width: Int) -> Bool {
  require 0 <= at < 64, width > 0

  every bit in 0..64 {
    has_bit(word, bit)
      == if at / width % 2 == bit / width % 2 {
        has_bit(before[at], bit)
      } else if at / width % 2 == 0 {
        has_bit(before.get(at + width) else 0, bit - width)
      } else {
        has_bit(before.get(at - width) else 0, bit + width)
      }
  }
}

proof fn halves_swap(upper: u64, lower: u64, low_halves: u64, width: Int) {
  require are_low_halves(low_halves, width)

  spec change = ((upper >> width) ^ lower) & low_halves
  claim every bit in 0..64 {
    has_bit(upper ^ (change <<% width), bit)
      == if bit / width % 2 == 0 { has_bit(upper, bit) } else { has_bit(lower, bit - width) }
  } by {
    cases width == 1, width == 2, width == 4, width == 8, width == 16
  }

  claim every bit in 0..64 {
    has_bit(lower ^ change, bit)
      == if bit / width % 2 == 1 { has_bit(lower, bit) } else { has_bit(upper, bit + width) }
  } by {
    cases width == 1, width == 2, width == 4, width == 8, width == 16
  }
}
