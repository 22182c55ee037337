// Each story's tags, with all those above them, by story number.
//
// The few common tags make up about half of the entries. Each has a bit in every story's mask, and
// a bitmap of the archive. A story's other tags are in a row.

import parallel
import ./broadening { Broadening, is_broadened }
import ./frequent_tags { Frequent, is_record_of }
import ./hierarchy { Hierarchy, Broadener }
import ./rows { Rows, is_relabeled }
import ./sequences { is_distinct, is_rising }
import ./tag_masks { Mask, empty_mask, marks, max_common }
import ./tiles { Tile, empty_tile, holds, tile_size, tile_words }

// A common tag seems, from a sample, to be on this many stories and on one in `least_share`.
const least_common = 128
const least_share = 512
const sample_size = 8192

// The rows are kept in sections of this many stories, so that threads can make them separately.
pub const section_size = 1 << 14

const prefetch_distance = 8

// `common` has the tag of each bit, and `bitmaps` has each one's tiles in turn.
pub type StoryTags {
  pub readonly common: List<u32>,
  pub readonly masks: List<Mask>,
  pub readonly sections: List<Rows>,
  pub readonly tile_count: Size,
  pub readonly bitmaps: List<Tile>,
  pub readonly frequent: List<Frequent> = [],
}
  claim @masks.size <= u32.max_value() and @tile_count == @masks.size.ceil_div(tile_size)
  claim @common.size <= max_common and is_distinct(@common)
  claim are_sections(@sections, @masks.size)
  claim are_bitmaps_of(@bitmaps, @masks, @common.size)
  claim every story, record in @frequent { is_record_of(record, row_in(@sections, story)) }

// Whether a story has the common tag with this bit.
pub spec fn StoryTags.has_common(self, story: Int, bit: Int) -> Bool {
  0 <= story < @masks.size and marks(@masks[story], bit)
}

// A story's other tags.
pub spec fn StoryTags.others(self, story: Int) -> [u32] { row_in(@sections, story) }

// Whether a story has a tag, before `apply_ranks`.
pub spec fn StoryTags.has_tag(self, story: Int, tag: u32) -> Bool {
  if @common.find(tag) is some(bit) { @has_common(story, bit) } else { @others(story).has(tag) }
}

pub spec fn StoryTags.tagged(self, tag: u32) -> [Int] {
  range_list(0, @masks.size).filter(story => @has_tag(story, tag))
}

pub spec fn row_in(sections: [Rows], story: Int) -> [u32] {
  if 0 <= story < sections.size * section_size {
    sections[story / section_size].at(story % section_size)
  } else {
    []
  }
}

spec fn are_sections(sections: [Rows], story_count: Int) -> Bool {
  sections.size == story_count.ceil_div(section_size) and every at, rows in sections {
    rows.is_whole() and rows.size() == min(section_size, story_count - at * section_size)
  }
}

// Whether a story is in one of the bitmaps that lie end to end here.
pub spec fn is_in_bitmap(bitmaps: [Tile], tile_count: Int, bit: Int, story: Int) -> Bool {
  at = bit * tile_count + story / tile_size
  0 <= at < bitmaps.size and holds(bitmaps[at], story)
}

spec fn are_bitmaps_of(bitmaps: [Tile], masks: [Mask], count: Int) -> Bool {
  opaque

  tile_count = masks.size.ceil_div(tile_size)
  every bit in 0..count {
    every story in 0..tile_count * tile_size {
      is_in_bitmap(bitmaps, tile_count, bit, story)
        == (story < masks.size and marks(masks[story], bit))
    }
  }
}

// Story n has the tags `written.row(positions[n])`.
pub fn StoryTags.new(
  take written: Rows,
  positions: [u32],
  hierarchy: Hierarchy,
  tag_count: Size,
) -> StoryTags {
  require positions.size <= u32.max_value()

  claim result.masks.size == positions.size
  claim every story, position in positions {
    is_broadened(
      hierarchy,
      result.common,
      (old written).at(position),
      result.masks[story],
      result.others(story),
    )
  }

  common = common_tags(written, hierarchy, tag_count)
  broadening = Broadening.new(hierarchy, common, tag_count)
  var masks = List.filled(positions.size, empty_mask)
  var sections = List.filled(positions.size.ceil_div(section_size), Rows.new())
  parallel.each_index(sections.size, at => {
    invariant are_sections(sections[..at], min(at * section_size, positions.size))
    invariant every story in 0..min(at * section_size, positions.size) {
      is_broadened(
        hierarchy,
        common,
        written.at(positions[story]),
        masks[story],
        row_in(sections, story),
      )
    }

    stories = positions.chunk_up_to(at, section_size)
    sections[at] =
      broadening.broaden_all(written, stories, edit masks.chunk_up_to(at, section_size))
  })

  _ = take written  // Freeing it now lowers the build's peak.
  bitmaps = bitmaps_of(masks, common.size)
  StoryTags { common, tile_count: positions.size.ceil_div(tile_size), masks, sections, bitmaps }
}

// Returns a bitmap for each of the masks' first few bits.
fn bitmaps_of(masks: [Mask], count: Size) -> List<Tile> {
  require count <= max_common

  claim are_bitmaps_of(result, masks, count)

  tile_count = masks.size.ceil_div(tile_size)
  var bitmaps = List.filled(count * tile_count, empty_tile)
  group_size = 64 * tile_count
  parallel.each_index(count.ceil_div(64), word => {
    invariant every bit in 0..min(64 * word, count) {
      every story in 0..tile_count * tile_size {
        is_in_bitmap(bitmaps, tile_count, bit, story)
          == (story < masks.size and marks(masks[story], bit))
      }
    }

    fill_bitmaps(
      edit bitmaps.chunk_up_to(word, group_size),
      min(64, count - 64 * word),
      masks.size,
      story => masks[story][word],
    )
  })

  bitmaps
}

// Returns the common tags, most used first.
fn common_tags(written: Rows, hierarchy: Hierarchy, tag_count: Size) -> List<u32> {
  claim is_distinct(result) and result.size <= max_common

  if written.size() < least_common { return [] }

  sample = written.sample(min(written.size() / 4, sample_size))
  var counts = List.filled(tag_count, u16(0)), scratch = Broadener.new(tag_count)
  for story in 0..sample.size() {
    size = hierarchy.broaden(sample.row(story), edit scratch)
    for tag in scratch.found[..size] { counts[tag] += 1 }
  }

  least = (max(least_common, written.size() / least_share) * sample.size()).ceil_div(written.size())
  var tags = List<u32>()
  for tag, count in counts {
    invariant is_distinct(tags) and every earlier in tags { earlier < tag }

    if count >= least { tags.push(u32(tag)) }
  }

  tags.sort_by_int(tag => -Int(counts[tag]))
  tags.truncate(max_common)
  tags
}

// Fills `count` bitmaps, of which the n-th has the stories whose word has bit n.
pub simd fn fill_bitmaps(
  edit bitmaps: [Tile],
  count: Size,
  story_count: Size,
  word_of: pure fn(Int) -> u64,
) {
  spec tile_count = story_count.ceil_div(tile_size)
  require count <= 64

  claim every bit in 0..count {
    every story in 0..tile_count * tile_size {
      is_in_bitmap(bitmaps, tile_count, bit, story)
        == (story < story_count and has_bit(word_of(story), bit))
    }
  }

  if count == 0 { return }

  tiles_each = story_count.ceil_div(tile_size)
  for column in 0..tiles_each * tile_words {
    invariant every bit in 0..count {
      every story in 0..64 * column {
        is_in_bitmap(bitmaps, tile_count, bit, story)
          == (story < story_count and has_bit(word_of(story), bit))
      }
    }

    first = 64 * column
    var words = [u64(0); 64]
    for at in 0..(story_count - first).clamp(0, 64) {
      invariant every lane in 0..64 {
        words[lane] == if lane < at { word_of(first + lane) } else { 0 }
      }

      words[at] = word_of(first + at)
    }

    tiles.transpose(edit words)
    store_column(edit bitmaps, tiles_each, column, words[..count])
  }
}

// Stores a word in each bitmap.
inline fn store_column(edit bitmaps: [Tile], tile_count: Size, column: Int, words: [u64]) {
  proved require 0 <= column < tile_count * tile_words

  claim every bit in 0..words.size {
    every story in 0..64 * column + 64 {
      is_in_bitmap(bitmaps, tile_count, bit, story)
        == if story < 64 * column {
          is_in_bitmap(old bitmaps, tile_count, bit, story)
        } else {
          has_bit(words[bit], story - 64 * column)
        }
    }
  }

  for at, word in words {
    invariant every bit in 0..words.size {
      every story in 0..64 * column + 64 {
        is_in_bitmap(bitmaps, tile_count, bit, story)
          == if story < 64 * column or bit >= at {
            is_in_bitmap(old bitmaps, tile_count, bit, story)
          } else {
            has_bit(words[bit], story - 64 * column)
          }
      }
    }

    bitmaps[at * tile_count + column / tile_words][column % tile_words] = word
  }
}

pub proof fn bitmaps_agree(by_story: StoryTags) {
  claim every bit in 0..by_story.common.size {
    every story in 0..by_story.tile_count * tile_size {
      is_in_bitmap(by_story.bitmaps, by_story.tile_count, bit, story)
        == by_story.has_common(story, bit)
    }
  }
}

pub inline fn StoryTags.bitmap(self, bit: Int) -> [Tile] {
  proved require 0 <= bit < @common.size

  claim result.size == @tile_count
  claim every story in 0..@tile_count * tile_size {
    holds(result[story / tile_size], story) == @has_common(story, bit)
  }

  bitmap = @bitmaps.chunk(bit, @tile_count)

  bitmap
}

// Returns a story's tags other than the common ones.
pub inline fn StoryTags.row(self, story: u32) -> [u32] {
  claim result == @others(story) and story < @masks.size

  @sections[story / section_size].row(story % section_size)
}

pub inline fn StoryTags.each_mask(self, stories: [u32], visit: fn(u32, Mask)) {
  each_item(@masks, stories, visit)
}

pub inline fn StoryTags.each_frequent(self, stories: [u32], visit: fn(u32, Frequent)) {
  each_item(@frequent, stories, visit)
}

inline fn each_item<T>(items: [T], stories: [u32], visit: fn(u32, T)) {
  for story in stories.first_items(4 * prefetch_distance) { items.prefetch(story) }
  for at, story in stories {
    if stories.get(at + 4 * prefetch_distance) is some(later) { items.prefetch(later) }
    visit(story, items[story])
  }
}

pub inline fn StoryTags.each_row(self, stories: [u32], visit: fn(u32, [u32])) {
  for at in -2 * prefetch_distance..0 { @prefetch_rows(stories, at) }
  for at, story in stories {
    @prefetch_rows(stories, at)
    visit(story, @row(story))
  }
}

// Fetches ahead for a loop that has got to `stories[at]`.
inline fn StoryTags.prefetch_rows(self, stories: [u32], at: Int) {
  if stories.get(at + 2 * prefetch_distance) is some(later) {
    @sections[later / section_size].prefetch_start(later % section_size)
  }

  if stories.get(at + prefetch_distance) is some(later) {
    @sections[later / section_size].prefetch_row(later % section_size)
  }
}

// Changes each tag in the rows to its rank, and picks out the frequent ones.
pub fn StoryTags.apply_ranks(edit self, rank_of: [u32]) {
  claim @common == old @common and @masks == old @masks and @frequent.size == @masks.size
  claim every story in 0..@masks.size {
    is_relabeled(@others(story), (old self).others(story), rank_of)
  }

  story_count = @masks.size
  @frequent = List.filled(story_count, [u16(0); frequent_tags.lanes])
  edit sections = @sections[..]
  edit frequent = @frequent[..]
  parallel.each_index(sections.size, at => {
    sections[at].relabel(rank_of)
    frequent_tags.fill(sections[at], edit frequent.chunk_up_to(at, section_size))
  })
}

// Returns the stories that have a common tag, in rising order.
pub simd fn StoryTags.stories_with(self, bit: Int) -> List<u32> {
  proved require 0 <= bit < @common.size

  claim is_rising(result) and every story: u32 { result.has(story) == @has_common(story, bit) }

  var stories = List<u32>(), buffer = tiles.no_members
  bitmap = @bitmap(bit)
  stories.reserve_exact(bitmap.sum(tile => tiles.count(tile)))
  for index, tile in bitmap {
    invariant is_rising(stories) and every story in stories { story < index * tile_size }
    invariant every story: u32 {
      stories.has(story) == (story < index * tile_size and @has_common(story, bit))
    }

    size = tiles.members(tile, index, edit buffer)
    proof tiles.stories_are_held(tile, index)
    stories.extend(buffer[..size])
  }

  stories
}
