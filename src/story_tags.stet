// Each story's tags, with all those above them, by story number.
//
// The few common tags make up about half of the entries. Each has a bit in every story's mask, and
// a bitmap of the archive. A story's other tags are in a row.

import parallel
import ./frequent_tags { Frequent }
import ./hierarchy { Hierarchy, Widener }
import ./rows { Rows }
import ./tag_masks { Mask, empty_mask, max_common }
import ./tiles { Tile, empty_tile, tile_size, tile_words }
import ./widening { Widening }

// A common tag seems, from a sample, to be on this many stories and on one in `least_share`.
const least_common = 128
const least_share = 512
const sample_size = 8192

// The rows are kept in sections of this many stories, so that threads can make them separately.
pub const section_size = 1 << 14

const prefetch_distance = 8

// `common` has the tag of each bit, and `bitmaps` has each one's tiles in turn.
pub type StoryTags {
  pub readonly common: List<u32>,
  pub readonly masks: List<Mask>,
  pub readonly sections: List<Rows>,
  pub readonly tile_count: Size,
  pub readonly bitmaps: List<Tile>,
  frequent: List<Frequent> = [],
}

// Story n has the tags `written.row(positions[n])`.
pub fn StoryTags.new(
  take written: Rows,
  positions: [u32],
  hierarchy: Hierarchy,
  tag_count: Size,
) -> StoryTags {
  common = common_tags(written, hierarchy, tag_count)
  widening = Widening.new(hierarchy, common, tag_count)
  var masks = List.filled(positions.size, empty_mask)
  var sections = List.filled(positions.size.ceil_div(section_size), Rows.new())
  parallel.each_index(sections.size, at => {
    stories = positions.chunk_up_to(at, section_size)
    sections[at] = widening.widen_all(written, stories, edit masks.chunk_up_to(at, section_size))
  })

  _ = take written  // Freeing it now lowers the build's peak.
  tile_count = positions.size.ceil_div(tile_size)
  var bitmaps = List.filled(common.size * tile_count, empty_tile)
  bitmaps.parallel_chunks(max(64 * tile_count, 1), (start, edit group) => {
    word = start / (64 * tile_count)
    fill_bitmaps(edit group, masks.size, story => masks[story][word])
  })

  StoryTags { common, masks, sections, tile_count, bitmaps }
}

// Returns the common tags, most used first.
fn common_tags(written: Rows, hierarchy: Hierarchy, tag_count: Size) -> List<u32> {
  if written.size() < least_common { return [] }

  sample = written.sample(min(written.size() / 4, sample_size))
  var counts = List.filled(tag_count, u16(0)), scratch = Widener.new(tag_count)
  for story in 0..sample.size() {
    size = hierarchy.widen(sample.row(story), edit scratch)
    for tag in scratch.found[..size] { counts[tag] += 1 }
  }

  least = (max(least_common, written.size() / least_share) * sample.size()).ceil_div(written.size())
  var tags = List<u32>()
  for tag, count in counts {
    if count >= least { tags.push(u32(tag)) }
  }

  tags.sort_by_int(tag => -Int(counts[tag]))
  tags.truncate(max_common)
  tags
}

// Fills up to 64 bitmaps, of which the n-th has the stories whose word has bit n.
pub simd fn fill_bitmaps(edit bitmaps: [Tile], story_count: Size, word_of: fn(Int) -> u64) {
  tile_count = story_count.ceil_div(tile_size)
  for first in 0..story_count by 64 {
    var words = [u64(0); 64]
    for at in 0..min(64, story_count - first) { words[at] = word_of(first + at) }
    tiles.transpose(edit words)
    for bit in 0..bitmaps.size / tile_count {
      bitmaps[bit * tile_count + first / tile_size][first / 64 % tile_words] = words[bit]
    }
  }
}

pub inline fn StoryTags.bitmap(self, bit: Int) -> [Tile] { @bitmaps.chunk(bit, @tile_count) }

// Returns a story's tags other than the common ones.
pub inline fn StoryTags.row(self, story: u32) -> [u32] {
  @sections[story / section_size].row(story % section_size)
}

pub inline fn StoryTags.each_mask(self, stories: [u32], visit: fn(u32, Mask)) {
  each_item(@masks, stories, visit)
}

pub inline fn StoryTags.each_frequent(self, stories: [u32], visit: fn(u32, Frequent)) {
  each_item(@frequent, stories, visit)
}

inline fn each_item<T>(items: [T], stories: [u32], visit: fn(u32, T)) {
  for story in stories.first_items(4 * prefetch_distance) { items.prefetch(story) }
  for at, story in stories {
    if stories.get(at + 4 * prefetch_distance) is some(later) { items.prefetch(later) }
    visit(story, items[story])
  }
}

pub inline fn StoryTags.each_row(self, stories: [u32], visit: fn(u32, [u32])) {
  for at in -2 * prefetch_distance..stories.size {
    if stories.get(at + 2 * prefetch_distance) is some(later) {
      @sections[later / section_size].prefetch_start(later % section_size)
    }

    if stories.get(at + prefetch_distance) is some(later) {
      @sections[later / section_size].prefetch_row(later % section_size)
    }

    if at >= 0 { visit(stories[at], @row(stories[at])) }
  }
}

// Changes each tag in the rows to its rank, and picks out the frequent ones.
pub fn StoryTags.apply_ranks(edit self, rank_of: [u32]) {
  @frequent = List.filled(@masks.size, [u16(0); frequent_tags.lanes])
  edit sections = @sections[..]
  edit frequent = @frequent[..]
  parallel.each_index(sections.size, at => {
    sections[at].relabel(rank_of)
    frequent_tags.fill(sections[at], edit frequent.chunk_up_to(at, section_size))
  })
}

// Returns the stories that have a common tag, in rising order.
pub simd fn StoryTags.stories_with(self, bit: Int) -> List<u32> {
  var stories = List<u32>(), buffer = tiles.no_members
  stories.reserve_exact(@bitmap(bit).sum(tile => tiles.count(tile)))
  for index, tile in @bitmap(bit) {
    size = tiles.members(tile, index, edit buffer)
    stories.extend(buffer[..size])
  }

  stories
}
