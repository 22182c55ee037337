// Finds the stories that have every included tag, one from each group and no excluded one.
// near_search.stet finds the near misses, with the same steps.

part near_search, proofs/search

import parallel
import ./index { Index }
import ./interpolative
import ./rank_set { RankSet }
import ./sequences { filtered_rising, is_rising }
import ./story_set { Crowd, Piece, StorySet, are_in_order, max_pieces, spans }
import ./tag_lists { TagList }
import ./tag_masks { Mask }
import ./tiles { Tile, holds, is_marked, size_of, tile_size, tile_words }

// With fewer stories than this in a tile, it's quicker to look at each one's tags.
const least_crowd = 40

const least_piece_tiles = 16

// A story needs a tag from each of the groups, so here a group with no tags matches nothing.
pub data Filter { included: RankSet, excluded: RankSet, groups: List<RankSet> = [] }

pub spec fn Filter.is_valid(self, index: Index) -> Bool {
  @included.is_valid(index.by_story.common.size)
    and @excluded.is_valid(index.by_story.common.size)
    and every group in @groups { group.is_valid(index.by_story.common.size) }
}

pub spec fn Filter.matches(self, index: Index, story: Int) -> Bool {
  0 <= story < index.story_count
    and has_all(index, story, @included.common)
    and has_all(index, story, @included.others)
    and has_none(index, story, @excluded.common)
    and has_none(index, story, @excluded.others)
    and meets_all(index, story, @groups)
}

pub spec fn meets_all(index: Index, story: Int, groups: [RankSet]) -> Bool {
  every group in groups { meets(index, story, group) }
}

// Whether a story has at least one of a group's tags.
pub spec fn meets(index: Index, story: Int, group: RankSet) -> Bool {
  not (has_none(index, story, group.common) and has_none(index, story, group.others))
}

pub spec fn has_all(index: Index, story: Int, ranks: [u32]) -> Bool {
  every rank in ranks { index.has(story, rank) }
}

pub spec fn has_none(index: Index, story: Int, ranks: [u32]) -> Bool {
  every rank in ranks { not index.has(story, rank) }
}

// Whether a set has just the stories that match, in pieces that cover the archive.
pub spec fn Filter.finds(self, index: Index, stories: StorySet) -> Bool {
  @is_valid(index)
    and spans(stories.pieces, 0, index.by_story.tile_count)
    and every story: u32 { stories.has(story) == @matches(index, story) }
}

// What a search found. The filter stays with the stories since listing them and suggesting tags can
// both skip work by it.
pub data Matches { stories: StorySet, found_by: Filter }

// An empty set needs no such work, so its filter doesn't matter.
pub spec fn Matches.is_valid(self, index: Index) -> Bool {
  @stories.count == 0 or @found_by.finds(index, @stories)
}

pub fn matching(index: Index, filter: Filter) -> StorySet {
  proved require filter.is_valid(index)

  claim filter.finds(index, result)

  tile_count = index.by_story.tile_count
  if not filter.included.others.is_empty() {
    var loose = having_all(index, filter.included.others)
    screen(index, filter, edit loose)
    piece = Piece { start: 0, end: tile_count, loose }
    prove every story in piece.loose { story < index.story_count } by {
      prove piece.loose.has(story)
    }

    prove every story: u32 { piece.has(story) == filter.matches(index, story) }

    return StorySet.of([piece])
  }

  pieces = in_pieces(tile_count, (start, end) => search_tiles(index, filter, start, end))
  prove every story: u32 {
    story_set.is_in(pieces, story) == filter.matches(index, story)
  } by {
    story_set.pieces_cover(pieces, story / tile_size)
  }

  StorySet.of(pieces)
}

// Cuts the tiles into a range for each thread, and returns what `search` finds in each range.
inline fn in_pieces(tile_count: Size, search: pure fn(Size, Size) -> Piece) -> List<Piece> {
  count = (tile_count / least_piece_tiles).clamp(1, max_pieces)
  parallel.filled_by(count, at => search(at * tile_count / count, (at + 1) * tile_count / count))
}

// Reads the lists of these tags, of which the last is the rarest. That goes first, so that most
// blocks of the longer lists are skipped.
fn having_all(index: Index, ranks: [u32]) -> List<u32> {
  require ranks.size > 0

  claim is_rising(result)
  claim every story: u32 {
    result.has(story) == (story < index.story_count and has_all(index, story, ranks))
  }

  var stories = index.list(ranks[ranks.size - 1]).stories()
  for at in reverse 0..ranks.size - 1 {
    invariant every story: u32 {
      stories.has(story)
        == (story < index.story_count
          and every later in at..ranks.size { index.has(story, ranks[later]) })
    }

    list = index.list(ranks[at])
    list.keep_listed(edit stories)
  }

  stories
}

// Searches the tiles in `start..end`, for a filter that includes only common tags.
simd fn search_tiles(index: Index, filter: Filter, start: Size, end: Size) -> Piece {
  proved require filter.is_valid(index),
    filter.included.others == [],
    start <= end <= index.by_story.tile_count

  claim result.is_valid() and result.start == start and result.end == end
  claim every story: u32 {
    result.has(story) == (start <= story / tile_size < end and filter.matches(index, story))
  }

  var piece = having_common(index, filter.included.common, start, end)
  spec included = piece
  for done, group in filter.groups {
    invariant every story: u32 {
      piece.has(story) == (included.has(story) and meets_all(index, story, filter.groups[..done]))
    }

    keep_group(index, group, edit piece)
  }

  remove_excluded(index, filter.excluded, edit piece)
  piece
}

inline fn remove_excluded(index: Index, excluded: RankSet, edit piece: Piece) {
  proved require excluded.is_valid(index.by_story.common.size), piece.is_valid()

  claim piece.is_valid() and piece.start == old piece.start and piece.end == old piece.end
  claim every story: u32 {
    piece.has(story) == ((old piece).has(story) and not meets(index, story, excluded))
  }

  if excluded.size() == 0 { return }

  screen_out(index, excluded, edit piece.loose)
  remove_tagged(index, excluded, edit piece.crowds)
  recount(edit piece.crowds)
  proof narrowed_piece(piece, old piece, story => not meets(index, story, excluded))
}

// Finds the stories in the tiles `start..end` that have all of these common tags.
inline fn having_common(index: Index, bits: [u32], start: Size, end: Size) -> Piece {
  proved require start <= end <= index.by_story.tile_count,
    every bit in bits { bit < index.by_story.common.size }

  claim result.is_valid() and result.start == start and result.end == end
  claim every story: u32 {
    result.has(story)
      == (start <= story / tile_size < end
        and story < index.story_count
        and has_all(index, story, bits))
  }

  var piece = Piece { start, end: start }, buffer = tiles.no_members
  piece.crowds.reserve(end - start)
  for at in start..end {
    invariant piece.is_valid() and piece.start == start and piece.end == at

    var tile = tiles.full(at, index.story_count)
    for done, bit in bits {
      invariant every story: u32 {
        if story / tile_size == at {
          holds(tile, story) == (story < index.story_count and has_all(index, story, bits[..done]))
        }
      }

      bitmap = index.by_story.bitmap(bit)
      bitmap.prefetch(at + 2)
      tiles.keep_only(edit tile, bitmap[at])
    }

    add_tile(edit piece, tile, edit buffer)
  }

  piece
}

// Adds the tile that follows a piece.
inline fn add_tile(edit piece: Piece, bits: Tile, edit buffer: tiles.Members) {
  proved require piece.is_valid(), piece.end < story_set.max_tiles

  claim piece.is_valid() and piece.start == old piece.start and piece.end == old piece.end + 1
  claim every story: u32 {
    piece.has(story)
      == ((old piece).has(story) or story / tile_size == old piece.end and holds(bits, story))
  }

  proof tiles.stories_are_held(bits, piece.end)
  proof tiles.size_is_count(bits, piece.end)
  count = tiles.count(bits)
  if count >= least_crowd {
    piece.crowds.push(Crowd { index: piece.end, count, bits })
  } else if count > 0 {
    size = tiles.members(bits, piece.end, edit buffer)
    piece.loose.extend(buffer[..size])
  }

  piece.end += 1
}

// Keeps the stories that have one of a group's tags, by taking away those that would be left if the
// group were excluded.
simd fn keep_group(index: Index, group: RankSet, edit piece: Piece) {
  proved require group.is_valid(index.by_story.common.size), piece.is_valid()

  claim piece.is_valid() and piece.start == old piece.start and piece.end == old piece.end
  claim every story: u32 {
    piece.has(story) == ((old piece).has(story) and meets(index, story, group))
  }

  screen_group(index, group, edit piece.loose)
  var lacking = copy piece.crowds
  remove_tagged(index, group, edit lacking)
  for at, edit crowd in piece.crowds { tiles.remove_all(edit crowd.bits, lacking[at].bits) }
  recount(edit piece.crowds)
  proof narrowed_piece(piece, old piece, story => meets(index, story, group))
  drop_empty_crowds(edit piece)
}

// This lets later lists skip the blocks in those tiles.
fn drop_empty_crowds(edit piece: Piece) {
  proved require piece.is_valid()

  claim piece.is_valid() and piece.start == old piece.start and piece.end == old piece.end
  claim piece.loose == old piece.loose
  claim every story: u32 { piece.has(story) == (old piece).has(story) }

  prove every crowd in piece.crowds {
    crowd.count > 0 or every story: u32 { not crowd.has(story) }
  } by {
    tiles.stories_are_held(crowd.bits, crowd.index)
    tiles.size_is_count(crowd.bits, crowd.index)
  }

  piece.crowds.retain(crowd => crowd.count > 0)
}

// Like `keep_group`, for a list of stories.
fn screen_group(index: Index, group: RankSet, edit stories: List<u32>) {
  proved require group.is_valid(index.by_story.common.size), is_rising(stories)

  claim is_rising(stories)
  claim every story: u32 {
    stories.has(story) == ((old stories).has(story) and meets(index, story, group))
  }

  var lacking = copy stories
  screen_out(index, group, edit lacking)
  stories.retain(story => not sorted_has(lacking, story))
}

// Removes the stories that have any of the tags from the crowds, and leaves their counts stale.
inline fn remove_tagged(index: Index, tags: RankSet, edit crowds: [Crowd]) {
  proved require tags.is_valid(index.by_story.common.size),
    are_in_order(crowds, 0, story_set.max_tiles)

  claim is_narrowed(crowds, old crowds, story => not meets(index, story, tags))

  remove_common(index, tags.common, edit crowds)
  remove_listed(index, tags.others, edit crowds)
}

// Removes these common tags' stories from the crowds.
inline fn remove_common(index: Index, bits: [u32], edit crowds: [Crowd]) {
  proved require every bit in bits { bit < index.by_story.common.size }

  claim is_narrowed(crowds, old crowds, story => has_none(index, story, bits))

  for done, bit in bits {
    // The crowds have lost just the stories of the tags so far.
    invariant is_narrowed(crowds, old crowds, story => has_none(index, story, bits[..done]))

    bitmap = index.by_story.bitmap(bit)
    spec before = crowds
    for at, edit crowd in crowds {
      invariant is_narrowed(crowds[..at], before[..at], story => not index.has(story, bit))

      bitmap.prefetch(crowd.index + 2)
      tiles.remove_all(edit crowd.bits, bitmap[crowd.index])
    }
  }
}

inline fn recount(edit crowds: [Crowd]) {
  claim every at, crowd in crowds {
    crowd.index == (old crowds)[at].index
      and identical(crowd.bits, (old crowds)[at].bits)
      and crowd.count == size_of(crowd.bits)
  }

  for edit crowd in crowds { crowd.count = tiles.count(crowd.bits) }
}

// Removes these tags' stories from the crowds.
simd fn remove_listed(index: Index, ranks: [u32], edit crowds: [Crowd]) {
  proved require are_in_order(crowds, 0, story_set.max_tiles),
    every rank in ranks { rank >= index.by_story.common.size }

  claim is_narrowed(crowds, old crowds, story => has_none(index, story, ranks))

  if crowds.is_empty() or ranks.is_empty() { return }

  places = Places.of(crowds)
  var buffer = interpolative.empty_buffer()
  lists = ranks.map(rank => index.list(rank))
  for list in lists { list.prefetch() }
  for done, list in lists {
    invariant is_narrowed(crowds, old crowds, story => has_none(index, story, ranks[..done]))

    prove every story: u32 {
      list.contents.stories.has(story) == index.has(story, ranks[done])
    }

    remove_list(list, places, edit buffer, edit crowds)
  }
}

// `before[n]` is how many crowds come before tile `start + n`. The last tile is past all of them.
data Places { start: Size, before: List<Size> }

inline fn Places.of(crowds: [Crowd]) -> Places {
  proved require crowds.size > 0, are_in_order(crowds, 0, story_set.max_tiles)

  claim result.are_of(crowds)

  start = crowds[0].index
  var before = List.filled(crowds[crowds.size - 1].index + 2 - start, Size(0))
  for tile in 1..before.size {
    next = before[tile - 1]
    before[tile] = next + Int(crowds[next].index < start + tile)
  }

  Places { start, before }
}

// Returns how many of the crowds come before a tile.
inline fn Places.before_tile(self, tile: Int) -> Size {
  @before[(tile - @start).clamp(0, @before.size - 1)]
}

// Removes a list's stories from the crowds. It skips each block whose range has no crowd.
inline fn remove_list(
  list: TagList,
  places: Places,
  edit buffer: interpolative.Buffer,
  edit crowds: [Crowd],
) {
  proved require places.are_of(crowds), are_in_order(crowds, 0, story_set.max_tiles)

  spec listed = list.contents.stories
  claim is_narrowed(crowds, old crowds, story => not listed.has(story))

  for number in 0..list.block_count() {
    spec cut = list.contents.cuts[number]

    invariant is_narrowed(crowds, old crowds, story => not listed[..cut].has(story))

    block = list.block(number)
    spec before = crowds
    prove listed[..list.contents.cuts[number + 1]]
      == listed[..list.contents.cuts[number]] + block.stories
    first = places.before_tile(block.first / tile_size)
    end = places.before_tile(Int(block.last / tile_size) + 1)
    if first == end { continue }

    spec var done = 0
    list.each_story(block, edit buffer, story => {
      invariant 0 <= done <= block.size
        and is_narrowed(crowds, before, other => not block.stories[..done].has(other))

      prove story == block.stories[done]
      remove_story(story, places, edit crowds)
      spec done += 1
    })

    prove done == block.size
  }
}

inline fn remove_story(story: u32, places: Places, edit crowds: [Crowd]) {
  proved require places.are_of(crowds), are_in_order(crowds, 0, story_set.max_tiles)

  claim is_narrowed(crowds, old crowds, other => other != story)

  at = Int(story / tile_size) - places.start
  if 0 <= at < places.before.size - 1 and places.before[at] < places.before[at + 1] {
    tiles.remove(edit crowds[places.before[at]].bits, story)
  }
}

// Of stories that have all of a filter's `included.others`, keeps those that match the rest of it.
// To screen stories is to read their own tags, and not the tags' lists.
simd fn screen(index: Index, filter: Filter, edit stories: List<u32>) {
  proved require filter.is_valid(index), is_rising(stories)

  claim is_rising(stories)
  claim every story: u32 {
    stories.has(story)
      == ((old stories).has(story)
        and has_all(index, story, filter.included.common)
        and not meets(index, story, filter.excluded)
        and meets_all(index, story, filter.groups))
  }

  if not filter.included.common.is_empty() or not filter.excluded.common.is_empty() {
    screen_masks(index, edit stories, mask => {
      tag_masks.covers(mask, filter.included.mask) & tag_masks.avoids(mask, filter.excluded.mask)
    })
  }

  screen_rows(index, filter.excluded.others, edit stories)
  for group in filter.groups { screen_group(index, group, edit stories) }
}

// Like `remove_tagged`, for a list of stories.
simd fn screen_out(index: Index, tags: RankSet, edit stories: List<u32>) {
  proved require tags.is_valid(index.by_story.common.size), is_rising(stories)

  claim is_rising(stories)
  claim every story: u32 {
    stories.has(story) == ((old stories).has(story) and not meets(index, story, tags))
  }

  if not tags.common.is_empty() {
    screen_masks(index, edit stories, mask => tag_masks.avoids(mask, tags.mask))
  }

  screen_rows(index, tags.others, edit stories)
}

// Keeps the stories whose masks pass a test.
inline fn screen_masks(index: Index, edit stories: List<u32>, test: pure fn(Mask) -> Bool) {
  spec masks = index.by_story.masks
  proved require is_rising(stories)

  claim is_rising(stories) and every story in old stories { story < masks.size }
  claim stories == (old stories).filter(story => masks.get(story) is some(mask) and test(mask))

  var kept = 0
  spec var done = 0
  index.by_story.each_mask(copy stories, (story, mask) => {
    invariant stories[..kept]
      == (old stories)[..done].filter(other => masks.get(other) is some(its) and test(its))

    is_kept = test(mask)
    prove story == (old stories)[done]
    stories[kept] = story
    kept += Int(is_kept)
    spec done += 1
  })

  stories.truncate(kept)
}

// Keeps the stories that have none of these tags, which aren't common.
inline fn screen_rows(index: Index, unwanted: [u32], edit stories: List<u32>) {
  proved require is_rising(unwanted), every rank in unwanted { rank >= index.by_story.common.size }

  claim stories == (old stories).filter(story => has_none(index, story, unwanted))

  if unwanted.is_empty() or stories.is_empty() { return }

  // A rank can only be unwanted if its low bits are those of one that is.
  var is_suspect = [false; 1 << 12], kept = 0
  for at, rank in unwanted {
    invariant every earlier in unwanted[..at] { is_suspect[earlier % (1 << 12)] }

    is_suspect[rank % (1 << 12)] = true
  }

  spec var done = 0
  index.by_story.each_row(copy stories, (story, ranks) => {
    // The stories that have passed so far are at the front.
    invariant 0 <= kept <= done <= stories.size == (old stories).size
      and stories[..kept] == (old stories)[..done].filter(other => has_none(index, other, unwanted))

    is_kept = not ranks.any(rank => is_suspect[rank % (1 << 12)] and sorted_has(unwanted, rank))
    prove is_kept == has_none(index, story, unwanted)
    stories[kept] = story
    kept += Int(is_kept)
    spec done += 1
  })

  stories.truncate(kept)
}

fn sorted_has(sorted: [u32], number: u32) -> Bool {
  claim if is_rising(sorted) { result == sorted.has(number) }

  sorted.get(sorted.partition_point(other => other < number)) == number
}
