// Undoes the renumbering, to list results in the order that the stories were given.
//
// A few stories are sorted by their positions. More are marked in a bitmap of positions, which is
// then read in order. Marking is the slow part, so the most common tags also have bitmaps by
// position. Those give a rough answer to a broad query, and only its mistakes are marked.

part proofs/listing

import parallel
import sorted/numbers
import ./counting { is_of }
import ./ids { Ids }
import ./index { Index }
import ./search { Filter, Matches, has_all, has_none }
import ./sequences { are_inverses, counted_once, is_distinct, is_rising }
import ./story_set { Piece, StorySet, any_size, stories_in }
import ./story_tags { is_in_bitmap }
import ./tiles { Tile, empty_tile, holds, is_marked, stories_of, tile_size }

// These are the tags in the first word of a mask.
const max_bitmaps = 64

// A set is sorted if it has at most this many stories for each tile of the archive.
const sorted_per_tile = 16

// Using a bitmap takes about as long as marking this many stories in each of its tiles.
const marks_per_tile = 24

const prefetch_distance = 32

const max_parts = 4
const least_part_tiles = 16

// `positions` says where each story number belongs, and `stories` which number is at each position.
// `bitmaps` has each tag's tiles in turn.
pub type Listing {
  pub readonly ids: Ids,
  pub readonly positions: List<u32>,
  pub readonly stories: ProofOnly<List<Int>>,
  tile_count: Size,
  bitmaps: List<Tile>,
}
  claim are_inverses(@positions, @stories) and @positions.size <= u32.max_value()
  claim @tile_count == @positions.size.ceil_div(tile_size)

// The number of the story at a position, or -1 past the end.
pub spec fn Listing.story_at(self, position: Int) -> Int { @stories.get(position) else -1 }

// The positions of a set's stories, in rising order.
pub spec fn Listing.positions_of(self, set: StorySet) -> [Int] {
  @positions_between(set, 0, @positions.size)
}

spec fn Listing.positions_between(self, set: StorySet, start: Int, end: Int) -> [Int] {
  range_list(start, end).filter(position => set.has(@story_at(position)))
}

pub spec fn Listing.is_for(self, index: Index) -> Bool {
  @positions.size == index.story_count
    and every bit in 0..min(index.by_story.common.size, max_bitmaps) {
      every position in 0..@tile_count * tile_size {
        is_in_bitmap(@bitmaps, @tile_count, bit, position) == index.has(@story_at(position), bit)
      }
    }
}

pub fn Listing.new(take ids: Ids, take positions: List<u32>, index: Index) -> Listing {
  proved require positions.size == index.story_count,
    is_distinct(positions),
    every position in positions { position < positions.size }

  claim result.is_for(index) and result.positions == old positions and result.ids == old ids

  spec stories = inverse_of(positions)
  var words = List.filled(positions.size, u64(0))
  for story, mask in index.by_story.masks {
    invariant every done in 0..story { words[positions[done]] == index.by_story.masks[done][0] }

    if positions.get(story + prefetch_distance) is some(later) { words.prefetch(later) }
    words[positions[story]] = mask[0]
  }

  tile_count = index.by_story.tile_count
  count = min(index.common_count(), max_bitmaps)
  var bitmaps = List.filled(count * tile_count, empty_tile)
  story_tags.fill_bitmaps(edit bitmaps, count, words.size, position => words[position])
  Listing { ids, positions, stories: proof_only(stories), tile_count, bitmaps }
}

pub fn Listing.ids_of(self, index: Index, matches: Matches) -> List<Int> {
  proved require @is_for(index), is_of(index, matches.stories), matches.is_valid(index)

  claim result == @positions_of(matches.stories).map(position => @ids.at(position))

  stories = matches.stories
  proof counts_by_position(self, stories, _ => true)
  if stories.count == @positions.size { return @ids.first(stories.count) }

  var ids = List.filled(stories.count, 0)
  if stories.count <= sorted_per_tile * @tile_count {
    @ids.copy_to(@sorted_positions(stories), edit ids)
    return ids
  }

  parts = @parts_of(index, matches.found_by, stories)
  var bounds: List<Int> = [0]
  for at, part in parts {
    invariant bounds.size == at + 1
      and every done, bound in bounds { bound == positions_in(parts[..done]).size }

    bounds.push(bounds[at] + part.count)
  }

  // Between them, the parts fill all of `ids`.
  prove bounds[parts.size] == stories.count
  parallel.parts(edit ids, bounds, (at, edit out) => @write(parts[at], edit out))
  ids
}

// Returns the numbers of up to `limit` of the stories, in the order that they were given.
pub fn Listing.first_of(self, stories: StorySet, limit: Size) -> List<u32> {
  proved require every story: u32 { story < @positions.size or not stories.has(story) }

  spec given = @positions_of(stories)
  claim result.size == min(limit, given.size)
    and every at, story in result { story == @story_at(given[at]) }

  // Sorting just the positions is several times quicker than sorting the stories by them.
  var positions = @sorted_positions(stories)
  positions.truncate(limit)
  last = positions.last() else return []

  var all = List<u32>(), first = List.filled(positions.size, u32(0))
  for at, piece in stories.pieces {
    invariant all == stories_in(stories.pieces[..at])

    append_stories(piece, edit all)
  }

  proof sequences.filtered_range(0, @positions.size, position => stories.has(@story_at(position)))
  proof story_set.pieces_list_once(stories.pieces)
  for done, story in all {
    invariant first.size == positions.size and every at, position in positions {
      first[at] == @story_at(position) or not all[..done].any(seen => seen == @story_at(position))
    }

    position = @positions[story]
    prove stories.has(story) and @story_at(position) == story
    prove given.has(position)
    prove position > last or positions.has(position)
    if position <= last {
      first[positions.partition_point(other => other < position)] = story
    }
  }

  first
}

pub fn Listing.id_of(self, story: u32) -> Int {
  claim story < @positions.size and result == @ids.at(@positions[story])

  @ids.id_at(@positions[story])
}

fn Listing.sorted_positions(self, stories: StorySet) -> List<u32> {
  proved require every story: u32 { story < @positions.size or not stories.has(story) }

  claim result == @positions_of(stories)

  var positions = List<u32>()
  positions.reserve(stories.count)
  for at, piece in stories.pieces {
    invariant positions == stories_in(stories.pieces[..at])

    append_stories(piece, edit positions)
  }

  for at, edit story in positions {
    invariant every other, number in stories.stories() {
      positions[other] == if other < at { @positions.get(number) else 0 } else { number }
    }

    story = @positions[story]
  }

  spec unsorted = positions
  numbers.sort_u32s(edit positions)
  proof sorts_positions(self, stories, unsorted, positions)
  positions
}

inline fn append_stories(piece: Piece, edit stories: List<u32>) {
  claim stories == old stories + piece.stories()

  spec var seen = List<Int>()
  piece.each_batch(any_size, batch => {
    stories.extend(batch)
    spec seen = seen + batch
  })
}

// Returns a bitmap of the stories' positions, in a part for each thread.
fn Listing.parts_of(self, index: Index, filter: Filter, stories: StorySet) -> List<Part> {
  proved require @is_for(index), filter.finds(index, stories)

  claim positions_in(result) == @positions_of(stories)
    and every part in result { part.count == part.positions().size }

  rough = rough_filter(index, filter, stories.count)
  is_exact = rough is some(known) and known.excluded.size == filter.excluded.size()
  marks = if is_exact { [] } else { stories.map_pieces(piece => @marks_of(index, rough, piece)) }
  prove every position: u32 {
    (accepts(rough, index, @story_at(position)) != is_odd(marks, position))
      == stories.has(@story_at(position))
  } by {
    if not is_exact { marks_correct(self, index, rough, stories, marks, position) }
  }

  count = (@tile_count / least_part_tiles).clamp(1, max_parts)
  ours: ProofOnly<Index> = proof_only(index)
  parts = parallel.filled_by(count, part => {
    @combined(ours, rough, marks, part * @tile_count / count, (part + 1) * @tile_count / count)
  })

  prove every at, part in parts {
    part.start == at * @tile_count / count
      and part.start + part.found.size == (at + 1) * @tile_count / count
  }

  proof parts_join(self, stories, parts)
  proof nothing_past_the_end(self, stories)
  parts
}

// All of a filter's included tags and some of its excluded ones. Each has a bitmap by position.
data Rough { included: List<u32>, excluded: List<u32> }

// Returns a rough filter, if that seems quicker than marking all `count` of the results.
fn rough_filter(index: Index, filter: Filter, count: Size) -> Rough? {
  proved require filter.is_valid(index)

  claim has_bitmaps(result, index) and is_exact_if_whole(result, filter)

  // A rough filter knows nothing of groups, so it could have any number of mistakes.
  if not filter.groups.is_empty() { return none }

  included = filter.included.common
  if not filter.included.others.is_empty() or included.any(bit => bit >= max_bitmaps) {
    return none
  }

  bitmap_cost = marks_per_tile * index.by_story.tile_count
  share = F64(count) / F64(index.story_count)
  var excluded = List<u32>(), cost = F64(bitmap_cost * included.size)
  all = filter.excluded.common + filter.excluded.others
  for at, rank in all {
    invariant excluded.size <= at and (excluded.size < at or excluded == all[..at])

    mistakes = share * F64(index.uses[rank])
    is_used = rank < min(index.common_count(), max_bitmaps) and mistakes > F64(bitmap_cost)
    if is_used { excluded.push(rank) }
    cost += if is_used { F64(bitmap_cost) } else { mistakes }
  }

  if cost < F64(count) { Rough { included, excluded } } else { none }
}

// Returns the tiles in `start..end` of the stories that match, from bitmaps in either order.
inline fn Rough.matches(
  self,
  story_count: Size,
  start: Size,
  end: Size,
  bitmaps: [Tile],
) -> List<Tile> {
  spec tiles_each = story_count.ceil_div(tile_size)
  claim result.size == end - start
  claim every story: u32 {
    is_marked(result, start, story)
      == (start <= story / tile_size < end
        and story < story_count
        and is_in_all(bitmaps, tiles_each, @included, story)
        and is_in_none(bitmaps, tiles_each, @excluded, story))
  }

  tile_count = story_count.ceil_div(tile_size)
  var found = List.filled_by(end - start, at => tiles.full(start + at, story_count))
  for done, bit in @included {
    invariant found.size == end - start and every story: u32 {
      is_marked(found, start, story)
        == (start <= story / tile_size < end
          and story < story_count
          and is_in_all(bitmaps, tile_count, @included[..done], story))
    }

    keep_only(edit found, bitmap_part(bitmaps, tile_count, bit, start, end))
  }

  for done, bit in @excluded {
    invariant found.size == end - start and every story: u32 {
      is_marked(found, start, story)
        == (start <= story / tile_size < end
          and story < story_count
          and is_in_all(bitmaps, tile_count, @included, story)
          and is_in_none(bitmaps, tile_count, @excluded[..done], story))
    }

    remove_all(edit found, bitmap_part(bitmaps, tile_count, bit, start, end))
  }

  found
}

inline fn bitmap_part(
  bitmaps: [Tile],
  tile_count: Size,
  bit: u32,
  start: Size,
  end: Size,
) -> [Tile] {
  claim result.size == end - start
  claim every story: u32 {
    is_marked(result, start, story)
      == (start <= story / tile_size < end and is_in_bitmap(bitmaps, tile_count, bit, story))
  }

  bitmaps.chunk(bit, tile_count)[start..end]
}

inline fn keep_only(edit found: [Tile], bitmap: [Tile]) {
  claim every at, tile in found {
    at < bitmap.size and every story: u32 {
      holds(tile, story) == (holds((old found)[at], story) and holds(bitmap[at], story))
    }
  }

  for at, edit tile in found { tiles.keep_only(edit tile, bitmap[at]) }
}

inline fn remove_all(edit found: [Tile], bitmap: [Tile]) {
  claim every at, tile in found {
    at < bitmap.size and every story: u32 {
      holds(tile, story) == (holds((old found)[at], story) and not holds(bitmap[at], story))
    }
  }

  for at, edit tile in found { tiles.remove_all(edit tile, bitmap[at]) }
}

// Returns a bitmap by position of the stories that are in the piece or match the rough filter in
// its range, but not both.
simd fn Listing.marks_of(self, index: Index, rough: Rough?, piece: Piece) -> List<Tile> {
  proved require @is_for(index), has_bitmaps(rough, index), piece.is_valid()

  claim @are_marks_of(result, index, rough, piece)

  var marks = List.filled(@tile_count, empty_tile)
  known = rough else {
    spec var seen = List<Int>()
    piece.each_batch(any_size, stories => {
      invariant every position: u32 { is_marked(marks, 0, position) == @flips(seen, position) }

      @flip(stories, edit marks)
      spec seen = seen + stories
    })

    prove seen == piece.stories()
    proof story_set.piece_lists_once(piece)
    proof flips_once(self, seen)
    return marks
  }

  mistakes = mistakes_in(index, known, piece)
  var buffer = tiles.no_members
  for at, tile in mistakes {
    invariant every position: u32 {
      is_marked(marks, 0, position) == is_marked(mistakes[..at], piece.start, @story_at(position))
    }

    size = tiles.members(tile, piece.start + at, edit buffer)
    proof tiles.stories_are_held(tile, piece.start + at)
    proof flips_once(self, buffer[..size])
    @flip(buffer[..size], edit marks)
  }

  proof flips_once(self, piece.loose)
  @flip(piece.loose, edit marks)
  marks
}

// Returns the piece's tiles, with the stories that are in its crowds or match the rough filter, but
// not both.
inline fn mistakes_in(index: Index, rough: Rough, piece: Piece) -> List<Tile> {
  proved require has_bitmaps(rough, index), piece.is_valid()

  claim every story: u32 {
    is_marked(result, piece.start, story)
      == ((piece.start <= story / tile_size < piece.end and accepts(rough, index, story))
        != piece.crowds.any(crowd => crowd.has(story)))
  }

  var mistakes = rough.matches(index.story_count, piece.start, piece.end, index.by_story.bitmaps)
  spec accepted = mistakes
  prove every story: u32 {
    is_marked(accepted, piece.start, story)
      == (piece.start <= story / tile_size < piece.end and accepts(rough, index, story))
  }

  for crowd in piece.crowds {
    tiles.flip(edit mistakes[crowd.index - piece.start], crowd.bits)
  }

  mistakes
}

inline fn Listing.flip(self, stories: [u32], edit marks: [Tile]) {
  claim every position: u32 {
    is_marked(marks, 0, position)
      == (is_marked(old marks, 0, position) != @flips(stories, position))
  }

  for at, story in stories {
    invariant every position: u32 {
      is_marked(marks, 0, position)
        == (is_marked(old marks, 0, position) != @flips(stories[..at], position))
    }

    position = @positions[story]
    tiles.flip_one(edit marks[position / tile_size], position)
  }
}

// Tiles by position, from the one with the index `start`. They have `count` stories.
data Part { start: Size, found: List<Tile>, count: Size }

simd fn Listing.combined(
  self,
  index: ProofOnly<Index>,
  rough: Rough?,
  marks: [List<Tile>],
  start: Size,
  end: Size,
) -> Part {
  proved require @is_for(index), has_bitmaps(rough, index), start <= end <= @tile_count

  claim result.start == start
    and result.found.size == end - start
    and result.count == result.positions().size
  claim result.shows(
    position => accepts(rough, index, @story_at(position)) != is_odd(marks, position)
  )

  var found = if rough is some(known) {
    known.matches(@positions.size, start, end, @bitmaps)
  } else {
    List.filled(end - start, empty_tile)
  }

  for done, bitmap in marks {
    invariant found.size == end - start and every position: u32 {
      if start <= position / tile_size < end {
        is_marked(found, start, position)
          == (accepts(rough, index, @story_at(position)) != is_odd(marks[..done], position))
      }
    }

    flip_all(edit found, start, bitmap)
  }

  count = found.sum(tile => tiles.count(tile))
  proof members_add_up(found, start)
  Part { start, found, count }
}

inline fn flip_all(edit found: [Tile], start: Size, bitmap: [Tile]) {
  claim every position: u32 {
    if start <= position / tile_size < start + found.size {
      is_marked(found, start, position)
        == (is_marked(old found, start, position) != is_marked(bitmap, 0, position))
    }
  }

  for at, edit tile in found { tiles.flip(edit tile, bitmap[start + at]) }
}

simd fn Listing.write(self, part: Part, edit out: [Int]) {
  claim part.positions().size <= out.size
    and out[..part.positions().size] == part.positions().map(position => @ids.at(position))

  var buffer = tiles.no_members, done = 0
  for at, tile in part.found {
    invariant 0 <= done <= out.size
      and out[..done] == members_of(part.found[..at], part.start).map(position => @ids.at(position))

    size = tiles.members(tile, part.start + at, edit buffer)
    @ids.copy_to(buffer[..size], edit out[done..done + size])
    done += size
  }
}
