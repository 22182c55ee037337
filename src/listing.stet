// Undoes the renumbering, to list results in the order that the stories were given.
//
// A few stories are sorted by their positions. More are marked in a bitmap of positions, which is
// then read in order. Marking is the slow part, so the most common tags also have bitmaps by
// position. Those give a rough answer to a broad query, and only its mistakes are marked.

import parallel
import sorted/numbers
import ./ids { Ids }
import ./index { Index }
import ./search { Filter }
import ./story_set { Piece, StorySet, any_size }
import ./story_tags
import ./tiles { Tile, empty_tile, tile_size, tile_words }

// These are the tags in the first word of a mask.
const max_bitmaps = 64

// A set is sorted if it has at most this many stories for each tile of the archive.
const sorted_per_tile = 16

// Using a bitmap takes about as long as marking this many stories in each of its tiles.
const marks_per_tile = 24

const prefetch_distance = 32

const max_parts = 4
const least_part_tiles = 16

// `positions` says where each story number belongs. `bitmaps` has each tag's tiles in turn.
pub type Listing { ids: Ids, positions: List<u32>, tile_count: Size, bitmaps: List<Tile> }

pub fn Listing.new(take ids: Ids, take positions: List<u32>, index: Index) -> Listing {
  var words = List.filled(positions.size, u64(0))
  for story, mask in index.by_story.masks {
    if positions.get(story + prefetch_distance) is some(later) { words.prefetch(later) }
    words[positions[story]] = mask[0]
  }

  tile_count = index.by_story.tile_count
  count = min(index.common_count(), max_bitmaps)
  var bitmaps = List.filled(count * tile_count, empty_tile)
  story_tags.fill_bitmaps(edit bitmaps, count, words.size, position => words[position])
  Listing { ids, positions, tile_count, bitmaps }
}

// The stories have to be those that match the filter.
pub fn Listing.ids_of(self, index: Index, filter: Filter, stories: StorySet) -> List<Int> {
  if stories.count == @positions.size { return @ids.first(stories.count) }

  var ids = List.filled(stories.count, 0)
  if stories.count <= sorted_per_tile * @tile_count {
    @ids.copy_to(@sorted_positions(stories), edit ids)
    return ids
  }

  rough = rough_filter(index, filter, stories.count)
  is_exact = rough is some(known) and known.excluded.size == filter.excluded.size()
  marks = if is_exact { [] } else { stories.map_pieces(piece => @marks_of(index, rough, piece)) }

  part_count = (@tile_count / least_part_tiles).clamp(1, max_parts)
  parts = parallel.filled_by(part_count, part => {
    @combined(rough, marks, part * @tile_count / part_count, (part + 1) * @tile_count / part_count)
  })

  var bounds: List<Int> = [0]
  for at, part in parts { bounds.push(bounds[at] + part.count) }
  if bounds[part_count] != stories.count { panic("the stories aren't those that match the filter") }
  parallel.parts(edit ids, bounds, (at, edit out) => @write(parts[at], edit out))
  ids
}

fn Listing.sorted_positions(self, stories: StorySet) -> List<u32> {
  var positions = List<u32>()
  positions.reserve(stories.count)
  for piece in stories.pieces { piece.each_batch(any_size, batch => positions.extend(batch)) }
  for edit story in positions { story = @positions[story] }
  numbers.sort_u32s(edit positions)
  positions
}

// All of a filter's included tags and some of its excluded ones. Each has a bitmap by position.
data Rough { included: List<u32>, excluded: List<u32> }

// Returns a rough filter, if that seems quicker than marking all `count` of the results.
fn rough_filter(index: Index, filter: Filter, count: Size) -> Rough? {
  included = filter.included.common
  if not filter.included.others.is_empty() or included.any(bit => bit >= max_bitmaps) {
    return none
  }

  bitmap_cost = marks_per_tile * index.by_story.tile_count
  share = F64(count) / F64(index.story_count)
  var excluded = List<u32>(), cost = F64(bitmap_cost * included.size)
  for rank in filter.excluded.common + filter.excluded.others {
    mistakes = share * F64(index.uses[rank])
    is_used = rank < min(index.common_count(), max_bitmaps) and mistakes > F64(bitmap_cost)
    if is_used { excluded.push(rank) }
    cost += if is_used { F64(bitmap_cost) } else { mistakes }
  }

  if cost < F64(count) { Rough { included, excluded } } else { none }
}

// Returns the tiles in `start..end` of the stories that match, from bitmaps in either order.
inline fn Rough.matches(
  self,
  story_count: Size,
  start: Size,
  end: Size,
  bitmaps: [Tile],
) -> List<Tile> {
  tile_count = story_count.ceil_div(tile_size)
  var found = List.filled_by(end - start, at => tiles.full(start + at, story_count))
  for bit in @included {
    bitmap = bitmaps.chunk(bit, tile_count)[start..end]
    for at, edit tile in found { tiles.keep_only(edit tile, bitmap[at]) }
  }

  for bit in @excluded {
    bitmap = bitmaps.chunk(bit, tile_count)[start..end]
    for at, edit tile in found { tiles.remove_all(edit tile, bitmap[at]) }
  }

  found
}

// Returns a bitmap by position of the stories that are in the piece or match the rough filter in
// its range, but not both.
simd fn Listing.marks_of(self, index: Index, rough: Rough?, piece: Piece) -> List<Tile> {
  var marks = List.filled(@tile_count, empty_tile)
  known = rough else {
    piece.each_batch(any_size, stories => @flip(stories, edit marks))
    return marks
  }

  var mistakes = known.matches(index.story_count, piece.start, piece.end, index.by_story.bitmaps)
  for crowd in piece.crowds {
    tiles.flip(edit mistakes[crowd.index - piece.start], crowd.bits)
  }

  var buffer = tiles.no_members
  for at, tile in mistakes {
    size = tiles.members(tile, piece.start + at, edit buffer)
    @flip(buffer[..size], edit marks)
  }

  @flip(piece.loose, edit marks)
  marks
}

inline fn Listing.flip(self, stories: [u32], edit marks: [Tile]) {
  for story in stories {
    position = @positions[story]
    marks[position / tile_size][position / 64 % tile_words] ^= u64(1) << (position % 64)
  }
}

// Tiles by position, from the one with the index `start`. They have `count` stories.
data Part { start: Size, found: List<Tile>, count: Size }

simd fn Listing.combined(self, rough: Rough?, marks: [List<Tile>], start: Size, end: Size) -> Part {
  var found = if rough is some(known) {
    known.matches(@positions.size, start, end, @bitmaps)
  } else {
    List.filled(end - start, empty_tile)
  }

  for bitmap in marks {
    for at, edit tile in found { tiles.flip(edit tile, bitmap[start + at]) }
  }

  count = found.sum(tile => tiles.count(tile))
  Part { start, found, count }
}

simd fn Listing.write(self, part: Part, edit out: [Int]) {
  var buffer = tiles.no_members, done = 0
  for at, tile in part.found {
    size = tiles.members(tile, part.start + at, edit buffer)
    @ids.copy_to(buffer[..size], edit out[done..done + size])
    done += size
  }
}
