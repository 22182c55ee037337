// Why each way of listing a set gives its stories' positions, in order.

part of listing

spec fn inverse_of(positions: [u32]) -> [Int] {
  opaque

  require is_distinct(positions), every position in positions { position < positions.size }

  claim are_inverses(positions, result)

  proof sequences.has_every_number(positions)

  range_list(0, positions.size)
    .map(position => positions.find_where(other => other == position) else 0)
}

// A set has as many positions as stories, and as many that pass a test.
pub proof fn counts_by_position(listing: Listing, set: StorySet, test: fn(Int) -> Bool) {
  require every story: u32 { story < listing.positions.size or not set.has(story) }

  claim listing.positions_of(set).size == set.count
  claim listing.positions_of(set).count(position => test(listing.story_at(position)))
    == set.stories().count(test)

  spec positions = listing.positions_of(set)
  spec stories = positions.map(position => listing.story_at(position))
  sequences.filtered_range(
    0,
    listing.positions.size,
    position => set.has(listing.story_at(position)),
  )
  story_set.pieces_list_once(set.pieces)

  prove every story in stories { set.stories().has(story) } by { prove set.has(u32(story)) }
  prove every story in set.stories() { stories.has(story) } by {
    prove set.has(u32(story)) and listing.story_at(listing.positions[story]) == story
    prove positions.has(listing.positions[story])
  }

  sequences.same_members(stories, set.stories())
  prove stories.count(test) == set.stories().count(test)
}

proof fn sorts_positions(listing: Listing, set: StorySet, unsorted: [u32], sorted: [u32]) {
  require every story: u32 { story < listing.positions.size or not set.has(story) }
  require unsorted.size == set.stories().size,
    every at, story in set.stories() { unsorted[at] == (listing.positions.get(story) else 0) }
  require is_permutation(sorted, unsorted),
    every at in 1..sorted.size { sorted[at - 1] <= sorted[at] }

  claim sorted == listing.positions_of(set)

  story_set.pieces_list_once(set.pieces)

  prove every at, position in unsorted {
    position < listing.positions.size and listing.story_at(position) == set.stories()[at]
  }

  sequences.filtered_range(
    0,
    listing.positions.size,
    position => set.has(listing.story_at(position)),
  )
  prove every position in listing.positions_of(set) { unsorted.has(u32(position)) } by {
    prove set.stories().has(u32(listing.story_at(position)))
  }

  sequences.same_if_rising(sorted, listing.positions_of(set))
}

spec fn is_in_all(bitmaps: [Tile], tile_count: Int, bits: [u32], story: Int) -> Bool {
  every bit in bits { is_in_bitmap(bitmaps, tile_count, bit, story) }
}

spec fn is_in_none(bitmaps: [Tile], tile_count: Int, bits: [u32], story: Int) -> Bool {
  every bit in bits { not is_in_bitmap(bitmaps, tile_count, bit, story) }
}

spec fn accepts(rough: Rough?, index: Index, story: Int) -> Bool {
  rough is some(known)
    and 0 <= story < index.story_count
    and has_all(index, story, known.included)
    and has_none(index, story, known.excluded)
}

spec fn has_bitmaps(rough: Rough?, index: Index) -> Bool {
  known = rough else return true
  count = min(index.by_story.common.size, max_bitmaps)
  (every bit in known.included { bit < count }) and every bit in known.excluded { bit < count }
}

// If a rough filter excludes as many tags as the real one, it's the same.
spec fn is_exact_if_whole(rough: Rough?, filter: Filter) -> Bool {
  known = rough else return true
  all = filter.excluded.common + filter.excluded.others
  known.included == filter.included.common
    and filter.included.others == []
    and filter.groups.size == 0
    and (known.excluded.size != all.size or known.excluded == all)
}

// Whether flipping each of these stories' marks changes a position's.
spec fn Listing.flips(self, stories: [Int], position: Int) -> Bool {
  stories.count(story => story == @story_at(position)) % 2 == 1
}

proof fn flips_once(listing: Listing, stories: [Int]) {
  require is_distinct(stories)

  claim every position: u32 {
    listing.flips(stories, position) == stories.has(listing.story_at(position))
  }
}

spec fn Listing.are_marks_of(
  self,
  marks: [Tile],
  index: Index,
  rough: Rough?,
  piece: Piece,
) -> Bool {
  every position: u32 {
    is_marked(marks, 0, position) == is_mistake(index, rough, piece, @story_at(position))
  }
}

spec fn is_mistake(index: Index, rough: Rough?, piece: Piece, story: Int) -> Bool {
  piece.has(story)
    != (piece.start <= story / tile_size < piece.end and accepts(rough, index, story))
}

spec fn is_odd(marks: [List<Tile>], position: Int) -> Bool {
  marks.count(bitmap => is_marked(bitmap, 0, position)) % 2 == 1
}

// Only the piece whose range has a story marks it.
proof fn marked_by_one(
  index: Index,
  rough: Rough?,
  pieces: [Piece],
  marks: [List<Tile>],
  position: u32,
  story: Int,
) {
  require story_set.are_pieces(pieces),
    pieces.size == marks.size,
    pieces.size > 0,
    pieces[0].start == 0
  require every at, bitmap in marks {
    is_marked(bitmap, 0, position) == is_mistake(index, rough, pieces[at], story)
  }

  decreases pieces.size

  spec last = pieces[pieces.size - 1]
  claim is_odd(marks, position)
    == (story_set.is_in(pieces, story)
      != (story / tile_size < last.end and accepts(rough, index, story)))
  claim if story_set.is_in(pieces, story) { story / tile_size < last.end }

  if pieces.size > 1 {
    marked_by_one(index, rough, pieces[..pieces.size - 1], marks[..marks.size - 1], position, story)
  }
}

proof fn marks_correct(
  listing: Listing,
  index: Index,
  rough: Rough?,
  set: StorySet,
  marks: [List<Tile>],
  position: u32,
) {
  require story_set.spans(set.pieces, 0, index.by_story.tile_count), marks.size == set.pieces.size
  require every at, bitmap in marks { listing.are_marks_of(bitmap, index, rough, set.pieces[at]) }

  spec story = listing.story_at(position)
  claim (accepts(rough, index, story) != is_odd(marks, position)) == set.has(story)

  marked_by_one(index, rough, set.pieces, marks, position, story)
}

spec fn members_of(found: [Tile], start: Int) -> [Int] {
  decreases found.size

  if found.size == 0 { return [] }
  members_of(found[..found.size - 1], start)
    + stories_of(found[found.size - 1], start + found.size - 1)
}

spec fn Part.positions(self) -> [Int] { members_of(@found, @start) }

spec fn positions_in(parts: [Part]) -> [Int] { parts.flat_map(part => part.positions()) }

// Whether the part has just those positions in its range that pass a test.
spec fn Part.shows(self, test: fn(Int) -> Bool) -> Bool {
  every position in @start * tile_size..(@start + @found.size) * tile_size {
    is_marked(@found, @start, position) == test(position)
  }
}

proof fn members_add_up(found: [Tile], start: Size) {
  decreases found.size

  claim members_of(found, start).size == found.sum(tile => tiles.size_of(tile))

  if found.size > 0 {
    members_add_up(found[..found.size - 1], start)
    tiles.size_is_count(found[found.size - 1], start + found.size - 1)
  }
}

proof fn members_are_marked(found: [Tile], start: Size, test: fn(Int) -> Bool) {
  spec end = (start + found.size) * tile_size

  require every position in start * tile_size..end {
    is_marked(found, start, position) == test(position)
  }

  decreases found.size

  claim members_of(found, start) == range_list(start * tile_size, end).filter(test)

  if found.size > 0 {
    members_are_marked(found[..found.size - 1], start, test)
    range_list_join(start * tile_size, end - tile_size, end)
    filter_same(
      range_list(end - tile_size, end),
      position => holds(found[found.size - 1], position),
      test,
    )
  }
}

proof fn parts_join(listing: Listing, set: StorySet, parts: [Part]) {
  require parts.size > 0, parts[0].start == 0
  require every at in 1..parts.size {
    parts[at].start == parts[at - 1].start + parts[at - 1].found.size
  }

  require every part in parts { part.shows(position => set.has(listing.story_at(position))) }
  decreases parts.size

  spec last = parts[parts.size - 1]
  spec end = (last.start + last.found.size) * tile_size
  claim positions_in(parts) == listing.positions_between(set, 0, end)

  members_are_marked(last.found, last.start, position => set.has(listing.story_at(position)))
  range_list_join(0, last.start * tile_size, end)
  if parts.size > 1 { parts_join(listing, set, parts[..parts.size - 1]) }
}

proof fn nothing_past_the_end(listing: Listing, set: StorySet) {
  spec end = listing.tile_count * tile_size
  claim listing.positions_between(set, 0, end) == listing.positions_of(set)

  range_list_join(0, listing.positions.size, end)
  filter_none(
    range_list(listing.positions.size, end),
    position => set.has(listing.story_at(position)),
  )
}
