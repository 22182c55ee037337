// A set of story numbers. It has tiles where its stories are crowded, and lists the rest, so that
// work on it takes time in proportion to its size, and not to the archive's.

part proofs/story_set

import parallel
import ./sequences { is_distinct, is_rising, same_members }
import ./tiles { Tile, holds, size_of, stories_of, tile_size }

// A smaller set isn't worth sharing among threads.
const parallel_size = 800

pub const max_pieces = 4

// Stories are numbered in 32 bits.
pub const max_tiles = (1 << 32) / tile_size

// `count` is how many stories the tile with this index has.
pub data Crowd { index: Size, count: Size, bits: Tile }

pub spec fn Crowd.has(self, story: Int) -> Bool {
  story / tile_size == @index and holds(@bits, story)
}

// What one thread finds in the tiles `start..end`.
pub data Piece { start: Size, end: Size, crowds: List<Crowd> = [], loose: List<u32> = [] }

pub spec fn Piece.has(self, story: Int) -> Bool {
  @loose.any(other => other == story) or any crowd in @crowds { crowd.has(story) }
}

// Both lists are in rising order, and no tile has stories in both.
pub spec fn Piece.is_valid(self) -> Bool {
  @start <= @end <= max_tiles
    and is_rising(@loose)
    and (every story in @loose { @start <= story / tile_size < @end })
    and are_in_order(@crowds, @start, @end)
    and every crowd in @crowds {
      crowd.count == size_of(crowd.bits)
        and every story in @loose { story / tile_size != crowd.index }
    }
}

pub spec fn are_in_order(crowds: [Crowd], start: Int, end: Int) -> Bool {
  every later, crowd in crowds {
    start <= crowd.index < end and every earlier in 0..later { crowds[earlier].index < crowd.index }
  }
}

pub spec fn Piece.stories(self) -> [Int] { @batched(any_size) }

// The loose stories, and those of each crowd that has fewer than `below`.
pub spec fn Piece.batched(self, below: Int) -> [Int] { @loose + small_crowds(@crowds, below) }

pub spec fn small_crowds(crowds: [Crowd], below: Int) -> [Int] {
  crowds.flat_map(crowd => if crowd.count < below {
    stories_of(crowd.bits, crowd.index)
  } else {
    []
  })
}

pub spec fn large_crowds(crowds: [Crowd], least: Int) -> [Int] {
  crowds.flat_map(crowd => if crowd.count < least {
    []
  } else {
    stories_of(crowd.bits, crowd.index)
  })
}

pub type StorySet { pub readonly pieces: List<Piece>, pub readonly count: Size }
  claim are_pieces(@pieces)
  claim @count == stories_in(@pieces).size

pub spec fn StorySet.has(self, story: Int) -> Bool { is_in(@pieces, story) }

pub spec fn StorySet.stories(self) -> [Int] { stories_in(@pieces) }

pub spec fn is_in(pieces: [Piece], story: Int) -> Bool {
  any piece in pieces { piece.has(story) }
}

pub spec fn stories_in(pieces: [Piece]) -> [Int] { pieces.flat_map(piece => piece.stories()) }

// Each piece starts where the one before it ends.
pub spec fn are_pieces(pieces: [Piece]) -> Bool {
  every at, piece in pieces {
    piece.is_valid() and (at == 0 or piece.start == pieces[at - 1].end)
  }
}

pub spec fn spans(pieces: [Piece], start: Int, end: Int) -> Bool {
  pieces.size > 0 and pieces[0].start == start and pieces[pieces.size - 1].end == end
}

pub fn StorySet.of(take pieces: List<Piece>) -> StorySet {
  spec given = old pieces
  proved require are_pieces(given)

  claim every story: u32 { result.has(story) == is_in(given, story) }
  claim if given.size == 0 {
    result.count == 0
  } else {
    spans(result.pieces, given[0].start, given[given.size - 1].end)
  }

  counts = counts_of(pieces)
  count = counts.sum()
  proof sizes_add_up(pieces, counts)
  is_lopsided = count >= parallel_size and counts.any(ours => 2 * ours * max_pieces > 3 * count)
  if not is_lopsided { return StorySet { pieces, count } }

  even = evened_out(pieces, count)
  proof same_size(even, pieces)
  StorySet { pieces: even, count }
}

fn counts_of(pieces: [Piece]) -> List<Size> {
  proved require every piece in pieces { piece.is_valid() }

  claim result.size == pieces.size
    and every at, piece in pieces { result[at] == piece.stories().size }

  pieces.map(piece => piece.count())
}

fn Piece.count(self) -> Size {
  proved require @is_valid()

  claim result == @stories().size

  proof crowds_add_up(@crowds)
  @loose.size + @crowds.sum(crowd => crowd.count)
}

// Cuts the same stories into pieces of about equal size, so that threads share the later work.
fn evened_out(pieces: [Piece], count: Size) -> List<Piece> {
  proved require are_pieces(pieces), pieces.size > 0

  claim are_pieces(result) and spans(result, pieces[0].start, pieces[pieces.size - 1].end)
  claim every story: u32 { is_in(result, story) == is_in(pieces, story) }

  whole = joined(pieces)
  var before_crowd: List<Int> = [0]
  for at, crowd in whole.crowds { before_crowd.push(before_crowd[at] + crowd.count) }

  var even = List<Piece>(), start = whole.start
  for number in 0..max_pieces {
    invariant whole.start <= start <= whole.end and (number < max_pieces or start == whole.end)
    invariant are_pieces(even)
      and if number == 0 {
        even.size == 0 and start == whole.start
      } else {
        spans(even, whole.start, start)
      }

    invariant every story: u32 {
      is_in(even, story) == (whole.has(story) and story / tile_size < start)
    }

    // A binary search for the first tile that has this piece's share of the stories before it.
    var end = start, last = whole.end
    while end < last {
      invariant start <= end <= last <= whole.end and (number + 1 < max_pieces or last == whole.end)

      middle = (end + last) / 2
      (crowds, loose) = whole.before(middle)
      is_enough = number + 1 < max_pieces
        and (before_crowd[crowds] + loose) * max_pieces >= (number + 1) * count
      if is_enough { last = middle } else { end = middle + 1 }
    }

    piece = whole.between(start, end)
    even.push(piece)
    start = end
  }

  even
}

fn joined(pieces: [Piece]) -> Piece {
  proved require are_pieces(pieces), pieces.size > 0

  claim result.is_valid() and spans(pieces, result.start, result.end)
  claim every story: u32 { result.has(story) == is_in(pieces, story) }

  var whole = Piece { start: pieces[0].start, end: pieces[0].start }
  for at, piece in pieces {
    invariant whole.end == if at == 0 { whole.start } else { pieces[at - 1].end }

    whole.extend(piece)
  }

  whole
}

inline fn Piece.extend(edit self, next: Piece) {
  proved require @is_valid(), next.is_valid(), next.start == @end

  claim @is_valid() and @start == old @start and @end == next.end
  claim every story: u32 { @has(story) == ((old self).has(story) or next.has(story)) }

  @crowds.extend(next.crowds)
  @loose.extend(next.loose)
  @end = next.end
}

// Returns what's in the tiles `start..end`.
fn Piece.between(self, start: Size, end: Size) -> Piece {
  proved require @is_valid(), start <= end <= @end

  claim result.is_valid() and result.start == start and result.end == end
  claim every story: u32 {
    result.has(story) == (@has(story) and start <= story / tile_size < end)
  }

  (first_crowd, first_loose) = @before(start)
  (end_crowd, end_loose) = @before(end)
  crowds = @crowds[first_crowd..end_crowd]
  loose = @loose[first_loose..end_loose]
  Piece { start, end, crowds, loose }
}

// Returns how many of the crowds, and of the loose stories, come before a tile.
fn Piece.before(self, tile: Int) -> (Int, Int) {
  proved require @is_valid()

  claim every at, crowd in @crowds { (at < result.0) == (crowd.index < tile) }
  claim every at, story in @loose { (at < result.1) == (story / tile_size < tile) }

  crowds = @crowds.partition_point(crowd => crowd.index < tile)
  (crowds, @loose.partition_point(story => story / tile_size < tile))
}

pub inline fn StorySet.map_pieces<T>(self, work: pure fn(Piece) -> T) -> List<T> {
  if @count < parallel_size { @pieces.map(work) } else { parallel.map(@pieces, work) }
}

// Visits the loose stories, and those of each crowd that has fewer than `below`, a batch at a time.
pub inline fn Piece.each_batch(self, below: Size, visit: fn([u32])) {
  visit(@loose)
  if @crowds.is_empty() { return }

  var buffer = tiles.no_members
  for crowd in @crowds {
    if crowd.count >= below { continue }
    size = tiles.members(crowd.bits, crowd.index, edit buffer)
    visit(buffer[..size])
  }
}

// To visit all of a piece's stories, pass this to `each_batch`.
pub const any_size = tile_size + 1

// How many stories are in the crowds of at least `least`.
pub fn StorySet.count_in_crowds(self, least: Size) -> Size {
  claim result == @pieces.sum(piece => large_crowds(piece.crowds, least).size)

  prove every piece in @pieces {
    piece.crowds.sum(crowd => if crowd.count < least { 0 } else { crowd.count })
      == large_crowds(piece.crowds, least).size
  } by {
    large_crowds_add_up(piece.crowds, least)
  }

  @pieces.sum(piece => piece.crowds.sum(crowd => if crowd.count < least { 0 } else { crowd.count }))
}
