// A set of story numbers. It has tiles where its stories are crowded, and lists the rest, so that
// work on it takes time in proportion to its size, and not to the archive's.

import parallel
import ./tiles { Tile }

// A smaller set isn't worth sharing among threads.
const parallel_size = 800

pub const max_pieces = 4

// `count` is how many stories the tile with this index has.
pub data Crowd { index: Size, count: Size, bits: Tile }

// What one thread finds in the tiles `start..end`. Both lists are in rising order, and no story
// is in both.
pub data Piece { start: Size, end: Size, crowds: List<Crowd> = [], loose: List<u32> = [] }

pub type StorySet { pub readonly pieces: List<Piece>, pub readonly count: Size }

pub fn StorySet.of(take pieces: List<Piece>) -> StorySet {
  counts = pieces.map(piece => piece.count())
  count = counts.sum()
  is_lopsided = count >= parallel_size and counts.any(ours => 2 * ours * max_pieces > 3 * count)
  StorySet { pieces: if is_lopsided { evened_out(pieces, count) } else { pieces }, count }
}

fn Piece.count(self) -> Size { @loose.size + @crowds.sum(crowd => crowd.count) }

// Cuts the same stories into pieces of about equal size, so that threads share the later work.
fn evened_out(pieces: [Piece], count: Size) -> List<Piece> {
  var whole = Piece { start: pieces[0].start, end: pieces[pieces.size - 1].end }
  for piece in pieces {
    whole.crowds.extend(piece.crowds)
    whole.loose.extend(piece.loose)
  }

  var before_crowd: List<Int> = [0]
  for at, crowd in whole.crowds { before_crowd.push(before_crowd[at] + crowd.count) }

  var even = List<Piece>(), start = whole.start, first_crowd = 0, first_loose = 0
  for number in 1..=max_pieces {
    // A binary search for the first tile that has this piece's share of the stories before it.
    var end = start, last = whole.end
    while end < last {
      middle = (end + last) / 2
      (crowds, loose) = whole.before(middle)
      is_enough =
        number < max_pieces and (before_crowd[crowds] + loose) * max_pieces >= number * count
      if is_enough { last = middle } else { end = middle + 1 }
    }

    (end_crowd, end_loose) = whole.before(end)
    crowds = whole.crowds[first_crowd..end_crowd]
    even.push(Piece { start, end, crowds, loose: whole.loose[first_loose..end_loose] })
    (start, first_crowd, first_loose) = (end, end_crowd, end_loose)
  }

  even
}

// Returns how many of the crowds, and of the loose stories, come before a tile.
fn Piece.before(self, tile: Int) -> (Int, Int) {
  crowds = @crowds.partition_point(crowd => crowd.index < tile)
  (crowds, @loose.partition_point(story => story / tiles.tile_size < tile))
}

pub inline fn StorySet.map_pieces<T>(self, work: pure fn(Piece) -> T) -> List<T> {
  if @count < parallel_size { @pieces.map(work) } else { parallel.map(@pieces, work) }
}

// Visits the loose stories, and those of each crowd that has fewer than `below`, a batch at a time.
pub inline fn Piece.each_batch(self, below: Size, visit: fn([u32])) {
  visit(@loose)
  if @crowds.is_empty() { return }

  var buffer = tiles.no_members
  for crowd in @crowds {
    if crowd.count >= below { continue }
    size = tiles.members(crowd.bits, crowd.index, edit buffer)
    visit(buffer[..size])
  }
}

// To visit all of a piece's stories, pass this to `each_batch`.
pub const any_size = tiles.tile_size + 1

// How many stories are in the crowds of at least `least`.
pub fn StorySet.count_in_crowds(self, least: Size) -> Size {
  @pieces.sum(piece => piece.crowds.sum(crowd => if crowd.count < least { 0 } else { crowd.count }))
}
