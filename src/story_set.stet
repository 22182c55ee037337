// A set of story numbers. It has tiles where its stories are crowded, and lists the rest, so that
// work on it takes time in proportion to its size, and not to the archive's.

import parallel
import ./tiles { Tile }

// A smaller set isn't worth sharing among threads.
const parallel_size = 1500

// `count` is how many stories the tile with this index has.
pub data Crowd { index: Size, count: Size, bits: Tile }

// What one thread finds in the tiles `start..end`. Both lists are in rising order, and no story
// is in both.
pub data Piece { start: Size, end: Size, crowds: List<Crowd> = [], loose: List<u32> = [] }

pub type StorySet { pub readonly pieces: List<Piece>, pub readonly count: Size }

pub fn StorySet.of(take pieces: List<Piece>) -> StorySet {
  count = pieces.sum(piece => piece.loose.size + piece.crowds.sum(crowd => crowd.count))
  StorySet { pieces, count }
}

pub inline fn StorySet.map_pieces<T>(self, work: pure fn(Piece) -> T) -> List<T> {
  if @count < parallel_size { @pieces.map(work) } else { parallel.map(@pieces, work) }
}

// Visits the loose stories, and those of each crowd that has fewer than `below`, a batch at a time.
pub inline fn Piece.each_batch(self, below: Size, visit: fn([u32])) {
  visit(@loose)
  if @crowds.is_empty() { return }

  var buffer = tiles.no_members
  for crowd in @crowds {
    if crowd.count >= below { continue }
    size = tiles.members(crowd.bits, crowd.index, edit buffer)
    visit(buffer[..size])
  }
}

// To visit all of a piece's stories, pass this to `each_batch`.
pub const any_size = tiles.tile_size + 1

// How many stories are in the crowds of at least `least`.
pub fn StorySet.count_in_crowds(self, least: Size) -> Size {
  @pieces.sum(piece => piece.crowds.sum(crowd => if crowd.count < least { 0 } else { crowd.count }))
}
