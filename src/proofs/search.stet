// Words for taking stories out of a piece's crowds.

part of search

// Whether the crowds have just those of their earlier stories that pass a test.
spec fn is_narrowed(crowds: [Crowd], before: [Crowd], test: fn(u32) -> Bool) -> Bool {
  crowds.size == before.size and every at, crowd in crowds {
    crowd.index == before[at].index and every story: u32 {
      if story / tile_size == crowd.index {
        holds(crowd.bits, story) == (holds(before[at].bits, story) and test(story))
      }
    }
  }
}

proof fn narrowed_piece(piece: Piece, before: Piece, test: fn(u32) -> Bool) {
  require before.is_valid(), piece.start == before.start, piece.end == before.end
  require is_narrowed(piece.crowds, before.crowds, test),
    every crowd in piece.crowds { crowd.count == size_of(crowd.bits) }
  require is_rising(piece.loose),
    every story: u32 {
      piece.loose.has(story) == (before.loose.has(story) and test(story))
    }

  claim piece.is_valid()
  claim every story: u32 { piece.has(story) == (before.has(story) and test(story)) }
}

// Whether this many of the crowds come before a tile.
spec fn is_place(place: Int, crowds: [Crowd], tile: Int) -> Bool {
  0 <= place <= crowds.size and every at, crowd in crowds { (at < place) == (crowd.index < tile) }
}

spec fn Places.are_of(self, crowds: [Crowd]) -> Bool {
  @before.size > 0
    and @before[0] == 0
    and @before[@before.size - 1] == crowds.size
    and every at, place in @before { is_place(place, crowds, @start + at) }
}
