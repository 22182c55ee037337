// Why a set's pieces list each of its stories just once.

part of story_set

// Whether a list has each story that passes a test once, and nothing else.
pub spec fn lists_once(stories: [Int], test: fn(Int) -> Bool) -> Bool {
  is_distinct(stories)
    and (every story in stories { 0 <= story <= u32.max_value() and test(story) })
    and every story: u32 { not test(story) or stories.has(story) }
}

proof fn fits_a_tile(crowd: Crowd) {
  claim size_of(crowd.bits) == stories_of(crowd.bits, crowd.index).size <= tile_size

  tiles.size_is_count(crowd.bits, crowd.index)
}

proof fn crowds_add_up(crowds: [Crowd]) {
  require every crowd in crowds { crowd.count == size_of(crowd.bits) }
  decreases crowds.size

  claim small_crowds(crowds, any_size).size == crowds.sum(crowd => crowd.count)

  if crowds.size > 0 {
    crowds_add_up(crowds[..crowds.size - 1])
    fits_a_tile(crowds[crowds.size - 1])
  }
}

proof fn large_crowds_add_up(crowds: [Crowd], least: Int) {
  require every crowd in crowds { crowd.count == size_of(crowd.bits) }
  decreases crowds.size

  claim large_crowds(crowds, least).size
    == crowds.sum(crowd => if crowd.count < least { 0 } else { crowd.count })

  if crowds.size > 0 {
    large_crowds_add_up(crowds[..crowds.size - 1], least)
    fits_a_tile(crowds[crowds.size - 1])
  }
}

// Each crowd is either small or large.
pub proof fn crowds_divide(crowds: [Crowd], least: Int, test: fn(Int) -> Bool) {
  require every crowd in crowds { crowd.count == size_of(crowd.bits) }
  decreases crowds.size

  claim small_crowds(crowds, any_size).count(test)
    == small_crowds(crowds, least).count(test) + large_crowds(crowds, least).count(test)

  if crowds.size > 0 {
    crowds_divide(crowds[..crowds.size - 1], least, test)
    fits_a_tile(crowds[crowds.size - 1])
  }
}

proof fn sizes_add_up(pieces: [Piece], counts: [Int]) {
  require counts.size == pieces.size,
    every at, piece in pieces { counts[at] == piece.stories().size }
  decreases pieces.size

  claim counts.sum() == stories_in(pieces).size

  if pieces.size > 0 {
    sizes_add_up(pieces[..pieces.size - 1], counts[..counts.size - 1])
  }
}

proof fn crowds_list_once(crowds: [Crowd]) {
  require are_in_order(crowds, 0, max_tiles),
    every crowd in crowds { crowd.count == size_of(crowd.bits) }
  decreases crowds.size

  claim lists_once(small_crowds(crowds, any_size), story => crowds.any(crowd => crowd.has(story)))

  if crowds.size > 0 {
    spec earlier = crowds[..crowds.size - 1]
    spec last = crowds[crowds.size - 1]
    crowds_list_once(earlier)
    tiles.stories_are_held(last.bits, last.index)
  }
}

pub proof fn piece_lists_once(piece: Piece) {
  require piece.is_valid()

  claim lists_once(piece.stories(), story => piece.has(story))

  crowds_list_once(piece.crowds)
}

pub proof fn one_more_piece(pieces: [Piece], piece: Piece) {
  claim every story: u32 {
    is_in(pieces + [piece], story) == (is_in(pieces, story) or piece.has(story))
  }
}

pub proof fn pieces_rise(pieces: [Piece]) {
  require are_pieces(pieces)

  claim every later in 0..pieces.size {
    every earlier in 0..later { pieces[earlier].end <= pieces[later].start }
  }
}

pub proof fn pieces_cover(pieces: [Piece], tile: Int) {
  require are_pieces(pieces), pieces.size > 0
  decreases pieces.size

  claim if pieces[0].start <= tile < pieces[pieces.size - 1].end {
    any piece in pieces { piece.start <= tile < piece.end }
  }

  if pieces.size > 1 { pieces_cover(pieces[..pieces.size - 1], tile) }
}

pub proof fn pieces_list_once(pieces: [Piece]) {
  require are_pieces(pieces)
  decreases pieces.size

  claim lists_once(stories_in(pieces), story => is_in(pieces, story))

  if pieces.size > 0 {
    spec earlier = pieces[..pieces.size - 1]
    spec last = pieces[pieces.size - 1]
    pieces_list_once(earlier)
    piece_lists_once(last)
    prove stories_in(pieces) == stories_in(earlier) + last.stories()
  }
}

proof fn same_size(ours: [Piece], theirs: [Piece]) {
  require are_pieces(ours),
    are_pieces(theirs),
    every story: u32 { is_in(ours, story) == is_in(theirs, story) }

  claim stories_in(ours).size == stories_in(theirs).size

  pieces_list_once(ours)
  same_members(stories_in(ours), stories_in(theirs))
}

// A set's count is how many stories it has, and counting through its list counts each of them once.
pub proof fn counts_are_true(set: StorySet, end: Int, test: fn(Int) -> Bool) {
  require 0 <= end <= 1 << 32, every story: u32 { story < end or not set.has(story) }

  claim set.count == range_list(0, end).count(story => set.has(story))
  claim set.stories().count(test)
    == range_list(0, end).count(story => set.has(story) and test(story))

  pieces_list_once(set.pieces)
  sequences.filtered_range(0, end, story => set.has(story))
  same_members(set.stories(), range_list(0, end).filter(story => set.has(story)))
}
