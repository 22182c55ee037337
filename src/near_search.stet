// Finds the stories that fail just one of a reader's choices. Here each choice is a group, so an
// included tag is a group of one, and an unknown name is a group that no story meets.

part of search

// Returns the stories that have no excluded tag, and meet all of the choices but one.
pub fn nearly_matching(index: Index, choices: [Choice], excluded: Choice) -> StorySet {
  tile_count = index.by_story.tile_count
  count = (tile_count / least_piece_tiles).clamp(1, max_pieces)
  pieces = parallel.filled_by(count, piece => {
    (start, end) = (piece * tile_count / count, (piece + 1) * tile_count / count)
    near_tiles(index, choices, excluded, start, end)
  })

  StorySet.of(pieces)
}

// Searches the tiles in `start..end`, and reads each choice's lists just once.
simd fn near_tiles(
  index: Index,
  choices: [Choice],
  excluded: Choice,
  start: Size,
  end: Size,
) -> Piece {
  // The stories that have failed at most one choice so far, and those that have failed just one.
  var running = List.filled_by(end - start, at => {
    bits = tiles.full(start + at, index.story_count)
    Crowd { index: start + at, count: tiles.count(bits), bits }
  })

  var missed = List.filled(end - start, tiles.empty_tile)
  for choice in choices {
    var lacking = copy running
    remove_common(index, choice.common, edit lacking)
    remove_listed(index, choice.others, edit lacking)
    for at, edit crowd in running {
      add_failures(lacking[at].bits, edit crowd.bits, edit missed[crowd.index - start])
    }

    // This lets later lists skip the blocks in the tiles that have nothing left.
    recount(edit running)
    running.retain(crowd => crowd.count > 0)
  }

  var piece = Piece { start, end: start }, buffer = tiles.no_members
  for tile in missed { add_tile(edit piece, tile, edit buffer) }
  remove_excluded(index, excluded, edit piece)
  piece
}

// A story's first failure makes it a near miss, and its second takes it out of the running.
inline fn add_failures(failed: Tile, edit running: Tile, edit missed: Tile) {
  var again = failed
  tiles.keep_only(edit again, missed)
  tiles.remove_all(edit running, again)
  tiles.flip(edit missed, failed)
}

// Returns the first of the choices that a story fails.
pub fn first_failed(index: Index, choices: [Choice], story: u32) -> Int? {
  mask = index.by_story.masks[story]
  ranks = index.by_story.row(story)
  choices.find_where(choice => {
    passes(mask, empty_mask, choice.mask) and not ranks.any(rank => has(choice.others, rank))
  })
}
