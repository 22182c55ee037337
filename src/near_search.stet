// Finds the stories that fail just one of a reader's choices. A choice is given as the ranks that
// would each meet it, so an included tag has one, and an unknown name has none.

part of search

pub spec fn are_valid(index: Index, choices: [RankSet]) -> Bool {
  every choice in choices { choice.is_valid(index.by_story.common.size) }
}

// How many of the choices a story fails.
pub spec fn failures(index: Index, story: Int, choices: [RankSet]) -> Int {
  choices.count(choice => not meets(index, story, choice))
}

pub spec fn is_near(index: Index, story: Int, choices: [RankSet], excluded: RankSet) -> Bool {
  0 <= story < index.story_count
    and failures(index, story, choices) == 1
    and not meets(index, story, excluded)
}

// Returns the stories that have no excluded tag, and meet all of the choices but one.
pub fn nearly_matching(index: Index, choices: [RankSet], excluded: RankSet) -> StorySet {
  proved require are_valid(index, choices), excluded.is_valid(index.by_story.common.size)

  claim every story: u32 {
    result.has(story) == is_near(index, story, choices, excluded)
  }

  tile_count = index.by_story.tile_count
  pieces = in_pieces(tile_count, (start, end) => near_tiles(index, choices, excluded, start, end))
  prove every story: u32 {
    story_set.is_in(pieces, story) == is_near(index, story, choices, excluded)
  } by {
    story_set.pieces_cover(pieces, story / tile_size)
  }

  StorySet.of(pieces)
}

// Searches the tiles in `start..end`, and reads each choice's lists just once.
simd fn near_tiles(
  index: Index,
  choices: [RankSet],
  excluded: RankSet,
  start: Size,
  end: Size,
) -> Piece {
  proved require are_valid(index, choices),
    excluded.is_valid(index.by_story.common.size),
    start <= end <= index.by_story.tile_count

  claim result.is_valid() and result.start == start and result.end == end
  claim every story: u32 {
    result.has(story)
      == (start <= story / tile_size < end and is_near(index, story, choices, excluded))
  }

  // The stories that have failed at most one choice so far, and those that have failed just one.
  var running = Piece { start, end, crowds: whole_crowds(index, start, end) }
  var missed = List.filled(end - start, tiles.empty_tile)
  for done, choice in choices {
    invariant every story: u32 {
      if start <= story / tile_size < end {
        running.has(story)
            == (story < index.story_count and failures(index, story, choices[..done]) <= 1)
          and is_marked(missed, start, story)
            == (story < index.story_count and failures(index, story, choices[..done]) == 1)
      }
    }

    apply_choice(index, choice, edit running, edit missed)
    drop_empty_crowds(edit running)
  }

  var piece = Piece { start, end: start }, buffer = tiles.no_members
  for at, tile in missed {
    invariant piece.is_valid() and piece.start == start and piece.end == start + at
    invariant every story: u32 {
      piece.has(story)
        == (start <= story / tile_size < start + at and is_marked(missed, start, story))
    }

    add_tile(edit piece, tile, edit buffer)
  }

  remove_excluded(index, excluded, edit piece)
  piece
}

// Returns a crowd for each of the tiles in `start..end`, with all of its stories.
inline fn whole_crowds(index: Index, start: Size, end: Size) -> List<Crowd> {
  proved require start <= end <= index.by_story.tile_count

  claim result.size == end - start and every at, crowd in result {
    crowd.index == start + at and crowd.count == size_of(crowd.bits)
  }

  claim every story: u32 {
    if start <= story / tile_size < end {
      result[story / tile_size - start].has(story) == (story < index.story_count)
    }
  }

  List.filled_by(end - start, at => {
    bits = tiles.full(start + at, index.story_count)
    Crowd { index: start + at, count: tiles.count(bits), bits }
  })
}

// Tries one more choice on the stories that are in the running.
inline fn apply_choice(index: Index, choice: RankSet, edit running: Piece, edit missed: [Tile]) {
  spec start = old running.start
  proved require choice.is_valid(index.by_story.common.size),
    running.is_valid(),
    running.loose.size == 0,
    missed.size == running.end - running.start

  claim running.is_valid()
    and running.start == old running.start
    and running.end == old running.end
    and running.loose.size == 0
  claim every story: u32 {
    if start <= story / tile_size < running.end {
      has_failed = (old running).has(story) and not meets(index, story, choice)
      was_missed = is_marked(old missed, start, story)
      running.has(story) == ((old running).has(story) and not (has_failed and was_missed))
        and is_marked(missed, start, story) == (was_missed != has_failed)
    }
  }

  var lacking = copy running.crowds
  remove_tagged(index, choice, edit lacking)
  add_failures(lacking, running.start, edit running.crowds, edit missed)
  recount(edit running.crowds)
}

// A story's first failure makes it a near miss, and its second takes it out of the running.
inline fn add_failures(failed: [Crowd], start: Size, edit running: [Crowd], edit missed: [Tile]) {
  proved require are_in_order(running, start, start + missed.size), failed.size == running.size
  proved require every at, crowd in failed { crowd.index == running[at].index }

  claim is_narrowed(running, old running, story => {
    not (failed.any(crowd => crowd.has(story)) and is_marked(old missed, start, story))
  })

  claim every story: u32 {
    is_marked(missed, start, story)
      == (is_marked(old missed, start, story) != failed.any(crowd => crowd.has(story)))
  }

  for at, edit crowd in running {
    invariant is_narrowed(running[..at], (old running)[..at], story => {
      not (failed.any(other => other.has(story)) and is_marked(old missed, start, story))
    })

    invariant every story: u32 {
      is_marked(missed, start, story)
        == (is_marked(old missed, start, story) != failed[..at].any(other => other.has(story)))
    }

    edit once = missed[crowd.index - start]
    var again = failed[at].bits
    tiles.keep_only(edit again, once)
    tiles.remove_all(edit crowd.bits, again)
    tiles.flip(edit once, failed[at].bits)
  }
}

// Returns the first of the choices that a story fails.
pub fn first_failed(index: Index, choices: [RankSet], story: u32) -> Int? {
  proved require are_valid(index, choices)

  claim if result is some(at) {
    0 <= at < choices.size and not meets(index, story, choices[at])
  } else {
    meets_all(index, story, choices)
  }

  choices.find_where(choice => lacks(index, story, choice))
}

inline fn lacks(index: Index, story: u32, choice: RankSet) -> Bool {
  proved require choice.is_valid(index.by_story.common.size)

  claim result == not meets(index, story, choice)

  tag_masks.avoids(index.by_story.masks[story], choice.mask)
    and not index.by_story.row(story).any(rank => sorted_has(choice.others, rank))
}
