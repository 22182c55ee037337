// Why counts that are made a piece, a crowd or a story at a time add up to the set's.

part of counting

spec fn sum_at(parts: [List<u32>], at: Int) -> Int { parts.sum(part => Int(part.get(at) else 0)) }

proof fn parts_add_up(parts: [List<u32>], pieces: [Piece], at: Int, count_in: fn(Piece) -> Int) {
  require parts.size == pieces.size,
    every number, part in parts { 0 <= at < part.size and part[at] == count_in(pieces[number]) }
  decreases parts.size

  claim sum_at(parts, at) == pieces.sum(count_in)

  if parts.size > 0 {
    parts_add_up(parts[..parts.size - 1], pieces[..pieces.size - 1], at, count_in)
  }
}

proof fn pieces_add_up(index: Index, pieces: [Piece], rank: Int) {
  decreases pieces.size

  claim having(index, stories_in(pieces), rank)
    == pieces.sum(piece => having(index, piece.stories(), rank))

  if pieces.size > 0 { pieces_add_up(index, pieces[..pieces.size - 1], rank) }
}

// The masks and the bitmaps count each story once between them.
pub proof fn sparse_and_packed(index: Index, pieces: [Piece], packed: Int, rank: Int) {
  require every piece in pieces { piece.is_valid() }
  decreases pieces.size

  claim having(index, stories_in(pieces), rank)
    == having_sparse(index, pieces, packed, rank) + having_packed(index, pieces, packed, rank)
  claim having_packed(index, pieces, packed, rank)
    <= pieces.sum(piece => large_crowds(piece.crowds, packed).size)

  if pieces.size > 0 {
    sparse_and_packed(index, pieces[..pieces.size - 1], packed, rank)
    story_set.crowds_divide(pieces[pieces.size - 1].crowds, packed, story => index.has(story, rank))
  }
}

// No set has a tag more often than the archive does, and a set of all its stories has it as often.
pub proof fn at_most_its_uses(index: Index, stories: StorySet, rank: Int) {
  require is_of(index, stories), 0 <= rank < index.uses.size

  claim having(index, stories.stories(), rank) <= index.uses[rank]
  claim if stories.count >= index.story_count {
    having(index, stories.stories(), rank) == index.uses[rank]
  }

  spec all = range_list(0, index.story_count)
  story_set.counts_are_true(stories, index.story_count, story => index.has(story, rank))
  prove index.uses[rank] == all.count(story => index.has(story, rank)) by {
    prove index.tag_of[rank] >= 0
  }
}

proof fn crowd_in_bitmap(index: Index, crowd: Crowd, tile: tiles.Tile, bit: Int) {
  require every story in crowd.index * tiles.tile_size..(crowd.index + 1) * tiles.tile_size {
    holds(tile, story) == index.has(story, bit)
  }

  claim having(index, stories_of(crowd.bits, crowd.index), bit)
    == tiles.size_of_both(crowd.bits, tile, tiles.tile_words)

  tiles.shared_is_count(crowd.bits, tile, crowd.index)
}

// Whether a list has the rank of each of these stories' tags that isn't common.
spec fn lists_ranks(index: Index, ranks: [u32], stories: [Int]) -> Bool {
  (every rank in ranks { index.by_story.common.size <= rank < index.uses.size })
    and every rank in index.by_story.common.size..index.uses.size {
      ranks.count(other => other == rank) == having(index, stories, rank)
    }
}

proof fn joins_ranks(
  index: Index,
  ranks: [u32],
  stories: [Int],
  more_ranks: [u32],
  more_stories: [Int],
) {
  require lists_ranks(index, ranks, stories), lists_ranks(index, more_ranks, more_stories)

  claim lists_ranks(index, ranks + more_ranks, stories + more_stories)
}

proof fn row_counts(index: Index, story: u32) {
  require story < index.story_count

  spec row = index.by_story.others(story)
  claim every rank: Size {
    rank < index.by_story.common.size
      or row.count(other => other == rank) == Int(index.has(story, rank))
  } by {
    counted_once(row, rank)
  }

  claim lists_ranks(index, row, [story])
}

spec fn rows_of(index: Index, stories: [Int]) -> [u32] {
  stories.flat_map(story => index.by_story.others(story))
}

proof fn rows_join(index: Index, stories: [Int], more: [Int]) {
  claim rows_of(index, stories + more) == rows_of(index, stories) + rows_of(index, more)
}

proof fn rows_list_ranks(index: Index, stories: [Int]) {
  require every story in stories { 0 <= story < index.story_count }
  decreases stories.size

  claim lists_ranks(index, rows_of(index, stories), stories)

  if stories.size > 0 {
    spec earlier = stories[..stories.size - 1]
    spec last = stories[stories.size - 1]
    rows_list_ranks(index, earlier)
    row_counts(index, u32(last))
  }
}

proof fn record_counts(index: Index, story: u32, record: Frequent) {
  require story < index.story_count, is_record_of(record, index.by_story.others(story))

  spec row = index.by_story.others(story)
  spec frequent = row.filter(rank => rank < frequent_end)
  claim every rank in index.by_story.common.size..frequent_end {
    record.count(one => one == rank) == Int(record[0] != overflow and index.has(story, rank))
  } by {
    counted_once(row, rank)
    if frequent.size > lanes {} else {
      prove frequent.count(one => one == rank) == row.count(one => one == rank)
      prove record[..frequent.size] == frequent
      prove every one in record[frequent.size..] { one != rank }
      prove record[0] != overflow
    }
  }
}

proof fn run_is_count(sorted: [u32], first: Int, end: Int) {
  require 0 <= first < end <= sorted.size
  require every at, number in sorted { (number == sorted[first]) == (first <= at < end) }

  claim sorted.count(other => other == sorted[first]) == end - first
}
