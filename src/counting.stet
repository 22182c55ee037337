// Counts how many of a set's stories have each tag.

part proofs/counting

import sorted/numbers
import ./frequent_tags { Frequent, frequent_end, is_record_of, lanes, overflow }
import ./index { Index, has_rank, is_row }
import ./sequences { counted_once }
import ./story_set { Crowd, Piece, StorySet, any_size, large_crowds, small_crowds, stories_in }
import ./tag_masks { MaskTally, marks, mask_bits }
import ./tiles { holds, stories_of }

// For each story in the set, sorting its tags takes about as long as this many counters would.
const counters_per_story = 64

const spare_counters = 16

// How many of these stories have the tag with this rank.
pub spec fn having(index: Index, stories: [Int], rank: Int) -> Int {
  stories.count(story => index.has(story, rank))
}

// The same, for a set's loose stories and its crowds of fewer than `packed`.
pub spec fn having_sparse(index: Index, pieces: [Piece], packed: Int, rank: Int) -> Int {
  pieces.sum(piece => having(index, piece.batched(packed), rank))
}

// The same, for its other crowds.
pub spec fn having_packed(index: Index, pieces: [Piece], packed: Int, rank: Int) -> Int {
  pieces.sum(piece => having(index, large_crowds(piece.crowds, packed), rank))
}

// Counts the common tags by their bits, leaving out the crowds of `packed` stories or more.
pub fn by_masks(index: Index, stories: StorySet, packed: Size) -> List<u32> {
  claim result.size == mask_bits
  claim every bit in 0..index.by_story.common.size {
    result[bit] == having_sparse(index, stories.pieces, packed, bit)
  }

  counted = stories.map_pieces(piece => count_masks(index, piece, packed))
  prove every bit in 0..index.by_story.common.size {
    sum_at(counted, bit) == having_sparse(index, stories.pieces, packed, bit)
  } by {
    parts_add_up(counted, stories.pieces, bit, piece => having(index, piece.batched(packed), bit))
  }

  total_of(counted)
}

simd fn count_masks(index: Index, piece: Piece, packed: Size) -> List<u32> {
  claim result.size == mask_bits
  claim every bit in 0..index.by_story.common.size {
    result[bit] == having(index, piece.batched(packed), bit)
  }

  var tally = MaskTally.new()
  spec var seen = List<Int>()
  piece.each_batch(packed, stories => {
    invariant tally.is_valid() and every bit in 0..index.by_story.common.size {
      tally.count(bit) == having(index, seen, bit)
    }

    add_masks(index, stories, edit tally)
    spec seen = seen + stories
  })

  prove seen == piece.batched(packed)
  tally.into_counts()
}

inline fn add_masks(index: Index, stories: [u32], edit tally: MaskTally) {
  proved require tally.is_valid()

  claim tally.is_valid()
  claim every bit in 0..index.by_story.common.size {
    tally.count(bit) == (old tally).count(bit) + having(index, stories, bit)
  }

  spec var done = 0
  index.by_story.each_mask(stories, (_, mask) => {
    // The tally has gained the masks of the stories so far.
    invariant 0 <= done <= stories.size and every bit in 0..index.by_story.common.size {
      tally.count(bit) == (old tally).count(bit) + having(index, stories[..done], bit)
    }

    tally.add(mask)
    spec done += 1
  })
}

// Counts each of these common tags, in only the crowds of `packed` stories or more.
pub fn by_bitmaps(index: Index, stories: StorySet, packed: Size, bits: [u32]) -> List<u32> {
  proved require every bit in bits { bit < index.by_story.common.size }

  claim result.size == bits.size
  claim every at, bit in bits {
    result[at] == having_packed(index, stories.pieces, packed, bit)
  }

  counted = stories.map_pieces(piece => count_bitmaps(index, piece, packed, bits))
  prove every at, bit in bits {
    sum_at(counted, at) == having_packed(index, stories.pieces, packed, bit)
  } by {
    parts_add_up(
      counted,
      stories.pieces,
      at,
      piece => having(index, large_crowds(piece.crowds, packed), bit),
    )
  }

  total_of(counted)
}

simd fn count_bitmaps(index: Index, piece: Piece, packed: Size, bits: [u32]) -> List<u32> {
  proved require every bit in bits { bit < index.by_story.common.size }

  claim result.size == bits.size
  claim every at, bit in bits {
    result[at] == having(index, large_crowds(piece.crowds, packed), bit)
  }

  var counts = List.filled(bits.size, u32(0))
  for at, bit in bits {
    bitmap = index.by_story.bitmap(bit)
    var count = 0
    for done, crowd in piece.crowds {
      invariant count == having(index, large_crowds(piece.crowds[..done], packed), bit)

      if crowd.count < packed { continue }
      bitmap.prefetch(crowd.index + 2)
      count += tiles.count_both(crowd.bits, bitmap[crowd.index])
      proof crowd_in_bitmap(index, crowd, bitmap[crowd.index], bit)
    }

    counts[at] = u32(count)
  }

  counts
}

// Whether `found` has each rank in `start..end` whose count is at least `least`, once, with that
// count.
pub spec fn are_counts(
  found: [(u32, u32)],
  start: Int,
  end: Int,
  least: Int,
  count_of: fn(Int) -> Int,
) -> Bool {
  (every later, pair in found {
    start <= pair.0 < end
      and pair.1 == count_of(pair.0)
      and every earlier in 0..later { found[earlier].0 < pair.0 }
  })
    and every rank in start..end {
      count_of(rank) < least or any pair in found { pair.0 == rank }
    }
}

// Returns the rank and the count of each tag that isn't common, and that at least `least` of the
// stories have.
pub fn others(index: Index, stories: StorySet, least: Size) -> List<(u32, u32)> {
  require least > 0
  proved require is_of(index, stories)

  claim are_counts(
    result,
    index.by_story.common.size,
    index.uses.size,
    least,
    rank => having(index, stories.stories(), rank),
  )

  start = index.common_count()
  end = start + index.uses[start..].partition_point(uses => uses >= least)
  prove every rank in end..index.uses.size { having(index, stories.stories(), rank) < least } by {
    at_most_its_uses(index, stories, rank)
  }

  if end == start { return [] }
  if end > frequent_end and end / counters_per_story >= stories.count {
    return by_sorting(index, stories, least)
  }

  counts = by_counters(index, stories, end)
  var found = List<(u32, u32)>()
  for rank in start..end {
    if counts[rank] >= least { found.push((u32(rank), counts[rank])) }
  }

  found
}

// Whether a set has only this index's stories.
pub spec fn is_of(index: Index, stories: StorySet) -> Bool {
  every story: u32 { story < index.story_count or not stories.has(story) }
}

// Counts the ranks below `end`, other than the common ones.
pub fn by_counters(index: Index, stories: StorySet, end: Size) -> List<u32> {
  claim result.size == end
  claim every rank in index.by_story.common.size..end {
    result[rank] == having(index, stories.stories(), rank)
  }

  counted = stories.map_pieces(piece => {
    if end <= frequent_end {
      count_frequent(index, piece, end)
    } else {
      count_rows(index, piece, end)
    }
  })

  prove every rank in index.by_story.common.size..end {
    sum_at(counted, rank) == having(index, stories.stories(), rank)
  } by {
    parts_add_up(counted, stories.pieces, rank, piece => having(index, piece.stories(), rank))
    pieces_add_up(index, stories.pieces, rank)
  }

  total_of(counted)
}

// Counts the ranks below `end`, which are all frequent ones.
fn count_frequent(index: Index, piece: Piece, end: Size) -> List<u32> {
  require end <= frequent_end
  proved require end <= frequent_end

  claim result.size == end
  claim every rank in index.by_story.common.size..end {
    result[rank] == having(index, piece.stories(), rank)
  }

  var counts = List.filled(frequent_end + spare_counters, u32(0)), overflowed = List<u32>()
  spec var seen = List<Int>()
  piece.each_batch(any_size, stories => {
    invariant every rank in index.by_story.common.size..frequent_end {
      counts[rank] + having(index, overflowed, rank) == having(index, seen, rank)
    }

    add_frequent(index, stories, edit counts, edit overflowed)
    spec seen = seen + stories
  })

  prove seen == piece.stories()
  add_rows(index, overflowed, frequent_end, edit counts)
  counts.truncate(end)
  counts
}

// Counts the frequent tags in each story's record, or else notes that they overflowed it.
inline fn add_frequent(
  index: Index,
  stories: [u32],
  edit counts: [u32],
  edit overflowed: List<u32>,
) {
  proved require counts.size > overflow

  claim every rank in index.by_story.common.size..frequent_end {
    counts[rank] + having(index, overflowed, rank)
      == (old counts)[rank] + having(index, old overflowed, rank) + having(index, stories, rank)
  }

  spec var done = 0
  index.by_story.each_frequent(stories, (story, ranks) => {
    invariant 0 <= done <= stories.size
    invariant every rank in index.by_story.common.size..frequent_end {
      counts[rank] + having(index, overflowed, rank)
        == (old counts)[rank]
          + having(index, old overflowed, rank)
          + having(index, stories[..done], rank)
    }

    prove story == stories[done]
    proof record_counts(index, story, ranks)
    spec before = counts
    for at, rank in ranks {
      invariant every other in 0..frequent_end {
        counts[other] == before[other] + ranks[..at].count(one => one == other)
      }

      counts[rank] += 1
    }

    if ranks[0] == overflow { overflowed.push(story) }
    spec done += 1
  })
}

// Counts the ranks below `end`.
fn count_rows(index: Index, piece: Piece, end: Size) -> List<u32> {
  claim result.size == end
  claim every rank in index.by_story.common.size..end {
    result[rank] == having(index, piece.stories(), rank)
  }

  var counts = List.filled(end + spare_counters, u32(0))
  spec var seen = List<Int>()
  piece.each_batch(any_size, stories => {
    invariant counts.size == end + spare_counters
    invariant every rank in index.by_story.common.size..end {
      counts[rank] == having(index, seen, rank)
    }

    add_rows(index, stories, end, edit counts)
    spec seen = seen + stories
  })

  prove seen == piece.stories()
  counts.truncate(end)
  counts
}

// The ranks from `end` on share some spare counters, which saves a branch. With only one, each
// addition would wait for the last.
inline fn add_rows(index: Index, stories: [u32], end: Size, edit counts: [u32]) {
  proved require counts.size == end + spare_counters

  claim every rank in index.by_story.common.size..end {
    counts[rank] == (old counts)[rank] + having(index, stories, rank)
  }

  spec var done = 0
  index.by_story.each_row(stories, (_, ranks) => {
    invariant 0 <= done <= stories.size

    prove ranks == index.by_story.others(stories[done])
    proof row_counts(index, stories[done])
    spec before = counts
    for at, rank in ranks {
      invariant every other in 0..end {
        counts[other] == before[other] + ranks[..at].count(one => one == other)
      }

      counts[min(Int(rank), end + rank % spare_counters)] += 1
    }

    spec done += 1
  })
}

// Like `others`, for a set that's small enough to list and sort all of its tags.
fn by_sorting(index: Index, stories: StorySet, least: Size) -> List<(u32, u32)> {
  require least > 0

  claim are_counts(
    result,
    index.by_story.common.size,
    index.uses.size,
    least,
    rank => having(index, stories.stories(), rank),
  )

  var ranks = List<u32>()
  parts = stories.map_pieces(piece => list_rows(index, piece))
  for at, part in parts {
    invariant lists_ranks(index, ranks, stories_in(stories.pieces[..at]))

    proof joins_ranks(
      index,
      ranks,
      stories_in(stories.pieces[..at]),
      part,
      stories.pieces[at].stories(),
    )
    ranks.extend(part)
  }

  numbers.sort_u32s(edit ranks)

  runs_of(ranks, least)
}

fn list_rows(index: Index, piece: Piece) -> List<u32> {
  claim lists_ranks(index, result, piece.stories())

  var all = List<u32>()
  spec var seen = List<Int>()
  piece.each_batch(any_size, stories => {
    invariant all == rows_of(index, seen) and every story in seen { 0 <= story < index.story_count }

    append_rows(index, stories, edit all)
    proof rows_join(index, seen, stories)
    spec seen = seen + stories
  })

  prove seen == piece.stories()
  proof rows_list_ranks(index, seen)
  all
}

inline fn append_rows(index: Index, stories: [u32], edit all: List<u32>) {
  claim all == old all + rows_of(index, stories)
    and every story in stories { story < index.story_count }

  spec var done = 0
  index.by_story.each_row(stories, (_, ranks) => {
    all.extend(ranks)
    spec done += 1
  })
}

// Returns each number that a sorted list has at least `least` times, and how many times that is.
fn runs_of(sorted: [u32], least: Size) -> List<(u32, u32)> {
  proved require least > 0,
    every later in 0..sorted.size {
      every earlier in 0..later { sorted[earlier] <= sorted[later] }
    }

  claim are_counts(result, 0, 1 << 32, least, number => sorted.count(other => other == number))
  claim every pair in result { sorted.has(pair.0) }

  var found = List<(u32, u32)>(), first = 0
  for at, number in sorted {
    spec next = if at < sorted.size { Int(sorted[at]) } else { 1 << 32 }

    invariant 0 <= first <= at
      and (every earlier in 0..first { sorted[earlier] < next })
      and every same in first..at { sorted[same] == next }
    invariant are_counts(found, 0, next, least, one => sorted.count(other => other == one))

    if sorted.get(at + 1) == number { continue }
    proof run_is_count(sorted, first, at + 1)
    if at + 1 - first >= least { found.push((number, u32(at + 1 - first))) }
    first = at + 1
  }

  found
}

simd fn total_of(take parts: List<List<u32>>) -> List<u32> {
  spec all = old parts
  proved require every part in all { part.size == all[0].size }

  claim all.size > 0
    and result.size == all[0].size
    and every at, total in result { total == sum_at(all, at) }

  var total = parts.pop() else panic("a set with stories has a piece")
  spec last = total
  for done, part in parts {
    invariant total.size == last.size
      and every at, count in total { count == last[at] + sum_at(parts[..done], at) }

    for at, count in part { total[at] += count }
  }

  total
}
