// Counts how many of a set's stories have each tag.

import sorted/numbers
import ./frequent_tags { frequent_end, lanes, overflow }
import ./index { Index }
import ./story_set { Piece, StorySet, any_size }
import ./tag_masks { MaskTally }
import ./tiles

// For each story in the set, sorting its tags takes about as long as this many counters would.
const counters_per_story = 64

const spare_counters = 16

// Counts the common tags by their bits, leaving out the crowds of `packed` stories or more.
pub fn by_masks(index: Index, stories: StorySet, packed: Size) -> List<u32> {
  total_of(stories.map_pieces(piece => count_masks(index, piece, packed)))
}

simd fn count_masks(index: Index, piece: Piece, packed: Size) -> List<u32> {
  var tally = MaskTally.new()
  piece.each_batch(
    packed,
    stories => index.by_story.each_mask(stories, (_, mask) => tally.add(mask)),
  )
  tally.into_counts()
}

// Counts each of these common tags, in only the crowds of `packed` stories or more.
pub fn by_bitmaps(index: Index, stories: StorySet, packed: Size, bits: [u32]) -> List<u32> {
  total_of(stories.map_pieces(piece => count_bitmaps(index, piece, packed, bits)))
}

simd fn count_bitmaps(index: Index, piece: Piece, packed: Size, bits: [u32]) -> List<u32> {
  var counts = List.filled(bits.size, u32(0))
  for at, bit in bits {
    bitmap = index.by_story.bitmap(bit)
    var count = 0
    for crowd in piece.crowds {
      if crowd.count < packed { continue }
      bitmap.prefetch(crowd.index + 2)
      count += tiles.count_both(crowd.bits, bitmap[crowd.index])
    }

    counts[at] = u32(count)
  }

  counts
}

// Returns the rank and the count of each tag that isn't common, and that at least `least` of the
// stories have.
pub fn others(index: Index, stories: StorySet, least: Size) -> List<(u32, u32)> {
  require least > 0

  start = index.common_count()
  end = start + index.uses[start..].partition_point(uses => uses >= least)
  var found = List<(u32, u32)>()
  if end == start { return found }

  if end <= frequent_end or end / counters_per_story < stories.count {
    counts = total_of(stories.map_pieces(piece => {
      if end <= frequent_end {
        count_frequent(index, piece, end)
      } else {
        count_rows(index, piece, end)
      }
    }))

    for rank in start..end {
      if counts[rank] >= least { found.push((u32(rank), counts[rank])) }
    }
  } else {
    var ranks = stories.map_pieces(piece => list_rows(index, piece)).flatten(), first = 0
    numbers.sort_u32s(edit ranks)
    for at, rank in ranks {
      if ranks.get(at + 1) == rank { continue }
      if at + 1 - first >= least { found.push((rank, u32(at + 1 - first))) }
      first = at + 1
    }
  }

  found
}

// Counts the ranks below `end`, which are all frequent ones.
fn count_frequent(index: Index, piece: Piece, end: Size) -> List<u32> {
  require end <= frequent_end

  var counts = List.filled(overflow + 1, u32(0)), overflowed = List<u32>()
  piece.each_batch(any_size, stories => index.by_story.each_frequent(stories, (story, ranks) => {
    for rank in ranks { counts[rank] += 1 }
    if ranks[0] == overflow { overflowed.push(story) }
  }))

  index.by_story.each_row(overflowed, (_, ranks) => {
    for rank in ranks { counts[min(Int(rank), frequent_end + rank % lanes)] += 1 }
  })

  counts.truncate(end)
  counts
}

// Counts the ranks below `end`. Later ones share some spare counters, which saves a branch. With
// only one, each addition would wait for the last.
fn count_rows(index: Index, piece: Piece, end: Size) -> List<u32> {
  var counts = List.filled(end + spare_counters, u32(0))
  piece.each_batch(any_size, stories => index.by_story.each_row(stories, (_, ranks) => {
    for rank in ranks { counts[min(Int(rank), end + rank % spare_counters)] += 1 }
  }))

  counts.truncate(end)
  counts
}

fn list_rows(index: Index, piece: Piece) -> List<u32> {
  var all = List<u32>()
  piece.each_batch(any_size, stories => {
    index.by_story.each_row(stories, (_, ranks) => all.extend(ranks))
  })

  all
}

simd fn total_of(take parts: List<List<u32>>) -> List<u32> {
  var total = parts.pop() else panic("a set with stories has a piece")
  for part in parts {
    for at, count in part { total[at] += count }
  }

  total
}
