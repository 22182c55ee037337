// Finds the stories that have some tags and lack others.

import parallel
import ./index { Index }
import ./interpolative
import ./story_set { Crowd, Piece, StorySet, max_pieces }
import ./tag_masks { Mask, empty_mask, mask_words }
import ./tiles { tile_size, tile_words }

// With fewer stories than this in a tile, it's quicker to look at each one's tags.
const least_crowd = 40

const least_piece_tiles = 16

// One half of a query. `common` and `others` are ranks, in rising order, and `mask` has the common
// ones' bits.
pub data Choice { common: List<u32>, others: List<u32>, mask: Mask }

pub fn Choice.new(take ranks: List<u32>, common_count: Size) -> Choice {
  ranks.sort()
  ranks.dedup()
  others = ranks.split_off(ranks.partition_point(rank => rank < common_count))
  var mask = empty_mask
  for bit in ranks { tag_masks.add(edit mask, bit) }
  Choice { common: ranks, others, mask }
}

pub fn Choice.size(self) -> Size { @common.size + @others.size }

pub fn Choice.has_common(self, bit: u32) -> Bool { tag_masks.has(@mask, bit) }

pub data Filter { included: Choice, excluded: Choice }

pub fn matching(index: Index, filter: Filter) -> StorySet {
  if filter.included.others.last() is some(rarest) {
    // The rarest tag goes first, so that most blocks of the longer lists are skipped.
    wider = filter.included.others[..filter.included.others.size - 1]
    var loose = index.list(rarest).stories()
    for rank in reverse wider { index.list(rank).keep_listed(edit loose) }
    screen(index, filter.included.mask, filter.excluded, edit loose)
    return StorySet.of([Piece { start: 0, end: index.by_story.tile_count, loose }])
  }

  tile_count = index.by_story.tile_count
  pieces = (tile_count / least_piece_tiles).clamp(1, max_pieces)
  StorySet.of(parallel.filled_by(pieces, piece => {
    search_tiles(index, filter, piece * tile_count / pieces, (piece + 1) * tile_count / pieces)
  }))
}

// Searches the tiles in `start..end`, for a filter that includes only common tags.
simd fn search_tiles(index: Index, filter: Filter, start: Size, end: Size) -> Piece {
  var crowds = List<Crowd>(), loose = List<u32>(), buffer = tiles.no_members
  crowds.reserve(end - start)
  for at in start..end {
    var bits = tiles.full(at, index.story_count)
    for bit in filter.included.common {
      bitmap = index.by_story.bitmap(bit)
      bitmap.prefetch(at + 2)
      tiles.keep_only(edit bits, bitmap[at])
    }

    count = tiles.count(bits)
    if count >= least_crowd {
      crowds.push(Crowd { index: at, count, bits })
    } else if count > 0 {
      size = tiles.members(bits, at, edit buffer)
      loose.extend(buffer[..size])
    }
  }

  screen(index, empty_mask, filter.excluded, edit loose)
  if filter.excluded.size() > 0 {
    for bit in filter.excluded.common {
      bitmap = index.by_story.bitmap(bit)
      for edit crowd in crowds {
        bitmap.prefetch(crowd.index + 2)
        tiles.remove_all(edit crowd.bits, bitmap[crowd.index])
      }
    }

    remove_listed(index, filter.excluded.others, edit crowds)
    for edit crowd in crowds { crowd.count = tiles.count(crowd.bits) }
  }

  Piece { start, end, crowds, loose }
}

// Removes these tags' stories from the crowds. It skips each block whose range has no crowd.
simd fn remove_listed(index: Index, ranks: [u32], edit crowds: [Crowd]) {
  start = crowds.first()?.index else return
  end = crowds[crowds.size - 1].index + 1
  if ranks.is_empty() { return }

  // `before[n]` is how many crowds come before tile `start + n`.
  var before = List.filled(end - start + 1, 0)
  for crowd in crowds { before[crowd.index - start + 1] = 1 }
  for at in 1..before.size { before[at] += before[at - 1] }

  var buffer = interpolative.empty_buffer()
  lists = ranks.map(rank => index.list(rank))
  for list in lists { list.prefetch() }
  for list in lists {
    for number in 0..list.block_count() {
      block = list.block(number)
      first = (Int(block.first / tile_size) - start).clamp(0, end - start)
      last = (Int(block.last / tile_size) + 1 - start).clamp(0, end - start)
      if before[first] == before[last] { continue }
      list.each_story(block, edit buffer, story => {
        at = Int(story / tile_size) - start
        if 0 <= at < end - start and before[at] < before[at + 1] {
          crowds[before[at]].bits[story / 64 % tile_words] &= ~(u64(1) << (story % 64))
        }
      })
    }
  }
}

// Keeps the stories that have all of the `wanted` common tags and no excluded tag.
simd fn screen(index: Index, wanted: Mask, excluded: Choice, edit stories: List<u32>) {
  if wanted != empty_mask or not excluded.common.is_empty() {
    var kept = 0
    index.by_story.each_mask(copy stories, (story, mask) => {
      var faults = u64(0)
      for at in 0..mask_words {
        faults |= (wanted[at] & ~mask[at]) | (excluded.mask[at] & mask[at])
      }

      stories[kept] = story
      kept += Int(faults == 0)
    })

    stories.truncate(kept)
  }

  if excluded.others.is_empty() or stories.is_empty() { return }

  // A rank can only be excluded if its low bits are those of one that is.
  var is_suspect = [false; 1 << 12], kept = 0
  for rank in excluded.others { is_suspect[rank % (1 << 12)] = true }
  index.by_story.each_row(copy stories, (story, ranks) => {
    stories[kept] = story
    kept += Int(not ranks.any(rank => is_suspect[rank % (1 << 12)] and has(excluded.others, rank)))
  })

  stories.truncate(kept)
}

fn has(sorted: [u32], rank: u32) -> Bool {
  sorted.get(sorted.partition_point(other => other < rank)) == rank
}
