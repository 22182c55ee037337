// The stories' ids, in the order that the stories were given.

import parallel
import ./sequences { is_distinct, is_rising, rises_by_steps }

// The least id, if adding any u32 to it gives an Int.
type Base = Int where it <= Int.max_value() - (1 << 32)

// Listing results is mostly reading these, so they take as little room as they can.
pub type Ids = counting(Base) | narrow(Base, List<u32>) | wide(List<Int>)

pub spec fn Ids.at(self, position: Int) -> Int {
  match self {
    :counting(least) => least + position
    :narrow(least, offsets) => least + (offsets.get(position) else 0)
    :wide(ids) => ids.get(position) else 0
  }
}

pub fn Ids.of(take ids: List<Int>) -> Ids {
  proved require is_distinct(ids)

  claim every position, id in old ids { result.at(position) == id }

  (least, span) = span_of(ids) else return :wide(ids)
  base = Base.of(least) else return :wide(ids)
  if span == ids.size - 1 and ids.is_sorted() {
    proof counts_up(ids, least)
    return :counting(base)
  }

  if span > u32.max_value() { :wide(ids) } else { :narrow(base, ids.map(id => u32(id - least))) }
}

proof fn counts_up(ids: [Int], least: Int) {
  require is_distinct(ids), every at in 1..ids.size { ids[at - 1] <= ids[at] }
  require every id in ids { least <= id < least + ids.size }

  claim every at, id in ids { id == least + at } by { rises_by_steps(ids, 0, at) }
}

// Returns the least id and how much larger the greatest is, if that fits in an Int.
simd fn span_of(ids: [Int]) -> (Int, Int)? {
  claim if result is some((least, span)) {
    every id in ids { least <= id <= least + span }
  }

  least = try ids.min()
  (least, try (try ids.max()).checked_sub(least))
}

pub fn Ids.id_at(self, position: u32) -> Int {
  claim result == @at(position)

  match self {
    :counting(least) => least + position
    :narrow(least, offsets) => least + offsets[position]
    :wide(ids) => ids[position]
  }
}

// Puts the ids of the stories at these positions in `out`. It's quicker than `id_at` for each,
// since it only asks once how they're stored.
pub inline fn Ids.copy_to(self, positions: [u32], edit out: [Int]) {
  require out.size == positions.size

  claim out == positions.map(position => @at(position))

  match self {
    :counting(least) => {
      for at, position in positions { out[at] = least + position }
    }
    :narrow(least, offsets) => {
      for at, position in positions { out[at] = least + offsets[position] }
    }
    :wide(ids) => {
      for at, position in positions { out[at] = ids[position] }
    }
  }
}

// Returns the first `count` ids.
pub fn Ids.first(self, count: Size) -> List<Int> {
  claim result == range_list(0, count).map(position => @at(position))

  match self {
    :counting(least) => parallel.filled_by(count, at => least + at)
    :narrow(least, offsets) => parallel.map(offsets[..count], offset => least + offset)
    :wide(ids) => parallel.map(ids[..count], id => id)
  }
}

// Returns the first id that repeats an earlier one.
pub fn first_repeat(ids: [Int]) -> Int? {
  claim (result is none) == is_distinct(ids)

  if span_of(ids) is some((least, span)) and span / 64 < ids.size {
    var seen = List.filled(span / 64 + 1, u64(0))
    for at, id in ids {
      invariant every offset in 0..span + 1 {
        has_bit(seen[offset / 64], offset % 64) == ids[..at].any(other => other - least == offset)
      }

      bit = u64(1) << ((id - least) % 64)
      edit word = seen[(id - least) / 64]
      if word & bit != 0 { return id }
      word |= bit
    }

    return none
  }

  // Sorting is quicker than a Set at showing that there's none.
  var sorted = copy ids
  parallel.sort_by_int(edit sorted, id => id)
  if rises(sorted) { return none }

  var seen = Set<Int>()
  for at, id in ids {
    invariant is_distinct(ids[..at])
      and every other: Int { seen.has(other) == ids[..at].has(other) }

    if not seen.add(id) { return id }
  }

  none
}

fn rises(ids: [Int]) -> Bool {
  claim if result { is_rising(ids) }

  for at in 1..ids.size {
    if ids[at - 1] >= ids[at] { return false }
  }

  true
}
