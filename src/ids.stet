// The stories' ids, in the order that the stories were given.

import parallel

// The least id, if adding any u32 to it gives an Int.
type Base = Int where it <= Int.max_value() - (1 << 32)

// Listing results is mostly reading these, so they take as little room as they can.
pub type Ids = counting(Base) | narrow(Base, List<u32>) | wide(List<Int>)

pub fn Ids.of(take ids: List<Int>) -> Ids {
  (least, span) = span_of(ids) else return :wide(ids)
  base = Base.of(least) else return :wide(ids)
  if span == ids.size - 1 and ids.is_sorted() { return :counting(base) }
  if span > u32.max_value() { :wide(ids) } else { :narrow(base, ids.map(id => u32(id - least))) }
}

// Returns the least id and how much larger the greatest is, if that fits in an Int.
simd fn span_of(ids: [Int]) -> (Int, Int)? {
  least = try ids.min()
  (least, try (try ids.max()).checked_sub(least))
}

// Puts the ids of the stories at these positions in `out`.
pub inline fn Ids.copy_to(self, positions: [u32], edit out: [Int]) {
  require out.size == positions.size

  match self {
    :counting(least) => {
      for at, position in positions { out[at] = least + position }
    }
    :narrow(least, offsets) => {
      for at, position in positions { out[at] = least + offsets[position] }
    }
    :wide(ids) => {
      for at, position in positions { out[at] = ids[position] }
    }
  }
}

// Returns the first `count` ids.
pub fn Ids.first(self, count: Size) -> List<Int> {
  match self {
    :counting(least) => parallel.filled_by(count, at => least + at)
    :narrow(least, offsets) => parallel.map(offsets[..count], offset => least + offset)
    :wide(ids) => parallel.map(ids[..count], id => id)
  }
}

// Returns the first id that repeats an earlier one.
pub fn first_repeat(ids: [Int]) -> Int? {
  if span_of(ids) is some((least, span)) and span / 64 < ids.size {
    var seen = List.filled(span / 64 + 1, u64(0))
    for id in ids {
      bit = u64(1) << ((id - least) % 64)
      edit word = seen[(id - least) / 64]
      if word & bit != 0 { return id }
      word |= bit
    }

    return none
  }

  // Sorting is quicker than a Set at showing that there's none.
  var sorted = copy ids
  parallel.sort_by_int(edit sorted, id => id)
  sorted.dedup()
  if sorted.size == ids.size { return none }

  var seen = Set<Int>()
  ids.first_where(id => not seen.add(id))
}
