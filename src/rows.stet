// Many short lists of numbers in one allocation, such as each story's tags.

const prefetch_distance = 16

// Row i is `items[bounds[i]..bounds[i + 1]]`.
pub type Rows { bounds: List<Size>, pub items: List<u32> }
  claim @bounds.size > 0

// The row at a position, or none of the items if there's no such row.
pub spec fn Rows.at(self, at: Int) -> [u32] {
  if 0 <= at < @bounds.size - 1 and @bounds[at] <= @bounds[at + 1] <= @items.size {
    @items[@bounds[at]..@bounds[at + 1]]
  } else {
    []
  }
}

// Whether the rows follow each other, and have all the items.
pub spec fn Rows.is_whole(self) -> Bool {
  @bounds[0] == 0 and @bounds[@bounds.size - 1] == @items.size and every later in 0..@bounds.size {
    every earlier in 0..later { @bounds[earlier] <= @bounds[later] }
  }
}

// How many items come before a row.
pub spec fn Rows.items_before(self, at: Int) -> Int { @bounds.get(at) else 0 }

pub fn Rows.new() -> Rows {
  claim result.is_whole() and result.size() == 0

  Rows { bounds: [0], items: [] }
}

// Returns rows of zeros.
pub inline fn Rows.of_sizes(count: Size, size_of: fn(Int) -> Size) -> Rows {
  var bounds = List.filled(count + 1, Size(0))
  for at in 0..count {
    invariant bounds.size == count + 1 and bounds[0] == 0
    invariant every done in 0..at { bounds[done + 1] == bounds[done] + size_of(done) }
    invariant every later in 0..at + 1 {
      every earlier in 0..later { bounds[earlier] <= bounds[later] }
    }

    bounds[at + 1] = bounds[at] + size_of(at)
  }

  Rows { items: List.filled(bounds[count], u32(0)), bounds }
}

pub inline fn Rows.start_of(self, at: Int) -> Size { @bounds[at] }

pub fn Rows.size(self) -> Size { @bounds.size - 1 }

pub inline fn Rows.row(self, at: Int) -> [u32] {
  claim result == @at(at) and 0 <= at < @size()

  @items[@bounds[at]..@bounds[at + 1]]
}

pub inline fn Rows.add(edit self, row: [u32]) {
  proved require @is_whole()

  claim @is_whole() and @size() == (old self).size() + 1 and @at(@size() - 1) == row
  claim every at in 0..@size() - 1 { @at(at) == (old self).at(at) }

  @items.extend(row)
  @bounds.push(@items.size)
}

pub spec fn is_relabeled(row: [u32], before: [u32], numbers: [u32]) -> Bool {
  row.size == before.size
    and every at, item in before { item < numbers.size and row[at] == numbers[item] }
}

// Changes each item i to `numbers[i]`.
pub fn Rows.relabel(edit self, numbers: [u32]) {
  claim @size() == (old self).size() and @is_whole() == (old self).is_whole()
  claim every at in 0..@size() { is_relabeled(@at(at), (old self).at(at), numbers) }

  for at in 0..@items.size {
    invariant every other in 0..@items.size {
      if other < at {
        numbers.get(old @items[other]) == @items[other]
      } else {
        @items[other] == old @items[other]
      }
    }

    @items[at] = numbers[@items[at]]
  }
}

// Returns the rows at these positions, in this order.
pub fn Rows.picked(self, positions: [u32]) -> Rows {
  claim result.is_whole() and result.size() == positions.size
  claim every at, position in positions { result.at(at) == @at(position) }

  var picked = Rows.of_sizes(positions.size, at => {
    if positions.get(at + prefetch_distance) is some(later) { @prefetch_start(later) }
    @row(positions[at]).size
  })

  for at, position in positions {
    if positions.get(at + prefetch_distance) is some(later) { @prefetch_row(later) }
    picked.items[picked.bounds[at]..picked.bounds[at + 1]].copy_from(@row(position))
  }

  picked
}

// Returns how many times each number below `limit` is an item.
pub fn Rows.tally(self, limit: Size) -> List<u32> {
  var counts = List.filled(limit, u32(0))
  for item in @items { counts[item] += 1 }
  counts
}

// Returns up to `most` different rows. Any run of them is spread evenly over all the rows, whatever
// order those are in.
pub fn Rows.sample(self, most: Size) -> Rows {
  var step = @size() * 618 / 1000  // The golden ratio.
  while step.gcd(@size()) > 1 { step += 1 }
  @picked(List.filled_by(min(most, @size()), at => u32(at * step % @size())))
}

// Changes each item to its new number, and drops it unless that's below the limit.
pub inline fn Rows.relabel_below(edit self, limit: u32, number_of: fn(u32) -> u32) {
  var start = 0, kept = 0
  for row in 1..@bounds.size {
    end = @bounds[row]
    for at in start..end {
      number = number_of(@items[at])
      @items[kept] = number
      kept += Int(number < limit)
    }

    (start, @bounds[row]) = (end, kept)
  }

  @items.truncate(kept)
}

// To read a row that's not in the cache, call `prefetch_start` well before, and then
// `prefetch_row`.
pub inline fn Rows.prefetch_start(self, at: Int) { @bounds.prefetch(at) }

pub inline fn Rows.prefetch_row(self, at: Int) {
  @items.prefetch(@bounds[at])
  @items.prefetch(@bounds[at + 1] - 1)
}

// Fills rows whose sizes are known, from items that come in any order. `given` has what each row
// has been given so far.
pub type Filler { rows: Rows, ends: List<Size>, pub readonly given: ProofOnly<List<List<u32>>> }
  claim @rows.is_whole() and @ends.size == @given.size == @rows.bounds.size - 1
  claim every row, end in @ends { end == @rows.bounds[row] + @given[row].size }
  claim if every row, end in @ends { end <= @rows.bounds[row + 1] } {
    every row, items in @given {
      every at, item in items { @rows.items[@rows.bounds[row] + at] == item }
    }
  }

pub spec fn Filler.sizes(self) -> [Int] {
  range_list(0, @ends.size).map(row => @rows.bounds[row + 1] - @rows.bounds[row])
}

pub inline fn Filler.new(sizes: [Size]) -> Filler {
  claim result.sizes() == sizes
    and result.given.size == sizes.size
    and every items in result.given { items == [] }

  rows = Rows.of_sizes(sizes.size, row => sizes[row])
  ends = copy rows.bounds[..sizes.size]
  Filler { rows, ends, given: proof_only(sizes.map(_ => [])) }
}

pub inline fn Filler.add(edit self, row: Int, item: u32) {
  claim @sizes() == (old self).sizes() and 0 <= row < @given.size
  claim @given == (old @given).with_item_at(row, old @given[row] + [item])

  @rows.items[@ends[row]] = item
  @ends[row] += 1
  @given = proof_only(@given.with_item_at(row, @given[row] + [item]))
}

pub inline fn Filler.into_rows(take self) -> Rows {
  proved require every row, items in @given { items.size == @sizes()[row] }

  claim result.size() == old @given.size
    and every row, items in old @given { result.at(row) == items }

  take @rows
}
