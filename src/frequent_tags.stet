// Each story's frequent tags, which are the few thousand that rank just after the common ones.
//
// They're in its row too. But for a large set they're the only tags in the rows that can be
// suggested, and a record of a fixed size is several times quicker to count than a row is.

import ./rows { Rows }

// A frequent tag's rank is below this.
pub const frequent_end = 1 << 12

pub const lanes = 8

// A lane that's not in use holds `frequent_end` plus its number, so that it can be counted like
// any other. A story with more frequent tags than fit has none here, and `overflow` in lane 0.
pub type Frequent = [u16; lanes]

pub const overflow = frequent_end + lanes

inline fn unused(lane: Int) -> u16 { u16(frequent_end + lane) }

pub spec fn is_record_of(record: Frequent, row: [u32]) -> Bool {
  frequent = row.filter(rank => rank < frequent_end)
  every lane in 0..lanes {
    record[lane]
      == if frequent.size > lanes and lane == 0 {
        overflow
      } else if lane < frequent.size <= lanes {
        frequent[lane]
      } else {
        frequent_end + lane
      }
  }
}

pub simd fn fill(rows: Rows, edit records: [Frequent]) {
  claim every story, record in records { is_record_of(record, rows.at(story)) }

  for story in 0..records.size { records[story] = record_of(rows.row(story)) }
}

inline fn record_of(row: [u32]) -> Frequent {
  claim is_record_of(result, row)

  var found = [u16(0); lanes + 1], record = [u16(0); lanes], size = 0
  for at, rank in row {
    spec frequent = row[..at].filter(other => other < frequent_end)

    invariant size == frequent.size
      and every lane in 0..min(size, lanes) { found[lane] == frequent[lane] }

    found[min(size, lanes)] = u16.wrap(rank)  // A rank that doesn't fit isn't kept.
    size += Int(rank < frequent_end)
  }

  for lane in 0..lanes {
    record[lane] = if lane < size { found[lane] } else { unused(lane) }
  }

  if size > lanes {
    for lane in 1..lanes { record[lane] = unused(lane) }
    record[0] = overflow
  }

  record
}
