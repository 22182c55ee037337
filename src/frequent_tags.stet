// Each story's frequent tags, which are the few thousand that rank just after the common ones.
//
// They're in its row too. But for a large set they're the only tags in the rows that can be
// suggested, and a record of a fixed size is several times quicker to count than a row is.

import ./rows { Rows }

// A frequent tag's rank is below this.
pub const frequent_end = 1 << 12

pub const lanes = 8

// A lane that's not in use holds `frequent_end` plus its number, so that it can be counted like
// any other. A story with more frequent tags than fit has none here, and `overflow` in lane 0.
pub type Frequent = [u16; lanes]

pub const overflow = frequent_end + lanes

inline fn unused(lane: Int) -> u16 { u16(frequent_end + lane) }

pub simd fn fill(rows: Rows, edit records: [Frequent]) {
  var found = [u16(0); lanes + 1]
  for story, edit record in records {
    var size = 0
    for rank in rows.row(story) {
      found[min(size, lanes)] = u16.wrap(rank)  // A rank that doesn't fit isn't kept.
      size += Int(rank < frequent_end)
    }

    for lane in 0..lanes {
      record[lane] = if lane < size { found[lane] } else { unused(lane) }
    }

    if size > lanes {
      for lane in 1..lanes { record[lane] = unused(lane) }
      record[0] = overflow
    }
  }
}
