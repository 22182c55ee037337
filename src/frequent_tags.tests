test "a record has a story's frequent tags, or says that they overflowed" {
  count = each(0, 1, lanes - 1, lanes, lanes + 1, 40)
  var rows = Rows.new(), records = [[u16(0); lanes]]
  frequent = List.filled_by(count, at => u16(frequent_end - 1 - at))
  rows.add(frequent.flat_map(rank => [u32(rank), frequent_end, (1 << 16) + u32(rank)]))
  fill(rows, edit records)
  expect (records[0][0] == overflow) == (count > lanes)
  expect records[0].filter(rank => rank < frequent_end) == if count > lanes { [] } else { frequent }
}
