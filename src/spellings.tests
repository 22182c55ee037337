fn Spellings.tag_of(self, spelling: [u8]) -> u32? {
  @tag_at(try @find(spelling, hash_of(spelling)))
}

test "only ASCII capitals are made small" {
  for byte in 0..256 {
    for neighbor in [u8(0), 'A', 0xff] {
      bytes = [neighbor, u8(byte), neighbor, 0, 0, 0, neighbor, u8(byte)]
      expect lowered(bytes.load_le64(0)) == bytes.lower_ascii().load_le64(0)
    }
  }
}

test "a change to any byte of any size of spelling counts, unless it's only of case" {
  for size in 1..70 {
    spelling = List.filled_by(size, i => u8(97 + i % 26))
    for at in 0..size {
      var other = copy spelling
      other[at] -= 32
      expect is_same(spelling, other) and hash_of(spelling) == hash_of(other)
      other[at] = '~'
      expect not is_same(spelling, other) and is_before(spelling, other)
    }
  }
}

test "spellings of any size read back as the table grows" {
  var table = Spellings.new()
  for size in 0..300 {
    spelling = "X".repeat(size)
    expect table.spelling_at(table.insert(spelling, hash_of(spelling), u32(size))) == spelling.bytes
  }

  for size in 0..300 { expect table.tag_of("x".repeat(size)) == u32(size) }
  expect table.tag_of("y") is none
}

// The hash can't tell these two bytes apart, so all of these spellings collide.
fn colliding(number: Int) -> Text {
  number.to_radix(2, 12).replace("0", "@").replace("1", "`") + "A"
}

test "spellings that collide are crowded out, and are still found" {
  var table = Spellings.new()
  for number in 0..1000 {
    _ = table.insert(colliding(number), hash_of(colliding(number)), u32(number))
  }

  expect table.crowded_out.size == 1000 - max_probes

  table.relabel(List.filled_by(1000, number => u32(number + 1)))
  names = List.filled_by(1001, number => colliding(number).lower_ascii())
  var tags = List.filled(names.size, u32(0))
  missed = find_all(List.filled(shard_count, table), names.map(name => name[..]), edit tags)
  expect tags[..1000] == List.filled_by(1000, number => u32(number + 1))
  expect missed == [1000]
}

test "a spelling is found behind another with the same hash, before any is crowded out" {
  count = each(2, max_probes)
  var table = Spellings.new(), tags = List.filled(count, u32(0))
  names = List.filled_by(count, number => colliding(number))
  for number, name in names { _ = table.insert(name, hash_of(name), u32(number + 1)) }
  expect table.crowded_out.is_empty()
  expect find_all(List.filled(shard_count, table), names.map(name => name[..]), edit tags) == []
  expect tags == List.filled_by(count, number => u32(number + 1))
}

test "a spelling isn't the same as one that it starts" {
  spelling = "x".repeat(each(0, 1, 7, 8, 9, 32))
  longer = spelling + each("x", "\u{0}")
  expect not is_same(spelling, longer) and not is_same(longer, spelling)
  expect is_before(spelling, longer) and not is_before(longer, spelling)
}
