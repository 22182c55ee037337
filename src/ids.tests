// Small, spread out, as wide as 32 bits allow, and wider.
fn scaled(numbers: [u8]) -> List<Int> {
  step = each(1, 1000, 16_843_009, 16_843_010, 1 << 55)
  least = each(0, -5, Int.min_value())
  numbers.map(number => least + step * Int(number))
}

test "the first repeat is the one that a plain search finds" (numbers: List<u8>) {
  ids = scaled(numbers)
  var seen = Set<Int>()
  expect first_repeat(ids) == ids.first_where(id => not seen.add(id))
}

fn read_back(ids: [Int]) -> List<Int> {
  (packed, positions) = (Ids.of(copy ids), List.filled_by(ids.size, at => u32(at)))
  var out = List.filled(ids.size, 0)
  packed.copy_to(positions, edit out)
  expect positions.map(position => packed.id_at(position)) == out
  out
}

test "ids read back" (numbers: List<u8>) {
  ids = scaled(Set.of([0, 255] + numbers).keys())
  expect read_back(ids) == ids
}

test "ids in a row, and at the ends of Int's range, read back" {
  (low, high) = (Int.min_value(), Int.max_value())
  lists: List<List<Int>> = [
    [],
    [high - 1, high],
    [low, low + 1],
    [high, low],
    [3, 5, 4],
    [high, high - 9],
  ]
  for ids in lists { expect read_back(ids) == ids and first_repeat(ids) is none }
  expect Ids.of([7, 8, 9]) == :counting(7)
}
