import random

fn encoded(numbers: [u32]) -> List<u8> {
  var code = List<u8>()
  encode(numbers, edit code)
  code
}

// The padding is all ones, since in a real list the next block's code follows.
fn round_trip(numbers: [u32]) -> List<u32> {
  var code = encoded(numbers), buffer = empty_buffer()
  code.grow_by(padding, 0xff)
  decode(
    code,
    numbers[0],
    numbers[numbers.size - 1],
    numbers.size,
    edit buffer,
    proof_only(numbers),
  )
  copy buffer[..numbers.size]
}

test "the format, worked by hand" {
  // 15 is offset 3 of 0..=6, which is the only short codeword there: 11. Then 12 is offset 1 of
  // 0..=3, 01, and 19 is offset 3 of 0..=3, 11.
  expect encoded([10, 12, 15, 19, 20]) == [0b11_01_11]

  // 5 is offset 4 of 0..=4, which needs a third bit to tell it from offset 0.
  expect encoded([0, 5, 6]) == [0b100]
}

test "a run of consecutive numbers takes no bits" {
  run = List.filled_by(each(1, 2, 3, max_block_size), i => u32(1000 + i))
  expect encoded(run).is_empty()
  expect round_trip(run) == run
}

test "two clusters cost little, however far apart they are" {
  numbers = List.filled_by(max_block_size, i => u32(if i < 50 { i } else { 1_000_000 + i }))
  expect encoded(numbers).size <= 18  // Only the seven splits that cross the gap cost anything.
  expect round_trip(numbers) == numbers
}

test "every set of numbers below 10 reads back" {
  for members in 1..1 << 10 {
    numbers = List.filled_by(10, i => u32(i)).filter(i => (members >> i) & 1 == 1)
    expect round_trip(numbers) == numbers
  }
}

test "every size of block reads back, dense or sparse" {
  var rng = random.new(1)
  for size in 1..=max_block_size {
    for widest_gap in [2, 100, 1 << 25] {
      var next = 0
      numbers = List.filled_by(size, _ => {
        next += 1 + rng.below(widest_gap)
        u32(next - 1)
      })

      expect round_trip(numbers) == numbers
    }
  }
}

test "the widest range reads back" {
  top = u32.max_value()
  numbers: List<u32> = [0, each(u32(1), 1 << 31, top - 1), top]
  expect round_trip(numbers) == numbers
}

test "any block reads back" (first: u32, others: List<u32>) {
  numbers = Set.of([first] + others.first_items(max_block_size - 1)).keys().sorted()
  expect round_trip(numbers) == numbers
}

test "code that's cut short is refused" {
  var buffer = empty_buffer()
  expect decode(
    List.filled(each(0, padding - 1), u8(0)),
    0,
    100,
    3,
    edit buffer,
    proof_only([0, 1, 100]),
  ) fails Truncated {}
}
