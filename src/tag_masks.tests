import random

// Bit 0 is in every mask, so its count is the first that could overflow a byte.
test "a tally agrees with a plain count" {
  var rng = random.new(1), tally = MaskTally.new(), expected = List.filled(64 * mask_words, u32(0))
  for _ in 0..each(0, 1, 7, 8, 9, 1023, 1024, 1025, 5000) {
    var mask = empty_mask
    for bit in Set.of([0] + List.filled_by(40, _ => rng.below(max_common))) {
      add(edit mask, u32(bit))
      expected[bit] += 1
    }

    tally.add(mask)
  }

  expect tally.into_counts() == expected
}
