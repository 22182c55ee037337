// Draws tags as authors and readers do: a few are very popular, and most are rare.

import random

// Returns a number below `count`, with a chance that falls off roughly as Zipf's law says.
pub fn popular(edit rng: random.Rng, count: Size) -> Int {
  (F64(count + 1).pow(rng.float()) - 1.0).to_int_clamped(0, count - 1)
}
