// Compares readers' pages with the plain archive's, at the benchmark's size and on real threads.

import random
import storytags
import ../bench/fan_archive
import ../tests/fixtures { both_numberings }
import ../tests/plain { PlainArchive }
import ../tests/readers

fn main() {
  world = fan_archive.make(1_000_000)
  plain = PlainArchive.new(world.stories, world.rules)
  archives = both_numberings(world.stories, world.rules)
  var rng = random.new(1)
  for blocked in [0, 0, 5, 5, 50, 50] {
    for query in readers.narrowing(world, blocked, edit rng) { plain.compare(archives, query) }
  }

  rules = world.with_headings()
  headed_plain = PlainArchive.new(world.stories, rules)
  headed = both_numberings(world.stories, rules)
  for blocked in [0, 50] {
    for query in readers.ticking(world, blocked, edit rng) {
      headed_plain.compare(headed, query, fan_archive.headings)
    }
  }

  Console.print("the pages agree")
}
