// Ranks the tags. A common tag's rank is its bit in the masks, and the other tags follow, from the
// most used to the least.

part proofs/ranking

import ./sequences { are_inverses, has_every_number, is_distinct }

// Returns each tag's rank, and each rank's tag. `sizes` says how many stories have each tag.
pub fn rank(sizes: [u32], common: [u32]) -> (List<u32>, List<u32>) {
  require sizes.size <= u32.max_value()
  proved require is_distinct(common)

  spec rank_of = result.0
  spec tag_of = result.1
  claim rank_of.size == sizes.size and are_inverses(rank_of, tag_of)
  claim common.size <= tag_of.size and tag_of[..common.size] == common
  claim every later in common.size..tag_of.size {
    every earlier in common.size..later { sizes[tag_of[earlier]] >= sizes[tag_of[later]] }
  }

  // Each common tag has a bucket of its own.
  largest = Int(sizes.max() else 0)
  var buckets = sizes.map(size => u32(common.size + largest - size))
  for bit, tag in common {
    invariant every done, other in common[..bit] { other < sizes.size and buckets[other] == done }
    invariant every other, bucket in buckets {
      bucket == common.size + largest - sizes[other] or bucket < bit and common[bucket] == other
    }

    buckets[tag] = u32(bit)
  }

  ranks = sorted_places(buckets, common.size + largest + 1)
  proof places_follow_buckets(buckets)
  prove every bit, tag in common { ranks[tag] == bit } by {
    own_buckets_come_first(buckets, common, bit)
  }

  prove is_distinct(ranks)
  tags = inverse(ranks)

  (ranks, tags)
}

// Returns where each number is.
fn inverse(numbers: [u32]) -> List<u32> {
  proved require is_distinct(numbers), every number in numbers { number < numbers.size }

  claim are_inverses(numbers, result)

  var places = List.filled(numbers.size, u32(0))
  for at, number in numbers { places[number] = u32(at) }

  proof has_every_number(numbers)

  places
}

// This is a counting sort.
fn sorted_places(buckets: [u32], bucket_count: Size) -> List<u32> {
  claim result.size == buckets.size and every at, place in result { place == place_of(buckets, at) }

  var next = List.filled(bucket_count, u32(0)), total = u32(0)
  for at, bucket in buckets {
    invariant every one, count in next { count == buckets[..at].count(other => other == one) }

    next[bucket] += 1
  }

  for bucket in 0..bucket_count {
    invariant total == buckets.count(other => other < bucket)

    (next[bucket], total) = (total, total + next[bucket])
  }

  var places = List.filled(buckets.size, u32(0))
  for at, bucket in buckets {
    invariant every done in 0..at { places[done] == place_of(buckets, done) }
    invariant every one, place in next {
      place == buckets.count(other => other < one) + buckets[..at].count(other => other == one)
    }

    places[at] = next[bucket]
    next[bucket] += 1
  }

  places
}
