// Why a counting sort gives each tag a place of its own, in order.

part of ranking

// Where an item would go in a stable sort.
spec fn place_of(buckets: [u32], at: Int) -> Int {
  require 0 <= at < buckets.size

  buckets.count(other => other < buckets[at]) + buckets[..at].count(other => other == buckets[at])
}

proof fn place_is_in_bucket(buckets: [u32], at: Int, end: Int) {
  require 0 <= at < end <= buckets.size

  claim buckets[..at].count(other => other == buckets[at])
    < buckets[..end].count(other => other == buckets[at])
}

proof fn places_follow_buckets(buckets: [u32]) {
  claim every at in 0..buckets.size { place_of(buckets, at) < buckets.size } by {
    place_is_in_bucket(buckets, at, buckets.size)
  }

  claim every one in 0..buckets.size {
    every other in 0..buckets.size {
      if buckets[one] < buckets[other] or buckets[one] == buckets[other] and one < other {
        place_of(buckets, one) < place_of(buckets, other)
      }
    }
  } by {
    if buckets[one] == buckets[other] {
      place_is_in_bucket(buckets, one, other)
    } else {
      place_is_in_bucket(buckets, one, buckets.size)
      prove buckets.count(bucket => bucket < buckets[one] + 1)
        <= buckets.count(bucket => bucket < buckets[other])
    }
  }
}

proof fn only_one(buckets: [u32], at: Int) {
  require 0 <= at < buckets.size,
    every other, bucket in buckets { other == at or bucket != buckets[at] }

  claim buckets[..at].count(other => other == buckets[at]) == 0
  claim buckets.count(other => other == buckets[at]) == 1
}

proof fn own_buckets_come_first(buckets: [u32], common: [u32], count: Int) {
  require 0 <= count <= common.size,
    every bit, tag in common { tag < buckets.size and buckets[tag] == bit }
  require every tag, bucket in buckets { bucket >= common.size or common[bucket] == tag }
  decreases count

  claim buckets.count(other => other < count) == count

  if count > 0 {
    own_buckets_come_first(buckets, common, count - 1)
    only_one(buckets, common[count - 1])
  }
}
