// A set of tags, in the form that the index is searched by. It may be a query's included tags, its
// excluded ones, one of its groups, or a branch.

import ./sequences { is_rising }
import ./tag_masks { Mask, empty_mask, marks, mask_bits, max_common }

// `common` and `others` are ranks, in rising order, and `mask` has the common ones' bits.
pub data RankSet { common: List<u32>, others: List<u32>, mask: Mask }

pub spec fn RankSet.is_valid(self, common_count: Int) -> Bool {
  is_rising(@others)
    and (every rank in @others { rank >= common_count })
    and is_rising(@common)
    and (every rank in @common { rank < common_count })
    and is_mask_of(@mask, @common)
}

spec fn is_mask_of(mask: Mask, bits: [u32]) -> Bool {
  (every bit in bits { marks(mask, bit) })
    and every bit in 0..mask_bits { marks(mask, bit) == bits.has(u32(bit)) }
}

pub spec fn RankSet.has(self, rank: Int) -> Bool {
  0 <= rank <= u32.max_value() and (@common.has(u32(rank)) or @others.has(u32(rank)))
}

pub fn RankSet.new(take ranks: List<u32>, common_count: Size) -> RankSet {
  proved require common_count <= max_common

  claim result.is_valid(common_count)
  claim every rank: u32 { result.has(rank) == (old ranks).has(rank) }

  ranks.sort()
  ranks.dedup()
  spec all = ranks
  prove is_rising(all) and every rank: u32 { all.has(rank) == (old ranks).has(rank) }
  others = ranks.split_off(ranks.partition_point(rank => rank < common_count))
  var mask = empty_mask
  for at, bit in ranks {
    invariant is_mask_of(mask, ranks[..at])

    tag_masks.add(edit mask, bit)
  }

  RankSet { common: ranks, others, mask }
}

pub fn RankSet.size(self) -> Size { @common.size + @others.size }

pub fn RankSet.has_common(self, bit: u32) -> Bool { tag_masks.has(@mask, bit) }
