// What an addition stands for, and lemmas about masks and lanes.

part of broadening

spec fn Addition.is_for(self, tag: u32, hierarchy: Hierarchy, common: [u32]) -> Bool {
  @size == too_many
    or @size <= max_others
      and (every bit, other in common {
        @bits.has(u8.wrap(bit)) == (other != blank and hierarchy.leads_to(tag, other))
      })
      and every other: u32 {
        (@adds_itself and other == tag or @others[..@size].has(other))
          == (other != blank and hierarchy.leads_to(tag, other) and not common.has(other))
      }
}

spec fn are_bits_of(bit_of: [u8], common: [u32]) -> Bool {
  common.size <= max_common
    and (every bit, tag in common { tag < bit_of.size and bit_of[tag] == bit })
    and every tag, bit in bit_of {
      bit == max_common or bit < common.size and common[bit] == tag
    }
}

proof fn mask_has_its_bit(bit: u8, other: Int) {
  require 0 <= other < max_common

  claim marks(mask_of_bit[bit], other) == (other == bit)

  prove mask_of_bit[bit][other / 64]
    == if bit < max_common and bit / 64 == other / 64 { u64(1) << (bit % 64) } else { 0 }
}
