// Finds a tag's branch, which is every tag beneath it. The hierarchy only leads upward, so this
// keeps its links the other way round.

import ./hierarchy { Hierarchy, closed_below_has_all, leads_from_lower, leads_to_itself }
import ./rows { Filler, Rows }

// Each tag's row has the tags that are directly beneath it. The rows end with the last that has
// any.
pub type Branches { narrower: Rows, pub readonly hierarchy: ProofOnly<Hierarchy> }
  claim every tag: u32 {
    every broader: u32 {
      @narrower.at(broader).has(tag) == @hierarchy.has_link(tag, broader)
    }
  }

pub fn Branches.of(hierarchy: Hierarchy) -> Branches {
  claim identical(result.hierarchy, hierarchy)

  links = hierarchy.links()
  var sizes = List<Size>()
  for at, (_, broader) in links {
    invariant every link in links[..at] { link.1 < sizes.size }
    invariant every row, size in sizes { size == links[..at].count(link => link.1 == row) }

    sizes.grow_to(Int(broader) + 1, 0)
    sizes[broader] += 1
  }

  var narrower = Filler.new(sizes)
  for at, (tag, broader) in links {
    invariant narrower.sizes() == sizes and narrower.given.size == sizes.size
    invariant every row, given in narrower.given {
      given.size == links[..at].count(link => link.1 == row) and every lower: u32 {
        given.has(lower) == links[..at].any(link => link.0 == lower and link.1 == row)
      }
    }

    narrower.add(broader, tag)
  }

  Branches { narrower: narrower.into_rows(), hierarchy: proof_only(hierarchy) }
}

// Returns every tag that's beneath `top`, once each. That leaves out `top`, even if it's in a loop.
pub fn Branches.beneath(self, top: u32, tag_count: Size) -> List<u32> {
  claim every tag: u32 { result.has(tag) == @hierarchy.is_beneath(tag, top) }

  var found: List<u32> = [top], is_found = List.filled(tag_count, false), done = 0
  is_found[top] = true
  proof leads_to_itself(@hierarchy, top)
  while done < found.size {
    invariant 0 <= done <= found.size and is_walk_from(@hierarchy, top, found, is_found)

    // Whatever is directly beneath a tag that's done has been found, so in the end none is missing.
    invariant @hierarchy.is_closed_below(found[..done], found)

    spec before = found
    row = @directly_beneath(found[done])
    for at, tag in row {
      invariant is_walk_from(@hierarchy, top, found, is_found)
      invariant every lower in row[..at] { found.has(lower) }

      proof leads_from_lower(@hierarchy, tag, before[done], top)
      if not replace(edit is_found[tag], true) { found.push(tag) }
    }

    done += 1
  }

  proof closed_below_has_all(@hierarchy, found, top)
  found.remove(0)
  found
}

// Whether a walk has found `top` and then only other tags that lead to it, and has marked each.
spec fn is_walk_from(hierarchy: Hierarchy, top: u32, found: [u32], is_found: [Bool]) -> Bool {
  found.size > 0
    and (every at, tag in found { (tag == top) == (at == 0) and hierarchy.leads_to(tag, top) })
    and every tag, is_marked in is_found { is_marked == found.any(other => other == tag) }
}

inline fn Branches.directly_beneath(self, tag: u32) -> [u32] {
  from self

  claim result == @narrower.at(tag)

  if tag < @narrower.size() { @narrower.row(tag) } else { [] }
}
