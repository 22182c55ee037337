// Finds a tag's branch, which is every tag beneath it. The hierarchy only leads upward, so this
// keeps its links the other way round.

import ./hierarchy { Hierarchy }
import ./rows { Filler, Rows }

// Each tag's row has the tags that are directly beneath it. The rows end with the last that has
// any.
pub type Branches { narrower: Rows, pub readonly hierarchy: ProofOnly<Hierarchy> }
  claim every tag: u32 {
    every broader: u32 {
      @narrower.at(broader).has(tag) == @hierarchy.has_link(tag, broader)
    }
  }

pub fn Branches.of(hierarchy: Hierarchy) -> Branches {
  claim identical(result.hierarchy, hierarchy)

  links = hierarchy.links()
  var sizes = List<Size>()
  for (_, broader) in links {
    sizes.grow_to(Int(broader) + 1, 0)
    sizes[broader] += 1
  }

  var narrower = Filler.new(sizes)
  for (tag, broader) in links { narrower.add(broader, tag) }
  Branches { narrower: narrower.into_rows(), hierarchy: proof_only(hierarchy) }
}

// Returns every tag that's beneath `top`, once each. That leaves out `top`, even if it's in a loop.
pub fn Branches.beneath(self, top: u32, tag_count: Size) -> List<u32> {
  claim every tag: u32 { result.has(tag) == @hierarchy.is_beneath(tag, top) }

  var found: List<u32> = [top], is_found = List.filled(tag_count, false), done = 0
  is_found[top] = true
  while done < found.size {
    for tag in @directly_beneath(found[done]) {
      if not replace(edit is_found[tag], true) { found.push(tag) }
    }

    done += 1
  }

  found.remove(0)
  found
}

inline fn Branches.directly_beneath(self, tag: u32) -> [u32] {
  from self

  claim result == @narrower.at(tag)

  if tag < @narrower.size() { @narrower.row(tag) } else { [] }
}
