// Which tags are broader than which. A tag may be beneath several, and the links may form loops.

import ./vocabulary { blank }

// Few tags are beneath more than two others, so two are stored in place, with `blank` for none.
// `rest` is where any more are in the hierarchy's `rests`, or 0.
data Above { first: u32 = blank, second: u32 = blank, rest: u32 = 0 }

// The last item of `above` is empty, and stands for all the tags from there on.
pub type Hierarchy { above: List<Above>, rests: List<List<u32>> }

pub fn Hierarchy.new() -> Hierarchy { Hierarchy { above: [Above {}], rests: [[]] } }

pub fn Hierarchy.link(edit self, tag: u32, broader: u32) {
  if tag == blank or broader == blank { return }

  @above.grow_to(Int(tag) + 2, Above {})
  edit above = @above[tag]
  if above.first == blank {
    above.first = broader
  } else if above.second == blank {
    above.second = broader
  } else if above.rest == 0 {
    above.rest = u32(@rests.size)
    @rests.push([broader])
  } else {
    @rests[above.rest].push(broader)
  }
}

inline fn Hierarchy.above_of(self, tag: u32) -> Above { @above[min(Int(tag), @above.size - 1)] }

// Returns up to `most` tags that lead down to this one, which is the last of them. Where a tag is
// beneath several, it follows the first.
pub fn Hierarchy.lineage(self, tag: u32, most: Size) -> List<u32> {
  var tags: List<u32> = [tag]
  while tags.size < most and @above_of(tags[0]).first != blank {
    tags.insert(0, @above_of(tags[0]).first)
  }

  tags
}

// No tag from this one on is beneath another.
pub fn Hierarchy.end(self) -> Size { @above.size - 1 }

// Starts `found` with a tag and all the tags above it, once each, and returns how many those are.
// It gives up if there's no room for them, so it's quick however large the hierarchy is.
pub inline fn Hierarchy.widen_one(self, tag: u32, edit found: [u32]) -> Size? {
  found[0] = tag
  var size = 1, done = 0
  while done < size {
    above = @above_of(found[done])
    rest = @rests[above.rest]
    if rest.size > found.size { return none }
    for at in 0..2 + rest.size {
      broader = if at == 0 { above.first } else if at == 1 { above.second } else { rest[at - 2] }
      if broader == blank or found[..size].has(broader) { continue }
      if size == found.size { return none }
      found[size] = broader
      size += 1
    }

    done += 1
  }

  size
}

// Scratch space for `widen`. `is_new` is 1 for each tag that isn't in `found`, other than `blank`.
pub type Widener { is_new: List<u8>, found: List<u32> }

pub fn Widener.new(tag_count: Size) -> Widener {
  var is_new = List.filled(tag_count, u8(1))
  is_new[blank] = 0
  Widener { is_new, found: List.filled(tag_count, blank) }
}

// Visits a story's tags and all the tags above them, once each. Storing these means that a query
// reads one list for a tag, however much is beneath it.
pub inline fn Hierarchy.widen(self, written: [u32], edit scratch: Widener, visit: fn(u32)) {
  edit is_new = scratch.is_new[..]
  edit found = scratch.found[..]
  var size = 0, done = 0
  for tag in written { size = note(tag, edit is_new, edit found, size) }
  while done < size {
    above = @above_of(found[done])
    size = note(above.first, edit is_new, edit found, size)
    size = note(above.second, edit is_new, edit found, size)
    if above.rest != 0 {
      for tag in @rests[above.rest] { size = note(tag, edit is_new, edit found, size) }
    }

    done += 1
  }

  for tag in found[..size] {
    is_new[tag] = 1
    visit(tag)
  }
}

// Adds the tag after `found[..size]` if it's new, without a branch, and returns the new size.
inline fn note(tag: u32, edit is_new: [u8], edit found: [u32], size: Int) -> Int {
  found[size] = tag
  size + replace(edit is_new[tag], 0)
}
