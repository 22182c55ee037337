// Which tags are broader than which. A tag may be beneath several, and the links may form loops.

part proofs/hierarchy

import ./rows { Rows }
import ./sequences { is_distinct }
import ./vocabulary { blank }

// Few tags are beneath more than two others, so two are stored in place, with `blank` for none.
// `rest` is where any more are in the hierarchy's `rests`, or 0.
data Above { first: u32 = blank, second: u32 = blank, rest: u32 = 0 }

// The last item of `above` is empty, and stands for all the tags from there on. `in_rests` has
// the links that are in `rests`, so that a repeat is found without searching them.
pub type Hierarchy { above: List<Above>, rests: List<List<u32>>, in_rests: Set<(Int, u32)> }
  claim @above.size > 0 and @above[@above.size - 1] == Above {} and @above[blank] == Above {}
  claim @rests.size > 0 and @rests[0] == [] and every rest in @rests { not rest.has(blank) }
  claim every tag, above in @above {
    above.rest < @rests.size
      and every other in 0..tag { above.rest == 0 or above.rest != @above[other].rest }
  }

  // Each link is stored once. A walk reads all that are stored, and each story may take one.
  claim every above in @above { has_no_repeats(above, @rests[above.rest]) }
  claim every tag, above in @above {
    every broader in @rests[above.rest] { @in_rests.has((tag, broader)) }
  }
  claim every (tag, broader) in @in_rests {
    0 <= tag < @above.size and @rests[@above[tag].rest].has(broader)
  }

spec fn has_no_repeats(above: Above, rest: [u32]) -> Bool {
  (above.first == blank or above.first != above.second)
    and is_distinct(rest)
    and not rest.has(above.first)
    and not rest.has(above.second)
}

// Whether `tag` is directly beneath `broader`.
pub spec fn Hierarchy.has_link(self, tag: u32, broader: u32) -> Bool {
  above = @above[min(Int(tag), @above.size - 1)]
  broader != blank
    and (broader == above.first or broader == above.second or @rests[above.rest].has(broader))
}

// Whether `tag` is `broader`, or is beneath it by any number of links.
pub spec fn Hierarchy.leads_to(self, tag: u32, broader: u32) -> Bool {
  opaque

  any chain: Chain { @leads_within(tag, broader, chain.links) }
}

// Whether `tag` is in the branch of `top`.
pub spec fn Hierarchy.is_beneath(self, tag: u32, top: u32) -> Bool {
  tag != top and @leads_to(tag, top)
}

spec data Chain { links: Int }

spec fn Hierarchy.leads_within(self, tag: u32, broader: u32, links: Int) -> Bool {
  decreases links

  tag == broader
    or links > 0 and any between: u32 {
      @leads_within(tag, between, links - 1) and @has_link(between, broader)
    }
}

// Whether a story that's written with these tags has this one.
pub spec fn Hierarchy.gives(self, written: [u32], tag: u32) -> Bool {
  tag != blank and any own in written { @leads_to(own, tag) }
}

pub fn Hierarchy.new() -> Hierarchy {
  claim every tag: u32 {
    every broader: u32 { not result.has_link(tag, broader) }
  }

  Hierarchy { above: [Above {}], rests: [[]], in_rests: Set() }
}

// Each row has a tag, and then one that it's directly beneath.
pub fn Hierarchy.of(links: Rows) -> Hierarchy {
  claim result.has_just(links)

  var hierarchy = Hierarchy.new()
  for at in 0..links.size() {
    invariant every tag: u32 {
      every broader: u32 {
        hierarchy.has_link(tag, broader) == is_listed(links, at, tag, broader)
      }
    }

    hierarchy.link(links.row(at)[0], links.row(at)[1])
  }

  hierarchy
}

// Whether it has the link in each row, unless that has a blank, and no other links.
pub spec fn Hierarchy.has_just(self, links: Rows) -> Bool {
  every tag: u32 {
    every broader: u32 {
      @has_link(tag, broader) == is_listed(links, links.size(), tag, broader)
    }
  }
}

spec fn is_listed(links: Rows, count: Int, tag: u32, broader: u32) -> Bool {
  tag != blank and broader != blank and any at in 0..count {
    links.at(at).get(0) == tag and links.at(at).get(1) == broader
  }
}

pub fn Hierarchy.link(edit self, tag: u32, broader: u32) {
  claim every lower: u32 {
    every upper: u32 {
      @has_link(lower, upper)
        == ((old self).has_link(lower, upper)
          or (lower == tag and upper == broader and tag != blank and broader != blank))
    }
  }

  if tag == blank or broader == blank { return }

  @above.grow_to(Int(tag) + 2, Above {})
  edit above = @above[tag]
  pair = (Int(tag), broader)
  if broader == above.first or broader == above.second or @in_rests.has(pair) { return }

  if above.first == blank {
    above.first = broader
  } else if above.second == blank {
    above.second = broader
  } else {
    if above.rest == 0 {
      above.rest = u32(@rests.size)
      @rests.push([])
    }

    @rests[above.rest].push(broader)
    @in_rests.add(pair)
  }
}

// Returns each link once, as a tag and then one that it's directly beneath.
pub fn Hierarchy.links(self) -> List<(u32, u32)> {
  claim every tag: u32 {
    every broader: u32 { result.has((tag, broader)) == @has_link(tag, broader) }
  }

  var links = List<(u32, u32)>()
  for at in 0..@end() {
    invariant every tag: u32 {
      every broader: u32 {
        links.has((tag, broader)) == (tag < at and @has_link(tag, broader))
      }
    }

    (tag, above) = (u32(at), @above[at])
    if above.first != blank { links.push((tag, above.first)) }
    if above.second != blank { links.push((tag, above.second)) }
    spec before = links
    for done, broader in @rests[above.rest] {
      invariant every lower: u32 {
        every upper: u32 {
          links.has((lower, upper))
            == (before.has((lower, upper))
              or lower == tag and @rests[above.rest][..done].has(upper))
        }
      }

      links.push((tag, broader))
    }
  }

  links
}

inline fn Hierarchy.above_of(self, tag: u32) -> Above { @above[min(Int(tag), @above.size - 1)] }

// Returns up to `most` tags that lead down to this one, which is the last of them. Where a tag is
// beneath several, it follows the first.
pub fn Hierarchy.lineage(self, tag: u32, most: Size) -> List<u32> {
  var tags: List<u32> = [tag]
  while tags.size < most and @above_of(tags[0]).first != blank {
    tags.insert(0, @above_of(tags[0]).first)
  }

  tags
}

// No tag from this one on is beneath another.
pub fn Hierarchy.end(self) -> Size {
  claim every tag: u32 {
    every broader: u32 { tag < result or not @has_link(tag, broader) }
  }

  @above.size - 1
}

// Starts `found` with a tag and all the tags above it, once each, and returns how many those are.
// It gives up if there's no room for them, so it's quick however large the hierarchy is.
pub inline fn Hierarchy.broaden_one(self, tag: u32, edit found: [u32]) -> Size? {
  claim found.size == (old found).size
  claim if result is some(size) {
    1 <= size <= found.size
      and found[0] == tag
      and is_distinct(found[..size])
      and every other: u32 { found[..size].has(other) == @leads_to(tag, other) }
  }

  found[0] = tag
  var size = 1, done = 0
  while done < size {
    above = @above_of(found[done])
    rest = @rests[above.rest]
    if rest.size > found.size { return none }
    spec before = found[..size]
    for at in 0..2 + rest.size {
      invariant every other in found[..size] { @leads_to(tag, other) }
      invariant at < 1 or above.first == blank or found[..size].has(above.first)
      invariant at < 2 or above.second == blank or found[..size].has(above.second)
      invariant every seen in 0..at - 2 { rest[seen] == blank or found[..size].has(rest[seen]) }

      broader = if at == 0 { above.first } else if at == 1 { above.second } else { rest[at - 2] }
      if broader == blank or found[..size].has(broader) { continue }
      if size == found.size { return none }
      proof leads_further(self, tag, before[done], broader)
      found[size] = broader
      size += 1
    }

    proof closes_one_more(self, before, found[..size], done)
    done += 1
  }

  proof closed_has_all(self, found[..size], tag)
  size
}

// Scratch space for `broaden`. `is_new` is 1 for each tag that isn't in `found`, other than
// `blank`.
pub type Broadener { is_new: List<u8>, pub readonly found: List<u32> }
  claim every tag, is_new in @is_new { is_new == Int(tag != blank) }

pub fn Broadener.new(tag_count: Size) -> Broadener {
  var is_new = List.filled(tag_count, u8(1))
  is_new[blank] = 0
  Broadener { is_new, found: List.filled(tag_count, blank) }
}

// Starts `scratch.found` with a story's tags and all the tags above them, once each, and returns
// how many those are. Storing these means that a query reads one list for a tag, however much is
// beneath it.
pub inline fn Hierarchy.broaden(self, written: [u32], edit scratch: Broadener) -> Size {
  claim result <= scratch.found.size and is_distinct(scratch.found[..result])
  claim every tag: u32 { scratch.found[..result].has(tag) == @gives(written, tag) }

  size = @find_all(written, edit scratch.is_new, edit scratch.found)
  for at, tag in scratch.found[..size] {
    invariant is_noted(scratch.is_new, scratch.found[at..size])

    scratch.is_new[tag] = 1
  }

  size
}

inline fn Hierarchy.find_all(self, written: [u32], edit is_new: [u8], edit found: [u32]) -> Size {
  proved require is_noted(is_new, [])

  claim result <= found.size and is_noted(is_new, found[..result])
  claim every tag: u32 { found[..result].has(tag) == @gives(written, tag) }

  var size = note_all(written, edit is_new, edit found, 0), done = 0
  proof own_tags_are_given(self, written)
  while done < size {
    invariant every tag in found[..size] { @gives(written, tag) }
    invariant @is_closed(found[..done], found[..size])

    spec before = found[..size]
    above = @above_of(found[done])
    size = note(above.first, edit is_new, edit found, size)
    size = note(above.second, edit is_new, edit found, size)
    if above.rest != 0 {
      size = note_all(@rests[above.rest], edit is_new, edit found, size)
    }

    prove every tag: u32 {
      found[..size].has(tag) == (before.has(tag) or @has_link(before[done], tag))
    }

    proof broader_tags_are_given(self, written, before[done])
    done += 1
  }

  proof closed_has_all_given(self, written, found[..size])
  size
}

inline fn note_all(tags: [u32], edit is_new: [u8], edit found: [u32], start: Size) -> Size {
  spec before = (old found)[..start]
  proved require start <= found.size, is_noted(is_new, before)

  claim start <= result <= found.size
    and found[..start] == before
    and is_noted(is_new, found[..result])
  claim every other: u32 {
    found[..result].has(other) == (before.has(other) or other != blank and tags.has(other))
  }

  var size = start
  for at, tag in tags {
    invariant start <= size <= found.size
      and found[..start] == before
      and is_noted(is_new, found[..size])
    invariant every other: u32 {
      found[..size].has(other) == (before.has(other) or other != blank and tags[..at].has(other))
    }

    size = note(tag, edit is_new, edit found, size)
  }

  size
}

// Adds the tag after `found[..size]` if it's new, without a branch, and returns the new size.
inline fn note(tag: u32, edit is_new: [u8], edit found: [u32], size: Size) -> Size {
  spec before = (old found)[..size]
  proved require size <= found.size, is_noted(is_new, before)

  claim result <= found.size and is_noted(is_new, found[..result])
  claim found[..result] == if tag == blank or before.has(tag) { before } else { before + [tag] }

  found[size] = tag
  size + replace(edit is_new[tag], 0)
}
