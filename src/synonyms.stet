// Merges groups of synonyms that share a name.

import ./rows { Rows }
import ./vocabulary { blank }

// Whether the tags of each of the first few groups all have one label.
spec fn joins_groups(labels: [u32], groups: Rows, count: Int) -> Bool {
  every group in 0..count {
    every one in groups.at(group) {
      every other in groups.at(group) {
        one == blank or other == blank or have_one_label(labels, one, other)
      }
    }
  }
}

spec fn have_one_label(labels: [u32], one: Int, other: Int) -> Bool {
  0 <= one < labels.size and 0 <= other < labels.size and labels[one] == labels[other]
}

// Returns, for each tag, the one that the groups mention first among those that they join it to.
pub fn earliest(groups: Rows, tag_count: Size) -> List<u32> {
  // Synonyms become one tag, and any way of making them so would join all that this does.
  claim result.size == tag_count and joins_groups(result, groups, groups.size())
  claim every labels: List<u32> {
    if labels.size == tag_count and joins_groups(labels, groups, groups.size()) {
      respects(labels, result)
    }
  }

  var first_mention = List.filled(tag_count, 0)
  for at, tag in reverse groups.items { first_mention[tag] = at }

  var forest = Forest.new(tag_count)
  for group in 0..groups.size() {
    tags = groups.row(group)
    first = tags.first_where(tag => tag != blank) else continue
    for at, tag in tags {
      invariant forest.roots.size == tag_count
        and joins_groups(forest.roots, groups, group)
        and is_needed(forest.roots, groups)
      invariant every earlier in tags[..at] {
        earlier == blank or have_one_label(forest.roots, earlier, first)
      }

      if tag != blank { forest.join(tag, first, first_mention) }
    }
  }

  forest.into_roots()
}

// Whether each tag has the same label as its root.
spec fn respects(labels: [u32], roots: [u32]) -> Bool {
  every tag, root in roots { have_one_label(labels, tag, root) }
}

spec fn is_needed(roots: [u32], groups: Rows) -> Bool {
  every labels: List<u32> {
    if labels.size == roots.size and joins_groups(labels, groups, groups.size()) {
      respects(labels, roots)
    }
  }
}

// A union-find forest. `roots` has the tag that each one's links lead to.
type Forest { links: List<u32>, roots: ProofOnly<List<u32>>, depths: ProofOnly<Depths> }
  claim @links.size == @depths.of.size and every tag, link in @links {
    link < @links.size
      and @depths.of[tag] >= 0
      and (link == tag or @depths.of[link] < @depths.of[tag])
  }
  claim @links.size == @roots.size
  claim every tag, link in @links {
    have_one_label(@roots, tag, link)
      and @roots[tag] < @roots.size
      and (link != tag or @roots[tag] == tag)
  }

// Each link leads to a smaller depth, so there's no loop.
spec data Depths { of: List<Int> }

fn Forest.new(tag_count: Size) -> Forest {
  claim result.roots == range_list(0, tag_count)

  links = List.filled_by(tag_count, tag => u32(tag))
  Forest { roots: proof_only(links), depths: proof_only(Depths { of: links.map(_ => 0) }), links }
}

// Puts two tags in one tree, whose root is whichever of their roots was mentioned first.
fn Forest.join(edit self, one: u32, other: u32, first_mention: [Int]) {
  spec before = old @roots
  claim @roots.size == before.size and have_one_label(@roots, one, other)
  claim every tag, root in before {
    if root == before[one] or root == before[other] {
      @roots[tag] == @roots[one] and (@roots[tag] == before[one] or @roots[tag] == before[other])
    } else {
      @roots[tag] == root
    }
  }

  ours = @find_root(one)
  theirs = @find_root(other)
  (earlier, later) = if first_mention[ours] < first_mention[theirs] {
    (ours, theirs)
  } else {
    (theirs, ours)
  }

  if earlier == later { return }

  spec deeper = range_list(0, @roots.size)
    .map(tag => @depths.of[tag] + if @roots[tag] == later { @depths.of[earlier] + 1 } else { 0 })
  @depths = proof_only(Depths { of: deeper })
  @links[later] = earlier
  @roots = proof_only(@roots.map(root => if root == later { earlier } else { root }))
}

fn Forest.find_root(edit self, start: u32) -> u32 {
  claim @roots == old @roots
    and start < @roots.size
    and result == @roots[start]
    and @roots[result] == result

  var at = start
  while @links[at] != at {
    invariant @roots == old @roots and (at == start or have_one_label(@roots, at, start))

    @links[at] = @links[@links[at]]
    at = @links[at]
  }

  at
}

fn Forest.into_roots(take self) -> List<u32> {
  claim result == old @roots

  var roots = List.filled(@links.size, blank)
  for tag in 0..roots.size { roots[tag] = @find_root(u32(tag)) }

  roots
}
