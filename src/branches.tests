import ./vocabulary { blank }

// With so few tags, generated links often repeat, loop and give a tag many parents.
const tag_count = 8

test "a branch has just the other tags that lead up to its top, once each" (links: List<(u8, u8)>) {
  var hierarchy = Hierarchy.new(), found = [blank; tag_count]
  for (tag, broader) in links { hierarchy.link(tag % tag_count, broader % tag_count) }

  branches = Branches.of(hierarchy)
  for top in 0..u32(tag_count) {
    var leading_up = List<u32>()
    for tag in 0..u32(tag_count) {
      size = hierarchy.broaden_one(tag, edit found) else panic("there's room for every tag")
      if tag != top and found[..size].has(top) { leading_up.push(tag) }
    }

    expect branches.beneath(top, tag_count).sorted() == leading_up
  }
}

test "a branch reaches the bottom of a deep hierarchy" {
  var hierarchy = Hierarchy.new()
  for tag in 2..u32(100_000) { hierarchy.link(tag, tag - 1) }
  expect Branches.of(hierarchy).beneath(1, 100_000).size == 99_998
}
