import random

const tag_count = 80

// Some tags are beneath none, some beneath a few, and some beneath too many for an addition.
test "broadening agrees with walking the hierarchy" (seed: u32, link_count: u8, common_count: u8) {
  var rng = random.new(seed), hierarchy = Hierarchy.new(), written = Rows.new()
  for _ in 0..link_count / 2 {
    hierarchy.link(u32(rng.below(60)), u32(rng.below(1 + rng.below(tag_count))))
  }

  for _ in 0..40 {
    written.add(List.filled_by(rng.below(1 + rng.below(50)), _ => u32(rng.below(tag_count))))
  }

  common = Set.of(List.filled_by(common_count / 4, _ => u32(1 + rng.below(70)))).keys()
  broadening = Broadening.new(hierarchy, common, tag_count)
  var story_masks = List.filled(written.size(), empty_mask), scratch = Broadener.new(tag_count)
  rows =
    broadening.broaden_all(written, List.filled_by(written.size(), at => u32(at)), edit story_masks)
  for story, mask in story_masks {
    var expected_mask = empty_mask, others = List<u32>()
    size = hierarchy.broaden(written.row(story), edit scratch)
    for tag in scratch.found[..size] {
      if common.find(tag) is some(bit) {
        tag_masks.add(edit expected_mask, u32(bit))
      } else {
        others.push(tag)
      }
    }

    expect mask == expected_mask
    expect rows.row(story).sorted() == others.sorted()
  }
}
