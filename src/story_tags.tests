import random

// Tags 1 to 3 are above 4, which is above every tenth tag.
const tag_count = 1000

fn broadened(tags: [u32]) -> List<u32> {
  var all = Set.of(tags.filter(tag => tag != 0))
  if all.any(tag => tag % 10 == 0) { all.add(4) }
  if all.has(4) { all.extend([1, 2, 3]) }
  all.keys().sorted()
}

test "masks, bitmaps and rows hold each story's tags and those above them" {
  set_time_limit(120s)
  story_count = each(0, 1, 200, tile_size, section_size + 1)
  var rng = random.new(1), hierarchy = Hierarchy.new(), written = Rows.new()
  for tag in 1..=3 { hierarchy.link(4, u32(tag)) }
  for tag in 10..tag_count by 10 { hierarchy.link(u32(tag), 4) }
  for _ in 0..story_count {
    written.add(List.filled_by(rng.below(16), _ => u32(rng.below(1 + rng.below(tag_count)))))
  }

  positions = List.filled_by(story_count, story => u32(story_count - 1 - story))
  tags = StoryTags.new(written, positions, hierarchy, tag_count)
  if story_count > section_size { expect tags.common.size == max_common }

  var from_bitmaps = List.filled(story_count, List<u32>())
  for bit, tag in tags.common {
    for story in tags.stories_with(bit) {
      from_bitmaps[story].push(tag)
      expect (tags.masks[story][bit / 64] >> (bit % 64)) & 1 == 1
    }
  }

  for story, common in from_bitmaps {
    expect tags.masks[story].sum(word => word.count_ones()) == common.size
    expect (common + tags.row(u32(story))).sorted() == broadened(written.row(positions[story]))
  }
}
