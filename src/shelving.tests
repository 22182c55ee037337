import random
import ./hierarchy { Hierarchy }

// The larger sizes take several sections, and the most tags take several shelves by themselves.
test "each tag's list has just its stories, common or not" {
  set_time_limit(120s)
  (story_count, tag_count) =
    each((0, 2), (500, 40), (2 * section_size + 1, 3000), (50, max_lists_per_shelf + 2))
  var rng = random.new(1), written = Rows.new(), expected = List.filled(tag_count, List<u32>())
  for story in 0..story_count {
    tags = Set.of([u32(tag_count - 1 - rng.below(3)), u32(1 + rng.below(tag_count - 1))]).keys()
    written.add(tags)
    for tag in tags { expected[tag].push(u32(story)) }
  }

  positions = List.filled_by(story_count, story => u32(story))
  (lists, sizes) = shelve(StoryTags.new(written, positions, Hierarchy.new(), tag_count), tag_count)
  expect sizes == expected.map(stories => u32(stories.size))
  for tag, stories in expected { expect lists.list(u32(tag)).stories() == stories }
}
