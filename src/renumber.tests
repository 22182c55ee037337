import random

fn rows_of(stories: [List<u32>]) -> Rows {
  var rows = Rows.new()
  for tags in stories { rows.add(Set.of(tags).keys()) }
  rows
}

fn expect_each_once(order: [u32], story_count: Size) {
  expect order.sorted() == List.filled_by(story_count, i => u32(i))
}

test "the order has each story once" (stories: List<List<u8>>) {
  rows = rows_of(stories.repeat(3).map(tags => tags.map(tag => u32(tag))))
  expect_each_once(similar_together(rows, 256, Hierarchy.new()), rows.size())
}

test "the order has each story once at the sizes where the method changes" {
  size = each(0, 1, 2, 8, 9, 17, 4097, 1 << 16, (1 << 16) + 1)
  tags_each = each(0, 4)
  var rng = random.new(size)
  rows = rows_of(List.filled_by(size, _ => List.filled_by(tags_each, _ => u32(rng.below(50)))))
  expect_each_once(similar_together(rows, 50, Hierarchy.new()), size)
}

// Sorting by the most used tags would group these by rating, and leave each fandom in four pieces.
test "stories that share many tags end up together, even if their most used tags differ" {
  var rng = random.new(1)
  stories = List.filled_by(1024, story => {
    fandom = story % 8
    [u32(rng.below(4))] + List.filled_by(8, _ => u32(4 + 12 * fandom + rng.below(12)))
  })

  order = similar_together(rows_of(stories), 100, Hierarchy.new())
  expect order.chunks_by(story => story % 8).size <= 16
}

test "fandoms that are beneath the same tag end up together" {
  var hierarchy = Hierarchy.new()
  for fandom in 0..16 { hierarchy.link(u32(1 + fandom), u32(40 + fandom % 2)) }
  stories = List.filled_by(1024, story => [u32(1 + story % 16), u32(20 + story % 16)].list())
  order = similar_together(rows_of(stories), 42, hierarchy)
  expect order.chunks_by(story => story % 16).size == 16
  expect order.chunks_by(story => story % 2).size == 2
}

test "stories whose tags say nothing about each other go by their most used tag" {
  stories = List.filled_by(1000, story => [u32(100 + story), u32(1 + story % 50)].list())
  order = similar_together(rows_of(stories), 1100, Hierarchy.new())
  expect order.chunks_by(story => story % 50).size == 50
}
