import random
import ./vocabulary { blank }

fn rows_of(stories: [List<u32>]) -> Rows {
  var rows = Rows.new()
  for tags in stories { rows.add(Set.of(tags).keys()) }
  rows
}

fn expect_each_once(order: [u32], story_count: Size) {
  expect order.sorted() == List.filled_by(story_count, i => u32(i))
}

test "the order has each story once" (stories: List<List<u8>>) {
  rows = rows_of(stories.repeat(3).map(tags => tags.map(tag => u32(tag))))
  expect_each_once(similar_together(rows, 256, Hierarchy.new()), rows.size())
}

test "the order has each story once at the sizes where the method changes" {
  size = each(0, 1, 2, 8, 9, 17, 4097, 1 << 16, (1 << 16) + 1)
  tags_each = each(0, 4)
  var rng = random.new(size)
  rows = rows_of(List.filled_by(size, _ => List.filled_by(tags_each, _ => u32(rng.below(50)))))
  expect_each_once(similar_together(rows, 50, Hierarchy.new()), size)
}

// Sorting by the most used tags would group these by rating, and leave each fandom in four pieces.
test "stories that share many tags end up together, even if their most used tags differ" {
  var rng = random.new(1)
  stories = List.filled_by(1024, story => {
    fandom = story % 8
    [u32(rng.below(4))] + List.filled_by(8, _ => u32(4 + 12 * fandom + rng.below(12)))
  })

  order = similar_together(rows_of(stories), 100, Hierarchy.new())
  expect order.chunks_by(story => story % 8).size <= 16
}

test "fandoms that are beneath the same tag end up together" {
  var hierarchy = Hierarchy.new()
  for fandom in 0..16 { hierarchy.link(u32(1 + fandom), u32(40 + fandom % 2)) }
  stories = List.filled_by(1024, story => [u32(1 + story % 16), u32(20 + story % 16)].list())
  order = similar_together(rows_of(stories), 42, hierarchy)
  expect order.chunks_by(story => story % 16).size == 16
  expect order.chunks_by(story => story % 2).size == 2
}

test "stories whose tags say nothing about each other go by their most used tag" {
  stories = List.filled_by(1000, story => [u32(100 + story), u32(1 + story % 50)].list())
  order = similar_together(rows_of(stories), 1100, Hierarchy.new())
  expect order.chunks_by(story => story % 50).size == 50
}

test "a tag that's on every story doesn't let rare tags scatter the fandoms" {
  stories = List.filled_by(4000, story => [u32(1), u32(2 + story % 50), u32(60 + story / 2)].list())
  order = similar_together(rows_of(stories), 2060, Hierarchy.new())
  expect order.chunks_by(story => story % 50).size == 50
}

// Draws a few sets of tags, and gives each to two stories or more. A story may have its tags in any
// order, with repeats and blanks, and with a tag that no other story has.
fn expect_alike_together(set_count: Size, shared_count: Size, has_own: Bool, edit rng: random.Rng) {
  on_all = List.filled_by(rng.below(3), _ => u32(1 + rng.below(shared_count)))
  sets = List.filled_by(set_count, _ => {
    tags = on_all + List.filled_by(rng.below(5), _ => u32(1 + rng.below(shared_count)))
    Set.of(tags).keys().sorted()
  })

  var stories = sets.flat_map(tags => List.filled(2 + rng.below(4), tags)), rows = Rows.new()
  rng.shuffle(edit stories)
  for story, tags in stories {
    var written = tags + tags.first_items(rng.below(3))
    if rng.chance(0.3) { written.push(blank) }
    if has_own { written.push(u32(1 + shared_count + story)) }
    rng.shuffle(edit written)
    rows.add(written)
  }

  order = similar_together(rows, 1 + shared_count + stories.size, Hierarchy.new())
  expect order.map(story => stories[story]).chunks_by(tags => tags).size == Set.of(sets).size
}

test "stories that share all of their tags, or all but one of their own, end up together" (
  seed: u32,
  set_count: u8,
  shared_count: u8,
  has_own: Bool,
) {
  var rng = random.new(seed)
  expect_alike_together(set_count, 1 + Int(shared_count), has_own, edit rng)
}

test "stories with the same tags end up together, even if the sample missed those tags" {
  var rng = random.new(1)
  expect_alike_together(30_000, each(12, 100_000), false, edit rng)
}
