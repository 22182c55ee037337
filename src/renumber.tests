import random

fn rows_of(stories: [List<u32>]) -> Rows {
  var rows = Rows.new()
  for tags in stories {
    for tag in Set.of(tags) { rows.push(tag) }
    rows.end_row()
  }

  rows
}

fn expect_each_once(order: [u32], story_count: Size) {
  expect order.sorted() == List.filled_by(story_count, i => u32(i))
}

test "the order has each story once" (stories: List<List<u8>>) {
  rows = rows_of(stories.repeat(3).map(tags => tags.map(tag => u32(tag))))
  expect_each_once(similar_together(rows, 256), rows.size())
}

test "the order has each story once at the sizes where the method changes" {
  size = each(0, 1, leaf_size, leaf_size + 1, 2 * leaf_size + 1, parallel_size + 1)
  tags_each = each(0, 4)
  var rng = random.new(size)
  rows = rows_of(List.filled_by(size, _ => List.filled_by(tags_each, _ => u32(rng.below(50)))))
  expect_each_once(similar_together(rows, 50), size)
}

// Sorting by the most used tags would group these by rating, and leave each fandom in four pieces.
test "stories that share many tags end up together, even if their most used tags differ" {
  var rng = random.new(1)
  stories = List.filled_by(1024, story => {
    fandom = story % 8
    [u32(rng.below(4))] + List.filled_by(8, _ => u32(4 + 12 * fandom + rng.below(12)))
  })

  order = similar_together(rows_of(stories), 100)
  expect order.chunks_by(story => story % 8).size <= 16
}
