import ./hierarchy { Hierarchy }
import ./index { cut_at_block }
import ./rows { Rows }

// Only the first of these tags is common.
const crowded: u32 = 1
const rare: u32 = 2
const long: u32 = 3

const story_count = 80 * tile_size

// The list of `long` has two blocks: one in tile 1, and one from tile 3 to tile 5.
// `crowded` is on all of the stories in the wanted tiles, and `rare` is on eight in each.
fn index_with(wanted_tiles: [Int]) -> Index {
  var written = Rows.new()
  for story in 0..story_count {
    tile = story / tile_size
    var tags = List<u32>()
    if wanted_tiles.has(tile) { tags.push(crowded) }
    if wanted_tiles.has(tile) and story % 512 == 0 { tags.push(rare) }
    if (tile == 1 and story % 32 == 0) or (tile is 3..=5 and story % 128 == 0) { tags.push(long) }

    written.add(tags)
  }

  index = Index.new(written, List.filled_by(story_count, story => u32(story)), Hierarchy.new(), 4)
  expect index.by_story.common == [crowded]
  index
}

fn ranks_of(index: Index, tags: [u32]) -> RankSet {
  RankSet.new(tags.map(tag => index.rank_of[tag]), index.common_count())
}

fn count_matching(
  index: Index,
  included: [u32],
  excluded: [u32],
  groups: List<List<u32>> = [],
) -> Size {
  filter = Filter {
    included: ranks_of(index, included),
    excluded: ranks_of(index, excluded),
    groups: groups.map(group => ranks_of(index, group)),
  }

  matching(index, filter).count
}

test "a block is skipped unless its range has a story that's still in the running" {
  // The second block lies between these tiles, and touches two of them.
  var index = index_with([1, 2, 6])
  cut_at_block(edit index, long, 1)
  expect count_matching(index, [crowded], [long]) == 3 * tile_size - 128
  expect count_matching(index, [rare, long], []) == 8
  expect count_matching(index, [rare], [long]) == 16

  index = index_with([0, 2, 6])
  cut_at_block(edit index, long, 0)
  expect count_matching(index, [crowded], [long]) == 3 * tile_size
  expect count_matching(index, [rare, long], []) == 0
}

test "a group's blocks are skipped too, and a group lets later blocks be skipped" {
  var index = index_with([1, 2, 6])
  cut_at_block(edit index, long, 1)
  expect count_matching(index, [crowded], [], [[long]]) == 128
  expect count_matching(index, [rare], [], [[long]]) == 8
  expect count_matching(index, [], [], [[crowded], [long]]) == 128
  expect count_matching(index, [], [long], [[crowded]]) == 3 * tile_size - 128
}

test "a block is read if any tile in its range has a story that's still in the running" {
  index = index_with([each(3, 4, 5)])
  expect count_matching(index, [crowded], [long]) == tile_size - 32
  expect count_matching(index, [rare, long], []) == 8
}

test "a story in a tile that has no crowd isn't taken out of the next crowd" {
  expect count_matching(index_with([2, 3, 6]), [crowded], [long]) == 3 * tile_size - 32
}

fn count_near(index: Index, choices: [List<u32>], excluded: List<u32> = []) -> Size {
  nearly_matching(
    index,
    choices.map(tags => ranks_of(index, tags)),
    ranks_of(index, excluded),
  ).count
}

test "a near miss fails one choice, and not none, two or three" {
  index = index_with([1, 2, 6])
  expect count_near(index, []) == 0
  expect count_near(index, [[crowded]]) == story_count - 3 * tile_size
  expect count_near(index, [[crowded], [crowded], [crowded]]) == 0
  expect count_near(index, [[crowded], [rare]]) == 3 * tile_size - 24
  expect count_near(index, [[crowded], [rare], [long]]) == 16 + 120
  expect count_near(index, [[], [rare, long]]) == 16 + 128 + 96
}

test "an excluded story isn't a near miss" {
  index = index_with([1, 2, 6])
  expect count_near(index, [[crowded], [rare]], [long]) == 3 * tile_size - 24 - 120
  expect count_near(index, [[crowded], [rare], [long]], [rare]) == 120
  expect count_near(index, [], [each(crowded, rare)]) == 0
}

test "near misses skip a block if each story in its range has failed twice" {
  var index = index_with([1, 2, 6])
  cut_at_block(edit index, long, 1)
  expect count_near(index, [[crowded], [rare], [long]]) == 16 + 120
  expect count_near(index, [[crowded], [rare]], [long]) == 3 * tile_size - 24 - 120
}
