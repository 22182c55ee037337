import random

fn any_tile(edit rng: random.Rng, share: F64) -> Tile {
  var tile = empty_tile
  for story in 0..tile_size { tile[story / 64] |= u64(rng.chance(share)) << (story % 64) }
  tile
}

fn has(tile: Tile, story: Int) -> Bool { (tile[story / 64] >> (story % 64)) & 1 == 1 }

fn plain_members(tile: Tile) -> List<Int> {
  List.filled_by(tile_size, story => story).filter(story => has(tile, story))
}

test "members are listed in order, at any density and up to the last story number" {
  var rng = random.new(1), buffer = no_members
  tile = any_tile(edit rng, each(0.0, 0.001, 0.012, 0.02, 0.06, 0.5, 1.0))
  index = each(0, 3, (1 << 32) / tile_size - 1)
  expected = plain_members(tile).map(story => u32(index * tile_size + story))
  size = members(tile, index, edit buffer)
  expect buffer[..size] == expected
  expect count(tile) == expected.size
}

test "a full tile has no story past the end" {
  size = each(1, 63, 64, 65, tile_size - 1, tile_size, tile_size + 1)
  expect plain_members(full(2, 2 * tile_size + size))
    == List.filled_by(min(size, tile_size), i => i)
}

test "keeping, removing and counting agree with plain lists" (seed: u8) {
  var rng = random.new(seed)
  ours = any_tile(edit rng, 0.5)
  theirs = any_tile(edit rng, 0.5)
  var kept = copy ours, rest = copy ours
  keep_only(edit kept, theirs)
  remove_all(edit rest, theirs)
  expect plain_members(kept) == plain_members(ours).filter(story => has(theirs, story))
  expect plain_members(rest) == plain_members(ours).filter(story => not has(theirs, story))
  expect count_both(ours, theirs) == plain_members(kept).size
}

test "transposing swaps rows and columns" {
  var rng = random.new(1)
  before = any_tile(edit rng, 0.5)
  var after = copy before
  transpose(edit after)
  for bit in 0..tile_size {
    expect has(after, bit) == has(before, bit % 64 * 64 + bit / 64)
  }
}
