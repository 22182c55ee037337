fn visited_in(pieces: [Piece]) -> List<u32> {
  var stories = List<u32>()
  for piece in pieces { piece.each_batch(any_size, batch => stories.extend(batch)) }
  stories.sorted()
}

// Each number is one tile's, which is a crowd with that many full words if it's large, and
// otherwise has that many loose stories.
test "evening out keeps each story, in the piece whose range has it" (sizes: List<u8>) {
  var whole = Piece { start: 0, end: sizes.size }
  for index, size in sizes.first_items(30) {
    if size % 64 < 32 {
      for at in 0..size % 64 {
        whole.loose.push(u32(index * tiles.tile_size + 100 * Int(at)))
      }
    } else {
      var bits = tiles.empty_tile
      bits[..size % 64].fill(0x0101)
      whole.crowds.push(Crowd { index, count: tiles.count(bits), bits })
    }
  }

  even = evened_out([whole], whole.count())
  expect visited_in(even) == visited_in([whole])
  expect even[0].start == 0 and even[even.size - 1].end == sizes.size
  for at, piece in even {
    expect at == 0 or piece.start == even[at - 1].end
    expect visited_in([piece]).all(story => piece.start <= story / tiles.tile_size < piece.end)
    expect piece.count() <= whole.count() / max_pieces + 128
  }
}
