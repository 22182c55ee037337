// Tests that have to look inside an archive. Those that only use the public calls are in tests/.

import ./tests/fixtures { stories_with }

// No tag is in a topic, and a story's sorting key has room for only seventeen such tags.
test "stories with the same tags sit side by side, even if another differs only in its last tag" {
  tags = List.filled_by(17, at => "t{at + 1}")
  archive = Archive.build(stories_with([tags + ["t18"], tags, tags + ["t18"]]))
  expect archive.listing.positions.chunks_by(position => position == 1).size == 2
  expect archive.search(Query {}).ids() == [1, 2, 3]
}
