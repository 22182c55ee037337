// Which tags are broader than which. A tag may be beneath several, and the links may form loops.

import ./rows { Rows }
import ./vocabulary { blank }

pub type Hierarchy { broader: List<List<u32>> }

pub fn Hierarchy.new() -> Hierarchy { Hierarchy { broader: [] } }

pub fn Hierarchy.link(edit self, tag: u32, broader: u32) {
  @broader.grow_to(Int(tag) + 1, [])
  @broader[tag].push(broader)
}

// Returns each story's tags and all the tags above them, once each. Storing these means that a
// query reads one list for a tag, however much is beneath it.
pub fn Hierarchy.widen(self, stories: Rows, tag_count: Size) -> Rows {
  var widened = Rows.new(), pending = List<u32>()
  var last_story_with = List.filled(tag_count, -1)
  for story in 0..stories.size() {
    pending.extend(stories.row(story))
    while pending.pop() is some(tag) {
      if tag == blank or last_story_with[tag] == story { continue }
      last_story_with[tag] = story
      widened.push(tag)
      if @broader.get(tag) is some(above) { pending.extend(above) }
    }

    widened.end_row()
  }

  widened
}

// Returns up to `most` tags that lead down to this one, which is the last of them. Where a tag is
// beneath several, it follows the first.
pub fn Hierarchy.lineage(self, tag: u32, most: Size) -> List<u32> {
  var tags: List<u32> = [tag]
  while tags.size < most and @broader.get(tags[0])?.first() is some(above) { tags.insert(0, above) }
  tags
}
