// Damages the lists, so that decoding this block of a tag's list, or a later one, would panic. The
// tag has to be the last on its shelf whose list is read.
pub fn cut_at_block(edit lists: TagLists, tag: u32, number: Int) {
  start = lists.list(tag).block(number).code
  lists.shelves[tag % u32(lists.shelves.size)].bytes.truncate(start + padding - 1)
}
