import ./tag_lists

// Damages a tag's list, so that decoding this block or a later one would panic.
pub fn cut_at_block(edit index: Index, tag: u32, number: Int) {
  tag_lists.cut_at_block(edit index.lists, tag, number)
}
