// Where a tag's list goes, and why the two sorts put just its stories there, in order.

part of shelving

spec fn shelf_of(tag: Int, shift: Int) -> Int {
  opaque

  require 0 <= shift < 32, tag >= 0

  claim 0 <= result < 1 << shift

  tag % (1 << shift)
}

spec fn list_of(tag: Int, shift: Int) -> Int {
  opaque

  require 0 <= shift < 32, tag >= 0

  claim result >= 0

  tag / (1 << shift)
}

proof fn place_of_tag(tag: u32, shift: Int) {
  require 0 <= shift < 32

  claim shelf_of(tag, shift)
    == tag % (1 << shift)
    == tag & ((u32(1) << shift) - 1)
    == Int(tag) & ((1 << shift) - 1)
  claim list_of(tag, shift) == tag / (1 << shift) == tag >> shift
}

proof fn tag_of_place(list: Int, shelf: Int, shift: Int, tag_count: Size) {
  require 0 <= shift < 32, 0 <= shelf < 1 << shift, tag_count <= u32.max_value()
  require 0 <= list < (tag_count - shelf).ceil_div(1 << shift)

  spec tag = list * (1 << shift) + shelf
  claim 0 <= tag < tag_count and shelf_of(tag, shift) == shelf and list_of(tag, shift) == list
  claim every other: u32 {
    other == tag or shelf_of(other, shift) != shelf or list_of(other, shift) != list
  }
}

// The stories in `start..end` whose rows have a tag.
spec fn having(by_story: StoryTags, tag: u32, start: Int, end: Int) -> [Int] {
  range_list(start, end).filter(story => by_story.others(story).has(tag))
}

// The stories of the entries that are for one list, in a section that starts at the story `first`.
spec fn picks(entries: [u32], list: Int, first: Int) -> [Int] {
  entries.filter(entry => entry / section_size == list).map(entry => first + entry % section_size)
}

spec fn listed(shelves: [List<u32>], tag: u32, shift: Int, first: Int) -> [Int] {
  require 0 <= shift < 32

  picks(shelves.get(shelf_of(tag, shift)) else [], list_of(tag, shift), first)
}

proof fn one_more_entry(shelves: [List<u32>], tag: u32, shift: Int, first: Int, entry: u32) {
  require 0 <= shift < 32, shelves.size == 1 << shift, entry / section_size == list_of(tag, shift)

  spec shelf = shelf_of(tag, shift)
  claim every other: u32 {
    listed(shelves.with_item_at(shelf, shelves[shelf] + [entry]), other, shift, first)
      == listed(shelves, other, shift, first)
        + if other == tag { [first + entry % section_size] } else { [] }
  }
}

// Whether these rows have a section's entries.
spec fn has_entries(rows: Rows, by_story: StoryTags, section: Int, shift: Int) -> Bool {
  require 0 <= shift < 32

  first = section * section_size
  every tag: u32 {
    picks(rows.at(shelf_of(tag, shift)), list_of(tag, shift), first)
      == having(by_story, tag, first, min(first + section_size, by_story.masks.size))
  }
}

// What the first few sections have for one list.
spec fn gathered(sections: [Rows], shelf: Int, list: Int, count: Int) -> [Int] {
  decreases count

  if count <= 0 or count > sections.size { return [] }
  gathered(sections, shelf, list, count - 1)
    + picks(sections[count - 1].at(shelf), list, (count - 1) * section_size)
}

proof fn gathers_all(sections: [Rows], by_story: StoryTags, tag: u32, shift: Int) {
  require 0 <= shift < 32, sections.size == by_story.sections.size, not by_story.common.has(tag)
  require every at, section in sections { has_entries(section, by_story, at, shift) }

  claim gathered(sections, shelf_of(tag, shift), list_of(tag, shift), sections.size)
    == by_story.tagged(tag)

  gathers_some(sections, by_story, tag, shift, sections.size)
  filter_same(
    range_list(0, by_story.masks.size),
    story => by_story.others(story).has(tag),
    story => by_story.has_tag(story, tag),
  )
}

proof fn gathers_some(sections: [Rows], by_story: StoryTags, tag: u32, shift: Int, count: Int) {
  require 0 <= shift < 32, 0 <= count <= sections.size == by_story.sections.size
  require every at, section in sections { has_entries(section, by_story, at, shift) }
  decreases count

  spec end = min(count * section_size, by_story.masks.size)
  claim gathered(sections, shelf_of(tag, shift), list_of(tag, shift), count)
    == having(by_story, tag, 0, end)

  if count > 0 {
    gathers_some(sections, by_story, tag, shift, count - 1)
    range_list_join(0, (count - 1) * section_size, end)
  }
}

spec fn are_bits_on_shelf(bit_of: [u8?], common: [u32], shelf: Int, shift: Int) -> Bool {
  require 0 <= shift < 32

  (every tag in common {
    shelf_of(tag, shift) != shelf
      or list_of(tag, shift) < bit_of.size and bit_of[list_of(tag, shift)] is not none
  })
    and every list, found in bit_of {
      if found is some(bit) {
        bit < common.size
          and shelf_of(common[bit], shift) == shelf
          and list_of(common[bit], shift) == list
      }
    }
}

spec fn Filled.has_lists(
  self,
  by_story: StoryTags,
  shelf: Int,
  shift: Int,
  tag_count: Size,
) -> Bool {
  require 0 <= shift < 32, tag_count <= u32.max_value()

  every tag in 0..tag_count {
    if shelf_of(tag, shift) == shelf {
      list_of(tag, shift) < @sizes.size == @shelf.lists().size
        and @shelf.lists()[list_of(tag, shift)] == by_story.tagged(u32(tag))
        and @sizes[list_of(tag, shift)] == by_story.tagged(u32(tag)).size
    }
  }
}
