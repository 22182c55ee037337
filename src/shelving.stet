// Turns each story's tags into each tag's coded list, on all cores.
//
// Each section of stories first sorts its entries by shelf. Each shelf then gathers its entries
// from the sections, sorts them by tag and codes them. Both steps work on little enough at a time
// to stay in the cache.

part proofs/shelving

import parallel
import ./interpolative { padding }
import ./rows { Filler, Rows }
import ./sequences { filtered_range, is_distinct, is_rising, same_if_rising }
import ./story_tags { StoryTags, section_size }
import ./tag_lists { Shelf, TagLists }

// An entry has its list's number on the shelf, above its story's number in the section.
const max_lists_per_shelf = (1 << 32) / section_size

const stories_per_shelf = 1 << 13
const usual_max_shelves = 128

// Returns the lists, and the size of each.
pub fn shelve(by_story: StoryTags, tag_count: Size) -> (TagLists, List<u32>) {
  require tag_count <= u32.max_value()
  proved require every story in 0..by_story.masks.size { is_distinct(by_story.others(story)) }

  claim result.1.size == tag_count
  claim every tag in 0..tag_count {
    result.0.stories_of(tag) == by_story.tagged(u32(tag))
      and result.1[tag] == by_story.tagged(u32(tag)).size
  }

  wanted = max(
    min(by_story.masks.size / stories_per_shelf, usual_max_shelves),
    tag_count.ceil_div(max_lists_per_shelf),
  )

  shift = u64(max(wanted, 1) - 1).bit_width()
  sections = parallel.filled_by(by_story.sections.size, at => by_shelf(by_story, at, shift))
  var made =
    parallel.filled_by(1 << shift, shelf => fill_shelf(by_story, sections, shelf, shift, tag_count))

  sizes = List.filled_by(tag_count, tag => made[tag & ((1 << shift) - 1)].sizes[tag >> shift])
  spec all = made
  var shelves = List<Shelf>()
  for at, one in take made {
    invariant identical(shelves, all[..at].map(filled => filled.shelf))

    shelves.push(take one.shelf)
  }

  prove every tag in 0..tag_count {
    tag_lists.stored_for(shelves, tag) == by_story.tagged(u32(tag))
      and sizes[tag] == by_story.tagged(u32(tag)).size
  } by {
    place_of_tag(u32(tag), shift)
    prove all[shelf_of(tag, shift)].has_lists(by_story, shelf_of(tag, shift), shift, tag_count)
  }

  (TagLists.of(shelves), sizes)
}

// Returns a section's entries, in a row for each of the 2^shift shelves.
simd fn by_shelf(by_story: StoryTags, number: Size, shift: Int) -> Rows {
  require 0 <= shift < 32, number < by_story.sections.size
  proved require every story in 0..by_story.masks.size { is_distinct(by_story.others(story)) }

  claim has_entries(result, by_story, number, shift)

  section = by_story.sections[number]
  low_bits = (u32(1) << shift) - 1
  var sizes = List.filled(1 << shift, Size(0))
  for at, tag in section.items {
    invariant every shelf, size in sizes {
      size == section.items[..at].count(other => shelf_of(other, shift) == shelf)
    }

    proof place_of_tag(tag, shift)
    sizes[tag & low_bits] += 1
  }

  var entries = Filler.new(sizes)
  spec first = number * section_size
  for story in 0..section.size() {
    invariant entries.sizes() == sizes and entries.given.size == sizes.size
    invariant every shelf, given in entries.given {
      given.size == section.items[..section.items_before(story)].count(
        other => shelf_of(other, shift) == shelf
      )
    }

    invariant every tag: u32 {
      listed(entries.given, tag, shift, first) == having(by_story, tag, first, first + story)
    }

    row = section.row(story)
    prove row == by_story.others(first + story)
    for at, tag in row {
      invariant entries.sizes() == sizes and entries.given.size == sizes.size
      invariant every shelf, given in entries.given {
        given.size == section.items[..section.items_before(story) + at].count(
          other => shelf_of(other, shift) == shelf
        )
      }

      invariant every other: u32 {
        listed(entries.given, other, shift, first)
          == having(by_story, other, first, first + story)
            + if row[..at].has(other) { [first + story] } else { [] }
      }

      proof place_of_tag(tag, shift)
      entry = (tag >> shift) * section_size + u32(story)
      proof one_more_entry(entries.given, tag, shift, first, entry)
      prove section.items[..section.items_before(story) + at + 1]
        == section.items[..section.items_before(story) + at] + [tag]
      entries.add(tag & low_bits, entry)
    }
  }

  entries.into_rows()
}

data Filled { shelf: Shelf, sizes: List<u32> }

fn fill_shelf(
  by_story: StoryTags,
  sections: [Rows],
  number: Int,
  shift: Int,
  tag_count: Size,
) -> Filled {
  require 0 <= shift < 32, 0 <= number < 1 << shift, tag_count <= u32.max_value()
  proved require sections.size == by_story.sections.size
  proved require every at, section in sections { has_entries(section, by_story, at, shift) }

  claim result.shelf.is_intact(padding) and result.has_lists(by_story, number, shift, tag_count)

  count = (tag_count - number).ceil_div(1 << shift)
  lists = by_list(sections, number, count)
  bit_of = bits_on_shelf(by_story.common, number, shift, count)
  var shelf = Shelf.new(), sizes = List.filled(count, u32(0))
  for list in 0..count {
    invariant shelf.is_intact(0) and shelf.lists().size == list
    invariant every tag in 0..tag_count {
      if shelf_of(tag, shift) == number and list_of(tag, shift) < list {
        shelf.lists()[list_of(tag, shift)] == by_story.tagged(u32(tag))
          and sizes[list_of(tag, shift)] == by_story.tagged(u32(tag)).size
      }
    }

    spec own = u32(list * (1 << shift) + number)
    proof tag_of_place(list, number, shift, tag_count)
    proof filtered_range(0, by_story.masks.size, story => by_story.has_tag(story, own))

    // The common tags aren't in the rows, so their lists come from their bitmaps.
    if bit_of[list] is some(bit) {
      stories = by_story.stories_with(bit)
      prove by_story.common[bit] == own and by_story.common.find(own) == Int(bit)
      proof same_if_rising(stories, by_story.tagged(own))
      sizes[list] = u32(stories.size)
      shelf.add(stories)
    } else {
      stories = lists.row(list)
      proof gathers_all(sections, by_story, own, shift)
      sizes[list] = u32(stories.size)
      shelf.add(stories)
    }
  }

  shelf.finish()
  prove every tag in 0..tag_count {
    shelf_of(tag, shift) != number or list_of(tag, shift) < count
  }

  Filled { shelf, sizes }
}

// Returns a row of stories for each of a shelf's lists.
fn by_list(sections: [Rows], shelf: Int, count: Size) -> Rows {
  claim every list in 0..count {
    result.at(list) == gathered(sections, shelf, list, sections.size)
  }

  var sizes = List.filled(count, Size(0))
  for at, section in sections {
    entries = section.row(shelf)
    for done, entry in entries {
      invariant every list, size in sizes {
        size
          == gathered(sections, shelf, list, at).size
            + picks(entries[..done], list, at * section_size).size
      }

      sizes[entry / section_size] += 1
    }
  }

  var lists = Filler.new(sizes)
  for at, section in sections {
    invariant lists.sizes() == sizes and lists.given.size == count
    invariant every list, given in lists.given { given == gathered(sections, shelf, list, at) }

    first = u32(at * section_size)
    entries = section.row(shelf)
    for done, entry in entries {
      invariant every list, given in lists.given {
        given == gathered(sections, shelf, list, at) + picks(entries[..done], list, first)
      }

      lists.add(entry / section_size, first + entry % section_size)
    }
  }

  lists.into_rows()
}

// Returns the bit of each of a shelf's lists that's a common tag's.
fn bits_on_shelf(common: [u32], shelf: Int, shift: Int, count: Size) -> List<u8?> {
  require 0 <= shift < 32

  claim result.size == count and are_bits_on_shelf(result, common, shelf, shift)

  var bit_of = List<u8?>.filled(count, none)
  for bit, tag in common {
    if tag % (1 << shift) == shelf { bit_of[tag >> shift] = u8(bit) }
  }

  bit_of
}
