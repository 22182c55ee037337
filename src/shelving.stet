// Turns each story's tags into each tag's coded list, on all cores.
//
// Each section of stories first sorts its entries by shelf. Each shelf then gathers its entries
// from the sections, sorts them by tag and codes them. Both steps work on little enough at a time
// to stay in the cache.

import parallel
import ./rows { Rows }
import ./story_tags { StoryTags, section_size }
import ./tag_lists { Shelf, TagLists }

// An entry has its list's number on the shelf, above its story's number in the section.
const max_lists_per_shelf = (1 << 32) / section_size

const stories_per_shelf = 1 << 13
const usual_max_shelves = 128

// Returns the lists, and the size of each.
pub fn shelve(by_story: StoryTags, tag_count: Size) -> (TagLists, List<u32>) {
  wanted = max(
    min(by_story.masks.size / stories_per_shelf, usual_max_shelves),
    tag_count.ceil_div(max_lists_per_shelf),
  )

  shift = u64(max(wanted, 1) - 1).bit_width()
  sections = parallel.map(by_story.sections, section => by_shelf(section, shift))
  var made =
    parallel.filled_by(1 << shift, shelf => fill_shelf(by_story, sections, shelf, shift, tag_count))

  sizes = List.filled_by(tag_count, tag => made[tag & ((1 << shift) - 1)].sizes[tag >> shift])
  var shelves = List<Shelf>()
  for one in take made { shelves.push(take one.shelf) }
  (TagLists.of(shelves), sizes)
}

// Returns a row of entries for each of the 2^shift shelves.
simd fn by_shelf(section: Rows, shift: Int) -> Rows {
  require 0 <= shift < 32

  low_bits = (u32(1) << shift) - 1
  var ends = List.filled(1 << shift, 0)
  for tag in section.items { ends[tag & low_bits] += 1 }

  var entries = Rows.of_sizes(ends.size, shelf => ends[shelf])
  for shelf, edit end in ends { end = entries.start_of(shelf) }
  for story in 0..section.size() {
    for tag in section.row(story) {
      edit end = ends[tag & low_bits]
      entries.items[end] = (tag >> shift) * section_size + u32(story)
      end += 1
    }
  }

  entries
}

data Filled { shelf: Shelf, sizes: List<u32> }

fn fill_shelf(
  by_story: StoryTags,
  sections: [Rows],
  number: Int,
  shift: Int,
  tag_count: Size,
) -> Filled {
  var sizes = List.filled((tag_count - number).ceil_div(1 << shift), u32(0))
  for section in sections {
    for entry in section.row(number) { sizes[entry / section_size] += 1 }
  }

  var lists = Rows.of_sizes(sizes.size, list => sizes[list])
  var ends = List.filled_by(sizes.size, list => lists.start_of(list))
  for at, section in sections {
    first = u32(at * section_size)
    for entry in section.row(number) {
      edit end = ends[entry / section_size]
      lists.items[end] = first + entry % section_size
      end += 1
    }
  }

  // The common tags aren't in the rows, so their lists come from their bitmaps.
  var bit_of = List<u8?>.filled(sizes.size, none)
  for bit, tag in by_story.common {
    if tag % (1 << shift) == number { bit_of[tag >> shift] = u8(bit) }
  }

  var shelf = Shelf.new()
  for list, edit size in sizes {
    if bit_of[list] is some(bit) {
      stories = by_story.stories_with(bit)
      size = u32(stories.size)
      shelf.add(stories)
    } else {
      shelf.add(lists.row(list))
    }
  }

  shelf.finish()
  Filled { shelf, sizes }
}
