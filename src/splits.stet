// Finds the tags that divide a set of stories most evenly.

import ./story_set { StorySet }
import ./tag_lists { TagLists }

// How many of the stories have a tag, and how many lack it.
pub data Split { tag: u32, having: Size, lacking: Size }

// Returns up to `limit` splits, best first. A tag that all or none of the stories have isn't one.
// The tags have to be numbered from the longest list to the shortest.
pub fn most_even(lists: TagLists, stories: StorySet, limit: Size) -> List<Split> {
  claim result.size <= limit
  claim every split in result { split.having > 0 and split.lacking > 0 }
  claim every split in result { split.having + split.lacking == stories.count() }

  if limit == 0 { return [] }

  chosen = stories.counted()
  var best = Heap<Split>()
  for tag in 0..lists.count() {
    // Ties go to the earlier tag, so both sides of this one's split have to be larger than the bar.
    bar = if best.size == limit and best.peek() is some(worst) { worst.smaller_side() } else { 0 }
    if min(lists.size_of(u32(tag)), chosen.total / 2) <= bar { break }  // No later tag can do it.

    having = lists.count_between(u32(tag), chosen, bar, chosen.total - bar) else continue
    if best.size == limit { best.pop(is_worse) }
    best.push(Split { tag: u32(tag), having, lacking: chosen.total - having }, is_worse)
  }

  var splits = best.into_list()
  splits.sort_with((a, b) => is_worse(b, a))
  splits
}

fn Split.smaller_side(self) -> Size { min(@having, @lacking) }

fn is_worse(a: Split, b: Split) -> Bool { (a.smaller_side(), b.tag) < (b.smaller_side(), a.tag) }
