// Finds the tags that divide a set of stories most evenly.

import ./story_set { StorySet }
import ./tag_lists { TagLists }

// How many of the stories have a tag, and how many lack it.
pub data Split { tag: u32, uses: Size, having: Size, lacking: Size }

// Returns up to `limit` splits, best first. A tag that all or none of the stories have isn't one.
// The tags have to be numbered from the longest list to the shortest.
pub fn most_even(
  lists: TagLists,
  stories: StorySet,
  limit: Size,
  is_before: fn(u32, u32) -> Bool,
) -> List<Split> {
  tested claim result.size <= limit
  tested claim every split in result { split.having > 0 and split.lacking > 0 }
  tested claim every split in result { split.having + split.lacking == stories.count() }

  if limit == 0 { return [] }

  chosen = stories.counted()
  var best = Heap<Split>()
  for tag in 0..lists.count() {
    uses = lists.size_of(u32(tag))

    // Both sides of this tag's split have to be larger than the bar. It may win a tie by its name.
    bar = if best.size == limit and best.peek() is some(worst) {
      worst.smaller_side() - Int(worst.uses == uses)
    } else {
      0
    }

    if min(uses, chosen.total / 2) <= bar { break }  // No later tag can do it.

    having = lists.count_between(u32(tag), chosen, bar, chosen.total - bar) else continue
    split = Split { tag: u32(tag), uses, having, lacking: chosen.total - having }
    best.push(split, (a, b) => is_worse(a, b, is_before))
    if best.size > limit { best.pop((a, b) => is_worse(a, b, is_before)) }
  }

  var splits = best.into_list()
  splits.sort_with((a, b) => is_worse(b, a, is_before))
  splits
}

fn Split.smaller_side(self) -> Size { min(@having, @lacking) }

fn is_worse(a: Split, b: Split, is_before: fn(u32, u32) -> Bool) -> Bool {
  ours = (a.smaller_side(), a.uses)
  theirs = (b.smaller_side(), b.uses)
  ours < theirs or (ours == theirs and is_before(b.tag, a.tag))
}
