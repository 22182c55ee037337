// Finds the tags that divide a set of stories most evenly.
//
// The best splits so far set a bar, and a tag that's on fewer stories than that in the whole
// archive needn't be counted. So the common tags go first, and for a large set they're all it
// takes.

import ./counting
import ./index { Index }
import ./search { Filter }
import ./story_set { StorySet }
import ./vocabulary { Vocabulary }

// The bar usually ends up near this share of the set.
const usual_share = 5

// Counting a tag in a tile takes about as long as reading this many stories' masks.
const masks_per_tile = 6

// The bar is raised each time that this many bitmaps have been counted.
const bitmaps_per_round = 16

// How many of the stories have a tag, and how many lack it.
pub data Split { rank: u32, having: Size, lacking: Size }

// How many of the whole archive's best splits are found as it's built. Otherwise an archive whose
// tags are nearly all tied would compare all of their names for its front page.
const favorite_count = 64

// Breaks ties between splits. `favorites` has the ranks of the whole archive's best.
pub data Judge { index: read Index, names: read Vocabulary, favorites: [u32] }

pub fn find_favorites(index: Index, names: Vocabulary) -> List<u32> {
  judge = Judge { index, names, favorites: [] }
  var best = Best { judge, total: index.story_count, limit: favorite_count }
  best.offer_by_uses()
  best.splits.unordered().map(split => split.rank)
}

// Returns up to `limit` splits, best first. A tag that all or none of the stories have isn't one.
// The stories have to be those that match the filter.
pub fn most_even(judge: Judge, filter: Filter, stories: StorySet, limit: Size) -> List<Split> {
  claim result.size <= limit
  claim every split in result { split.having > 0 and split.lacking > 0 }
  claim every split in result { split.having + split.lacking == stories.count }

  if limit == 0 or stories.count < 2 { return [] }

  index = judge.index
  var best = Best { judge, total: stories.count, limit }
  if stories.count < index.story_count {
    best.offer_common(index, filter, stories)
    for (rank, having) in counting.others(index, stories, best.bar) { best.offer(rank, having) }
  } else if limit <= favorite_count {
    for rank in judge.favorites { best.offer(rank, index.uses[rank]) }
  } else {
    best.offer_by_uses()
  }

  best.into_list()
}

// Offers the splits of the whole archive, which need no counting.
fn Best.offer_by_uses(edit self) {
  index = @judge.index
  for rank, uses in index.uses {
    if rank >= index.common_count() and uses < @bar { break }
    @offer(u32(rank), uses)
  }
}

fn Best.offer_common(edit self, index: Index, filter: Filter, stories: StorySet) {
  // A tag that the filter names is on all of the stories or on none.
  var pending = List.filled_by(index.common_count(), bit => u32(bit))
  pending.retain(bit => not filter.included.has_common(bit) and not filter.excluded.has_common(bit))

  // A crowd that's packed enough is counted against each tag's bitmap, and the rest by their masks.
  likely = pending.count(bit => index.uses[bit] >= stories.count / usual_share)
  packed = masks_per_tile * max(likely, bitmaps_per_round)
  in_masks = counting.by_masks(index, stories, packed)
  in_crowds = stories.count_in_crowds(packed)
  while not pending.is_empty() {
    size = if in_crowds == 0 { pending.size } else { min(bitmaps_per_round, pending.size) }
    bits = pending[..size]
    in_bitmaps = counting.by_bitmaps(index, stories, packed, bits)
    for at, bit in bits { @offer(bit, in_masks[bit] + in_bitmaps[at]) }
    pending.remove_range(0, size)
    pending.retain(bit => min(index.uses[bit], in_masks[bit] + in_crowds) >= @bar)
  }
}

// The best splits so far. A split can only join them if its smaller side is at least `bar`.
type Best { judge: Judge, total: Size, limit: Size, splits: Heap<Split> = Heap(), bar: Size = 1 }
  claim @bar >= 1 and @splits.size <= @limit
  claim every split in @splits.unordered() { split.divides(@total) }

inline fn Best.offer(edit self, rank: u32, having: Size) {
  if min(having, @total - having) >= @bar {
    @admit(Split { rank, having, lacking: @total - having })
  }
}

fn Best.admit(edit self, split: Split) {
  proved require split.divides(@total)

  judge = @judge
  if @splits.size < @limit {
    @splits.push(split, (a, b) => judge.is_worse(a, b))
  } else if @splits.peek() is some(worst) and judge.is_worse(worst, split) {
    _ = @splits.replace_first(split, (a, b) => judge.is_worse(a, b))
  }

  if @splits.size == @limit and @splits.peek() is some(worst) { @bar = worst.smaller_side() }
}

fn Best.into_list(take self) -> List<Split> {
  claim result.size <= old @limit
  claim every split in result { split.divides(old @total) }

  var splits = (take @splits).into_list()
  splits.sort_with((a, b) => @judge.is_worse(b, a))
  splits
}

spec fn Split.divides(self, total: Size) -> Bool {
  @having > 0 and @lacking > 0 and @having + @lacking == total
}

fn Split.smaller_side(self) -> Size { min(@having, @lacking) }

// Ties go to the tag that the whole archive uses more, and then by name.
fn Judge.is_worse(self, a: Split, b: Split) -> Bool {
  if a.smaller_side() != b.smaller_side() { return a.smaller_side() < b.smaller_side() }
  if @index.uses[a.rank] != @index.uses[b.rank] { return @index.uses[a.rank] < @index.uses[b.rank] }
  @names.is_before(@index.tag_of[b.rank], @index.tag_of[a.rank])
}
