// Finds the tags that divide a set of stories most evenly, or that the most of them have.
//
// The best splits so far set a bar, and a tag that's on fewer stories than that in the whole
// archive needn't be counted. So the common tags go first, and for a large set they're all it
// takes.

part proofs/splits

import ./counting { having, having_packed, is_of }
import ./frequent_tags { frequent_end }
import ./index { Index }
import ./rank_set { RankSet }
import ./search { Filter, Matches }
import ./sequences { is_distinct, is_rising }
import ./story_set { StorySet }
import ./vocabulary { Vocabulary }

// The bar usually ends up near this share of the set.
const usual_share = 5

// Counting a tag in a tile takes about as long as reading this many stories' masks.
const masks_per_tile = 6

// The bar is raised each time that this many bitmaps have been counted.
const bitmaps_per_round = 16

// How many of the stories have a tag, and how many lack it.
pub data Split { rank: u32, having: Size, lacking: Size }

// To narrow results, a tag should divide them evenly. To widen them, it should be on many of the
// stories that they lack.
pub type Aim = narrow | widen

// A tag is of no use unless this is above 0.
inline fn Aim.score(self, having: Size, lacking: Size) -> Size {
  match self {
    :narrow => min(having, lacking)
    :widen => having
  }
}

// How many of the whole archive's best splits are found as it's built. Otherwise an archive whose
// tags are nearly all tied would compare all of their names for its front page.
const favorite_count = 64

// Breaks ties between splits. `favorites` has the ranks of the whole archive's best.
pub data Judge { index: read Index, names: read Vocabulary, favorites: [u32] }

// The size of a set, and how many of its stories really have the tag of each rank.
pub spec data Truth { total: Int, counts: List<Int>, aim: Aim = :narrow }

pub spec fn Truth.of(index: Index, stories: StorySet) -> Truth {
  Truth {
    total: stories.count,
    counts: range_list(0, index.uses.size).map(rank => having(index, stories.stories(), rank)),
  }
}

spec fn Truth.of_all(index: Index) -> Truth {
  Truth { total: index.story_count, counts: index.uses }
}

// Tags outside a branch are treated as if none of the stories had them.
pub spec fn Truth.within(self, branch: RankSet, aim: Aim) -> Truth {
  Truth {
    total: @total,
    aim,
    counts: range_list(0, @counts.size)
      .map(rank => if branch.has(rank) { @counts.get(rank) else 0 } else { 0 }),
  }
}

// Whether some of the stories have a tag and, if it's to narrow them, some lack it.
pub spec fn Truth.is_useful(self, rank: Int) -> Bool {
  0 <= rank < @counts.size and 0 < @counts[rank] and (@counts[rank] < @total or @aim == :widen)
}

// Whether each split is a true one, and is for another tag.
pub spec fn Truth.allows(self, splits: [Split]) -> Bool {
  splits.all_distinct(split => split.rank) and every split in splits {
    @is_useful(split.rank)
      and split.having == @counts[split.rank]
      and split.having + split.lacking == @total
  }
}

// Whether there are as many splits as were asked for, or else all that there could be.
pub spec fn Truth.is_exhausted_by(self, splits: [Split], limit: Int) -> Bool {
  splits.size == limit
    or every rank in 0..@counts.size { not @is_useful(rank) or has_split(splits, rank) }
}

pub spec fn has_split(splits: [Split], rank: Int) -> Bool {
  any split in splits { split.rank == rank }
}

pub spec fn are_favorites(ranks: [u32], index: Index) -> Bool {
  truth = Truth.of_all(index)
  is_distinct(ranks)
    and (every rank in ranks { truth.is_useful(rank) })
    and (ranks.size == favorite_count
      or every rank in 0..index.uses.size { not truth.is_useful(rank) or ranks.has(u32(rank)) })
}

pub fn find_favorites(index: Index, names: Vocabulary) -> List<u32> {
  claim are_favorites(result, index)

  judge = Judge { index, names, favorites: [] }
  var best = Best {
    judge,
    total: index.story_count,
    limit: favorite_count,
    truth: proof_only(Truth.of_all(index)),
  }

  best.consider_by_uses(index)
  best.splits.unordered().map(split => split.rank)
}

// Returns up to `limit` splits, best first. A tag that all or none of the stories have isn't one.
pub fn most_even(judge: Judge, matches: Matches, limit: Size) -> List<Split> {
  proved require matches.is_valid(judge.index), are_favorites(judge.favorites, judge.index)

  spec truth = Truth.of(judge.index, matches.stories)
  claim result.size <= limit and truth.allows(result) and truth.is_exhausted_by(result, limit)

  stories = matches.stories
  if limit == 0 or stories.count < 2 { return [] }

  index = judge.index
  var best = Best { judge, total: stories.count, limit, truth: proof_only(truth) }
  if stories.count < index.story_count {
    best.consider_common(index, stories, unnamed_common(index, matches.found_by, stories))
    best.consider_others(index, stories)
  } else {
    proof whole_archive(index, stories)
    if limit <= favorite_count {
      best.consider_favorites(index, judge.favorites)
    } else {
      best.consider_by_uses(index)
    }
  }

  best.into_list()
}

// Like `most_even`, for either aim and for only the tags in a branch.
pub fn best_within(
  judge: Judge,
  aim: Aim,
  branch: RankSet,
  stories: StorySet,
  limit: Size,
) -> List<Split> {
  proved require is_of(judge.index, stories), branch.is_valid(judge.index.by_story.common.size)
  proved require every rank in branch.others { rank < judge.index.uses.size }

  spec truth = Truth.of(judge.index, stories).within(branch, aim)
  claim result.size <= limit and truth.allows(result) and truth.is_exhausted_by(result, limit)

  if limit == 0 or stories.count == 0 { return [] }

  index = judge.index
  var best = Best { judge, aim, total: stories.count, limit, truth: proof_only(truth) }
  if not branch.common.is_empty() { best.consider_common(index, stories, branch.common) }

  // The frequent tags are much quicker to count, and often raise the bar above all the rest.
  frequent = branch.others.partition_point(rank => rank < frequent_end)
  best.consider_listed(index, stories, branch.others[..frequent])
  best.consider_listed(index, stories, branch.others[frequent..])
  best.into_list()
}

fn Best.consider_favorites(edit self, index: Index, favorites: [u32]) {
  proved require @truth == Truth.of_all(index), @splits.size == 0
  proved require are_favorites(favorites, index), @limit <= favorite_count

  claim @follows(old self) and @is_settled_below(index.uses.size)

  for at, rank in favorites {
    invariant @follows(old self) and @splits.size == min(@limit, at)
    invariant every later in at..favorites.size { not @has(favorites[later]) }
    invariant every done in 0..at { @is_settled(favorites[done]) }

    @consider(rank, index.uses[rank])
  }
}

// Considers the splits of the whole archive, which need no counting.
fn Best.consider_by_uses(edit self, index: Index) {
  proved require @truth == Truth.of_all(index), @splits.size == 0

  claim @follows(old self) and @is_settled_below(index.uses.size)

  for rank, uses in index.uses {
    invariant @follows(old self) and @is_settled_below(rank) and @has_only_below(rank)

    if rank >= index.common_count() and uses < @bar { break }
    @consider(u32(rank), uses)
  }
}

// Leaves out the common tags that the filter includes or excludes, since each of those is on all of
// the stories or on none.
fn unnamed_common(index: Index, filter: Filter, stories: StorySet) -> List<u32> {
  proved require filter.finds(index, stories)

  spec common_count = index.by_story.common.size
  claim is_rising(result) and every bit in result { bit < common_count }
  claim every bit in 0..common_count {
    result.has(u32(bit)) or not Truth.of(index, stories).is_useful(bit)
  } by {
    named_tags_dont_divide(index, filter, stories, u32(bit))
  }

  var pending = List.filled_by(index.common_count(), bit => u32(bit))
  pending.retain(bit => not filter.included.has_common(bit) and not filter.excluded.has_common(bit))
  pending
}

fn Best.consider_common(edit self, index: Index, stories: StorySet, take pending: List<u32>) {
  spec common_count = index.by_story.common.size
  proved require is_of(index, stories), @awaits(pending, common_count)
  proved require @truth.has_counts_of(index, stories, pending)

  claim @follows(old self) and @is_settled_below(common_count) and @has_only_below(common_count)

  // A crowd that's packed enough is counted against each tag's bitmap, and the rest by their masks.
  likely = pending.count(bit => index.uses[bit] >= stories.count / usual_share)
  packed = masks_per_tile * max(likely, bitmaps_per_round)
  in_masks = counting.by_masks(index, stories, packed)
  in_crowds = stories.count_in_crowds(packed)
  prove every bit in pending {
    @truth.counts[bit] == in_masks[bit] + having_packed(index, stories.pieces, packed, bit)
      and @truth.counts[bit] <= min(index.uses[bit], in_masks[bit] + in_crowds)
  } by {
    counting.sparse_and_packed(index, stories.pieces, packed, bit)
    counting.at_most_its_uses(index, stories, bit)
  }

  while not pending.is_empty() {
    invariant @follows(old self) and @awaits(pending, common_count)
    invariant every bit in pending { (old pending).has(bit) }

    size = if in_crowds == 0 { pending.size } else { min(bitmaps_per_round, pending.size) }
    bits = pending[..size]
    in_bitmaps = counting.by_bitmaps(index, stories, packed, bits)
    for at, bit in bits {
      invariant @follows(old self) and @awaits(pending[at..], common_count)

      prove pending[at..] == [bit] + pending[at + 1..]
      @consider(bit, in_masks[bit] + in_bitmaps[at])
    }

    pending.remove_range(0, size)
    proof sequences.filtered_rising(
      pending,
      bit => min(index.uses.get(bit) else 0, (in_masks.get(bit) else 0) + in_crowds) >= @bar,
    )
    pending.retain(bit => min(index.uses[bit], in_masks[bit] + in_crowds) >= @bar)
  }
}

fn Best.consider_others(edit self, index: Index, stories: StorySet) {
  spec common_count = index.by_story.common.size
  proved require @truth == Truth.of(index, stories), is_of(index, stories)
  proved require @is_settled_below(common_count), @has_only_below(common_count)

  claim @follows(old self) and @is_settled_below(index.uses.size)

  found = counting.others(index, stories, @bar)
  for at, (rank, count) in found {
    invariant @follows(old self) and every later in at..found.size { not @has(found[later].0) }
    invariant every done in 0..at { @is_settled(found[done].0) }

    @consider(rank, count)
  }
}

// Considers these tags, which aren't common. It only counts those that are used enough to reach the
// bar.
fn Best.consider_listed(edit self, index: Index, stories: StorySet, ranks: [u32]) {
  proved require is_of(index, stories), @truth.has_counts_of(index, stories, ranks)
  proved require is_rising(ranks),
    every rank in ranks { rank >= index.by_story.common.size and not @has(rank) }

  claim @follows(old self) and every rank in ranks { @is_settled(rank) }
  claim every split in @splits.unordered() { ranks.has(split.rank) or (old self).has(split.rank) }

  hopeful = ranks[..ranks.partition_point(rank => index.uses[rank] >= @bar)]
  prove every rank in ranks[hopeful.size..] { @is_settled(rank) } by {
    counting.at_most_its_uses(index, stories, rank)
  }

  last = hopeful.last() else return
  counts = counting.by_counters(index, stories, Int(last) + 1)
  for rank in hopeful { @consider(rank, counts[rank]) }
}

// The best splits so far. A split can only join them if its score is at least `bar`.
type Best {
  judge: Judge,
  aim: Aim = :narrow,
  total: Size,
  limit: Size,
  truth: ProofOnly<Truth>,
  splits: Heap<Split> = Heap(),
  bar: Size = 1,
}
  claim @bar >= 1 and @splits.size <= @limit and (@bar == 1 or @splits.size == @limit)
  claim @total == @truth.total and @aim == @truth.aim and @truth.allows(@splits.unordered())

inline fn Best.consider(edit self, rank: u32, count: Size) {
  proved require rank < @truth.counts.size, count == @truth.counts[rank], not @has(rank)

  claim @follows(old self) and @is_settled(rank)
  claim every split in @splits.unordered() { split.rank == rank or (old self).has(split.rank) }
  claim @splits.size == min(@limit, old @splits.size + Int(@truth.is_useful(rank)))

  if @aim.score(count, @total - count) >= @bar {
    @admit(Split { rank, having: count, lacking: @total - count })
  }
}

fn Best.admit(edit self, split: Split) {
  proved require @truth.allows([split]), not @has(split.rank)

  claim @truth == old @truth
    and @limit == old @limit
    and @splits.size == min(@limit, old @splits.size + 1)
  claim every other in @splits.unordered() {
    other.rank == split.rank or (old self).has(other.rank)
  }

  claim @splits.size == @limit
    or @has(split.rank) and every other in (old self).splits.unordered() { @has(other.rank) }

  (judge, aim) = (@judge, @aim)
  spec before = @splits.unordered()
  if @splits.size < @limit {
    @splits.push(split, (a, b) => judge.is_worse(aim, a, b))
    proof permutation_distinct(@splits.unordered(), before + [split], other => other.rank)
    proof permutation_has_same_items(@splits.unordered(), before + [split])
  } else if @splits.peek() is some(worst) and judge.is_worse(aim, worst, split) {
    _ = @splits.replace_first(split, (a, b) => judge.is_worse(aim, a, b))
    proof permutation_distinct(
      @splits.unordered(),
      before.with_item_at(0, split),
      other => other.rank,
    )
  }

  if @splits.size == @limit and @splits.peek() is some(worst) { @bar = worst.score(aim) }
}

fn Best.into_list(take self) -> List<Split> {
  claim result.size == old @splits.size and (old @truth).allows(result)
  claim every split in (old self).splits.unordered() { has_split(result, split.rank) }

  var splits = (take @splits).into_list()
  splits.sort_with((a, b) => @judge.is_worse(@aim, b, a))
  splits
}

fn Split.score(self, aim: Aim) -> Size { aim.score(@having, @lacking) }

// Ties go to the tag that the whole archive uses more, and then by name.
fn Judge.is_worse(self, aim: Aim, a: Split, b: Split) -> Bool {
  if a.score(aim) != b.score(aim) { return a.score(aim) < b.score(aim) }
  if @index.uses[a.rank] != @index.uses[b.rank] { return @index.uses[a.rank] < @index.uses[b.rank] }
  @names.is_before(@index.tag_of[b.rank], @index.tag_of[a.rank])
}
