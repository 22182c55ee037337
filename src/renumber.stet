// Orders stories so that those with similar tags sit together.
//
// This is recursive graph bisection (Dhulipala et al., 2016). It cuts the stories in two, moves
// them across the cut while that makes the lists cheaper to code, and does the same on each side.
// Unlike the paper, it moves one story at a time instead of swapping pairs. That needs no sorting,
// and lets the sides differ in size, so a cut can fall between two fandoms and not through one.
//
// Nothing here can change a query's answer, as long as the order has each story exactly once.

import parallel
import ./rows { Rows }

// A part this small is left as it is.
const leaf_size = 8

// A part's sides are arranged on separate threads if it's at least this large.
const parallel_size = 4096

// More rounds than this made the benchmark's lists less than 1% smaller.
const max_rounds = 5

// Each side keeps at least one in this many of the stories, which limits the recursion's depth.
const max_imbalance = 8

// Returns the positions of the rows, in their new order.
pub fn similar_together(tags: Rows, tag_count: Size) -> List<u32> {
  // No story is lost or repeated.
  claim is_permutation(result, List.filled_by(tags.size(), i => u32(i)))

  var whole = Part { stories: List.filled_by(tags.size(), i => u32(i)), tags, tag_count }
  whole.arrange(Costs.new(tags.size()))
  take whole.stories
}

// The d stories that have a tag, on a side with n stories, cost about d * log2(n / (d + 1)) bits.
// `logs[n]` is log2(n), and `savings[d]` is what the d-th story adds to d * log2(d + 1).
data Costs { logs: List<F64>, savings: List<F32> }

fn Costs.new(story_count: Size) -> Costs {
  logs = List.filled_by(story_count + 2, n => if n == 0 { 0.0 } else { F64(n).log2() })
  savings = List.filled_by(story_count + 1, d => F32(F64(d) * logs[d + 1] - F64(d - 1) * logs[d]))
  Costs { logs, savings }
}

// Some of the stories, with a row of tags for each. The tags are numbered afresh for each part, so
// that its tables stay small.
data Part { stories: List<u32>, tags: Rows, tag_count: Size }

// Puts the stories in order, and uses up the tags.
// allow(may-not-terminate): each side of a cut has at most seven eighths of the stories.
fn Part.arrange(edit self, costs: Costs) {
  claim is_permutation(@stories, old @stories)

  if @stories.size <= leaf_size or @tag_count == 0 { return }

  var (front, back) = @divided(costs)
  @tags = Rows.new()  // Otherwise each level of the recursion would hold a copy.
  if @stories.size >= parallel_size {
    _ = parallel.both_complete(() => front.arrange(costs), () => back.arrange(costs))
  } else {
    front.arrange(costs)
    back.arrange(costs)
  }

  @stories = front.stories + back.stories
}

// One side of a cut. `counts` says how many of its stories have each tag, and `entries` is their
// sum.
data Side { size: Size = 0, entries: Size = 0, counts: List<u32> }

inline fn Side.add(edit self, tags: [u32]) {
  @size += 1
  @entries += tags.size
  for tag in tags { @counts[tag] += 1 }
}

inline fn Side.remove(edit self, tags: [u32]) {
  @size -= 1
  @entries -= tags.size
  for tag in tags { @counts[tag] -= 1 }
}

fn Part.divided(self, costs: Costs) -> (Part, Part) {
  claim is_permutation(result.0.stories + result.1.stories, @stories)

  // The sides start out alike. Starting from stories sorted by their tags does worse, since the cut
  // then stays on a common tag, such as a rating, that says nothing about a story's other tags.
  var side_of = List.filled_by(@stories.size, row => u8(row % 2))
  empty = Side { counts: List.filled(@tag_count, u32(0)) }
  var sides = [empty, empty]
  for row, side in side_of { sides[side].add(@tags.row(row)) }

  smallest_side = @stories.size.ceil_div(max_imbalance)
  for _ in 0..max_rounds {
    var has_moved = false
    for row, edit side in side_of {
      tags = @tags.row(row)
      if sides[side].size > smallest_side
          and gain(tags, sides[side], sides[1 - side], costs) > 0.0 {
        sides[side].remove(tags)
        side = 1 - side
        sides[side].add(tags)
        has_moved = true
      }
    }

    if not has_moved { break }
  }

  (front, back) = deal(@stories, side_of)
  front_part = @subset(front, sides[0], row => side_of[row] == 0)
  back_part = @subset(back, sides[1], row => side_of[row] == 1)
  (front_part, back_part)
}

fn deal(stories: [u32], side_of: [u8]) -> (List<u32>, List<u32>) {
  claim is_permutation(result.0 + result.1, stories)

  var front = List<u32>(), back = List<u32>()
  for row, story in stories {
    invariant is_permutation(front + back, stories[..row])

    if side_of[row] == 0 { front.push(story) } else { back.push(story) }
  }

  (front, back)
}

// Returns how many bits the lists would save if a story with these tags went from here to there.
inline fn gain(tags: [u32], here: Side, there: Side, costs: Costs) -> F64 {
  var from_tags = F32(0)
  for tag in tags {
    from_tags += costs.savings[Int(there.counts[tag]) + 1] - costs.savings[here.counts[tag]]
  }

  before = F64(here.entries) * costs.logs[here.size] + F64(there.entries) * costs.logs[there.size]
  after = F64(here.entries - tags.size) * costs.logs[here.size - 1]
    + F64(there.entries + tags.size) * costs.logs[there.size + 1]
  F64(from_tags) + before - after
}

// Returns the part for one side's stories. It drops each tag that only one of them has, or that all
// do, since no order makes that one cheaper.
fn Part.subset(self, take stories: List<u32>, side: Side, is_on_side: fn(Int) -> Bool) -> Part {
  claim result.stories == stories

  var numbers = List<u32?>.filled(@tag_count, none), tag_count = 0
  for tag, count in side.counts {
    if 1 < count < side.size {
      numbers[tag] = u32(tag_count)
      tag_count += 1
    }
  }

  var tags = Rows.new()
  for row in 0..@tags.size() {
    if not is_on_side(row) { continue }
    for tag in @tags.row(row) {
      if numbers[tag] is some(number) { tags.push(number) }
    }

    tags.end_row()
  }

  Part { stories, tags, tag_count }
}
