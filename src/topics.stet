// Finds the groups of tags that go together, such as a fandom with its characters and pairings.
//
// It looks at a few of each tag's stories, in a sample of the archive. If a more used tag is on far
// more of them than chance would explain, the tag joins that one's topic. A rating is on many
// stories but says nothing about their other tags, so it ends up in no topic.
//
// Topics only guide the renumbering, so nothing here can change a query's answer.

import ./hierarchy { Hierarchy }
import ./rows { Rows }
import ./vocabulary { blank }

const sample_size = 1 << 16

// Each of a tag's examples has a bit in a u16.
const max_examples = 16

// A tag has to be on one in this many of another's examples to lead it.
const least_share = 3

// Chance has to explain that at most one time in two to this power.
const least_surprise = 16.0

// Topics are ordered by this many levels of the hierarchy above them.
const max_lineage = 4

// Otherwise a story with n tags would be read n times over.
const max_tags_read = 64

const tags_per_pass = 1024

// A story goes in the group of whichever of its tags has the least `priority`. Tags that follow a
// leader come first, since in a crossover the characters say which fandom matters more. Then come
// the leaders, and then the tags that are in no topic, each of which is a group by itself.
pub data Placing { group: u16 = u16.max_value(), priority: u16 = u16.max_value() }

// `first_loner` is the priority of the most used tag that's in no topic.
pub data Topics { placings: List<Placing>, first_loner: Size }

// Places each tag. Topics that are beneath the same tag get groups in a row.
pub fn find(stories: Rows, tag_count: Size, hierarchy: Hierarchy) -> Topics {
  sample = Sample.new(stories, tag_count)

  // A leader is always earlier, so it has its root by the time that it's needed.
  var roots = sample.leaders(), is_leader = List.filled(roots.size, false)
  for rank in 0..roots.size {
    if roots[rank] == rank { continue }
    roots[rank] = roots[roots[rank]]
    is_leader[roots[rank]] = true
  }

  ranks = List.filled_by(roots.size, rank => rank)
  followers = ranks.filter(rank => roots[rank] != rank)
  leaders = ranks.filter(rank => is_leader[rank])
  loners = ranks.filter(rank => roots[rank] == rank and not is_leader[rank])

  lineages = leaders.map(rank => hierarchy.lineage(sample.tags[rank], max_lineage))
  in_order = lineages.sorted_indexes((a, b) => a < b).map(at => leaders[at])
  var group_of = List.filled(roots.size, u16(0))
  for group, rank in in_order + loners { group_of[rank] = u16(group) }

  var placings = List.filled(tag_count, Placing {})
  for priority, rank in followers + leaders + loners {
    placings[sample.tags[rank]] = Placing { group: group_of[roots[rank]], priority: u16(priority) }
  }

  Topics { placings, first_loner: followers.size + leaders.size }
}

// `tags` has those that the sample uses more than once, most used first, and `rows` has each
// story's ranks among them.
data Sample { tags: List<u32>, counts: List<u32>, rows: Rows }

fn Sample.new(stories: Rows, tag_count: Size) -> Sample {
  var rows = stories.sample(sample_size)
  counts = rows.tally(tag_count)
  var tags = List<u32>()
  for tag, count in counts {
    if count > 1 and tag != blank { tags.push(u32(tag)) }
  }

  tags.sort_by_int(tag => -Int(counts[tag]))
  tags.truncate(u16.max_value())

  var ranks = List.filled(tag_count, u16.max_value())
  for rank, tag in tags { ranks[tag] = u16(rank) }
  rows.relabel_below(u16.max_value(), tag => ranks[tag])
  Sample { counts: tags.map(tag => counts[tag]), tags, rows }
}

// Returns, for each rank, the earliest that goes with it. That's itself if no earlier one does.
fn Sample.leaders(self) -> List<u32> {
  var examples = List.filled(@tags.size, Examples {})
  for story in 0..@rows.size() {
    for rank in @rows.row(story) { examples[rank].add(u16(story)) }
  }

  rarities = @counts.map(count => F32(@rows.size()).log2() - F32(count).log2())
  var leaders = List.filled(@tags.size, u32(0))
  leaders.parallel_chunks(tags_per_pass, (start, edit chunk) => {
    var seen_in = List.filled(start + chunk.size, u16(0))
    for at, edit leader in chunk {
      leader = @leader_of(u32(start + at), examples[start + at], rarities, edit seen_in)
    }
  })

  leaders
}

data Examples { stories: [u16; max_examples] = [0; max_examples], size: u16 = 0 }

// A story that has a tag twice is only one example of it.
inline fn Examples.add(edit self, story: u16) {
  if @size < max_examples and (@size == 0 or @stories[@size - 1] != story) {
    @stories[@size] = story
    @size += 1
  }
}

// `seen_in` is scratch space, which has to be all zeros and is left that way.
simd fn Sample.leader_of(
  self,
  rank: u32,
  examples: Examples,
  rarities: [F32],
  edit seen_in: [u16],
) -> u32 {
  stories = examples.stories[..examples.size]
  for at, story in stories {
    for other in @rows.row(story).first_items(max_tags_read) {
      seen_in[min(other, rank)] |= u16(1) << at
    }
  }

  // There are fewer than 2^n ways to choose from n examples, and each has a chance of 2^-rarity for
  // each example that it chooses.
  least_bits = F32(stories.size) + least_surprise
  var leader = rank
  for story in stories {
    for other in @rows.row(story).first_items(max_tags_read) {
      times = replace(edit seen_in[min(other, rank)], 0).count_ones()
      is_likely = (times > 1) & (times * least_share >= stories.size)
      is_surprising = F32(times) * rarities[other] >= least_bits
      leader = min(leader, if is_likely & is_surprising { other } else { rank })
    }
  }

  leader
}
