// Makes up readers' queries for a fan archive.

import random
import storytags { Query }
import ../bench/fan_archive { FanArchive }
import ../bench/popularity { popular }

// Returns the pages of a reader who has a block list of this size, and narrows down to one story's
// tags, starting from the whole archive.
pub fn narrowing(world: FanArchive, blocked: Size, edit rng: random.Rng) -> List<Query> {
  exclude = List.filled_by(blocked, at => {
    names = if at % 5 == 4 { world.fandoms[..] } else { world.tropes[..] }
    copy names[popular(edit rng, names.size)]
  })

  var tags = copy world.stories[rng.below(world.stories.size)].tags
  if rng.chance(0.5) { rng.shuffle(edit tags) }
  List.filled_by(4, count => Query { include: tags.first_items(count), exclude })
}

// Returns the same reader's pages, with boxes ticked for some fandoms, and then for some tropes
// too.
pub fn ticking(world: FanArchive, blocked: Size, edit rng: random.Rng) -> List<Query> {
  narrowing(world, blocked, edit rng).flat_map(query => {
    fandoms = any_of(world.fandoms, edit rng)
    tropes = any_of(world.tropes, edit rng)
    [Query { ..query, groups: [fandoms] }, Query { ..query, groups: [tropes, fandoms] }].list()
  })
}

fn any_of(names: [Text], edit rng: random.Rng) -> List<Text> {
  List.filled_by(1 + rng.below(20), _ => copy names[popular(edit rng, names.size)])
}
