// Builds a large archive once, and then serves readers' pages from it. Its arguments are the number
// of stories and of pages. It prints a checksum of every answer, so that two builds can be
// compared, and logs the times.

import random
import storytags { Archive, Query, Suggestion }
import ./fan_archive { FanArchive }
import ./popularity { popular }

const max_included = 3
const block_list_sizes = [0, 5, 50]
const large_fandoms = 20

data Page { ids: List<Int>, suggestions: List<Suggestion> }

data Totals {
  pages: Size = 0,
  stories: Size = 0,
  checksum: u64 = 0,
  searching: Duration = 0s,
  listing: Duration = 0s,
  suggesting: Duration = 0s,
}

fn main() -> u8 {
  [some(story_count), some(page_count)] = Env.args()
      .map(arg => Size.of(arg.to_int() else -1)) else {
    Log.line("usage: browse STORY_COUNT PAGE_COUNT")
    return 2
  }

  world = fan_archive.make(story_count)
  start = Clock.monotonic()
  archive = Archive.build(world.stories, world.rules)
  building = Clock.monotonic() - start

  var rng = random.new(2), totals = Totals {}
  while totals.pages < page_count { totals.visit(archive, world, edit rng, page_count) }

  Console.print("{totals.pages} pages of {totals.stories} stories, checksum {totals.checksum}")
  size = archive.list_size()
  Log.line("{size.entries} entries, code {size.code_bytes} bytes, headers {size.header_bytes}")
  Log.line(
    "build {building}, search {totals.searching}, ids {totals.listing}, suggest {totals.suggesting}"
  )
  0
}

// One reader starts from the whole archive or a large fandom, and adds a tag on each page. That's
// a suggested tag, or a tag of one of the stories shown.
fn Totals.visit(
  edit self,
  archive: Archive,
  world: FanArchive,
  edit rng: random.Rng,
  page_count: Size,
) {
  var query = Query {}
  for _ in 0..block_list_sizes[rng.below(block_list_sizes.size)] {
    query.exclude.push(world.tropes[popular(edit rng, world.tropes.size)])
  }

  if rng.chance(0.5) {
    query.include.push(world.fandoms[popular(edit rng, min(large_fandoms, world.fandoms.size))])
  }

  while @pages < page_count and query.include.size <= max_included {
    page = @serve(archive, query)
    suggested = rng.choice(page.suggestions) else return
    shown = page.ids[rng.below(page.ids.size)]
    tags = world.story_with(shown).tags
    query.include.push(if rng.chance(0.5) { suggested.tag } else { tags[rng.below(tags.size)] })
  }
}

fn Totals.serve(edit self, archive: Archive, query: Query) -> Page {
  start = Clock.monotonic()
  results = archive.search(query)
  searched = Clock.monotonic()
  ids = results.ids()
  listed = Clock.monotonic()
  suggestions = results.suggest(10)
  @suggesting += Clock.monotonic() - listed
  @listing += listed - searched
  @searching += searched - start

  @pages += 1
  @stories += results.count
  for id in ids { @mix(id) }
  for one in suggestions {
    for byte in one.tag.bytes { @mix(byte) }
    @mix(one.if_included)
    @mix(one.if_excluded)
  }

  Page { ids, suggestions }
}

fn Totals.mix(edit self, number: Int) { @checksum = @checksum *% 33 +% u64.wrap(number) }
