// Archives that are shaped to sit where one fast path gives way to another. Random ones seldom do.

import random
import storytags { Archive, Link, Query, Story, TagRules }
import ./fixtures { both_numberings }
import ./plain { PlainArchive }

fn untagged(count: Size) -> List<Story> { List.filled_by(count, id => Story { id, tags: [] }) }

// Puts a tag on just `count` of the stories, at random.
fn scatter(edit stories: [Story], tag: Str, count: Size, edit rng: random.Rng) {
  var positions = List.filled_by(stories.size, at => at)
  rng.shuffle(edit positions)
  for at in positions[..count] { stories[at].tags.push(tag) }
}

fn expect_plain_answers(stories: [Story], queries: [Query]) {
  plain = PlainArchive.new(stories, TagRules {})
  archives = both_numberings(stories)
  for query in queries { expect plain.compare(archives, query) succeeds }
}

// Bitmaps are counted a few at a time, and the later tags here can only just reach the bar.
test "a common tag that ties with the best so far is still counted" {
  var rng = random.new(1), stories = untagged(4000)
  scatter(edit stories[..2000], "F", 2000, edit rng)
  for tag in 0..60 { scatter(edit stories[..2000], "t{tag}", 500, edit rng) }
  expect_plain_answers(stories, [Query { include: ["F"] }])
}

// The first 64 tags have bitmaps by position, the first 255 have bitmaps, and the rest have lists.
test "each tag can be included and excluded, however it's stored" {
  set_time_limit(120s)
  (story_count, tag_count, uses) = each((5000, 100, 1500), (700, 260, 350))
  var rng = random.new(1), stories = untagged(story_count)
  for tag in 0..tag_count { scatter(edit stories, "t{tag}", uses, edit rng) }

  archive = Archive.build(stories)
  for tag in 0..tag_count {
    name = "t{tag}"
    is_on = stories.map(story => story.tags.has(name))
    expect archive.search(Query { include: [name] }).ids()
      == stories.filter_map(story => if is_on[story.id] { story.id } else { none })
    expect archive.search(Query { exclude: [name] }).ids()
      == stories.filter_map(story => if is_on[story.id] { none } else { story.id })
  }
}

// Each story has two tags of its own, so the bar stays at 1 and every tag has to be counted.
test "tags are counted when there are just as many as can be frequent, or one more or less" {
  set_time_limit(120s)
  tag_count = each(4095, 4096, 4097, 4098)
  var stories = untagged(2050)
  for tag in 0..tag_count - 1 { stories[tag / 2].tags.push("t{tag}") }
  stories[0].tags.push("first")
  expect_plain_answers(stories, [Query { exclude: ["first"] }])
}

// A branch's frequent tags are counted before its others, which here can only just reach the bar.
test "a branch's tags are counted on both sides of the last frequent one" {
  set_time_limit(120s)
  tag_count = each(4094, 4095, 4096, 4097, 4200)
  var stories = untagged(2100), rules = TagRules {}
  for tag in reverse 0..tag_count {
    stories[tag / 2].tags.push("t{tag}")
    rules.hierarchy.push(Link { tag: "t{tag}", broader: "top" })
  }

  plain = PlainArchive.new(stories, rules)
  archives = both_numberings(stories, rules)
  for query in [Query { exclude: ["t9"] }, Query { groups: [["t9"]] }] {
    expect plain.compare(archives, query, ["top"]) succeeds
  }
}

// These sizes are where a set is sorted or marked, where a tile is listed or kept as a crowd, where
// a crowd is counted by masks or by bitmaps, and where the work is shared among threads.
test "results of each size at which the method changes" {
  set_time_limit(120s)
  sizes = [1, 2, 32, 33, 39, 40, 41, 63, 64, 95, 96, 97, 127, 128, 319, 320, 799, 800, 801]
  var rng = random.new(1), stories = untagged(each(4096, 4097)), queries = List<Query>()
  for tag in 0..8 {
    scatter(edit stories, "half {tag}", stories.size / 2, edit rng)
  }

  for size in sizes {
    // Two common tags meet in `size` stories, and those have a tag of their own too.
    rng.shuffle(edit stories)
    for edit story in stories[..1000] { story.tags.push("left {size}") }
    for edit story in stories[1000 - size..2000 - size] { story.tags.push("right {size}") }
    for edit story in stories[1000 - size..1000] { story.tags.push("both {size}") }
    queries.push(Query { include: ["left {size}", "right {size}"] })
    queries.push(Query { include: ["both {size}"], exclude: ["both 127"] })
  }

  expect_plain_answers(stories, queries)
}

// Excluded tags are first looked up by the low 12 bits of their ranks.
test "an exclusion doesn't take another rare tag's stories with it" {
  stories =
    List.filled_by(30, id => Story { id, tags: List.filled_by(300, at => "t{30 * at + id}") })
  archive = Archive.build(stories)
  for id in 0..30 {
    expect archive.search(Query { exclude: ["t{id}"] }).ids()
      == stories.map(story => story.id).filter(other => other != id)
  }
}

// What a tag adds to a story is stored if it's beneath a few tags, and otherwise found by a walk.
test "a tag is excluded by each of the tags above it, however many those are" {
  hierarchy = List.filled_by(each(1..18), at => Link { tag: "low", broader: "high {at}" })
  stories = List.filled_by(each(2, 400), id => Story {
    id,
    tags: [if id % 2 == 0 { "low" } else { "other" }],
  })

  archive = Archive.build(stories, TagRules { hierarchy })
  for link in hierarchy {
    expect archive.search(Query { exclude: [link.broader] }).ids()
      == stories.map(story => story.id).filter(id => id % 2 == 1)
  }
}

// The hash can't tell @ from `. A query looks up a few names one by one, and more in a batch.
test "names with the same hash stay apart, and their synonyms are still excluded" {
  names = List.filled_by(each(2, 60), at => at.to_radix(2, 12).replace("0", "@").replace("1", "`"))
  stories = List.filled_by(names.size, id => Story { id, tags: [names[id]] })
  archive =
    Archive.build(stories, TagRules { synonyms: names.map(name => [name, "Also {name}"].list()) })
  for count in 0..=names.size {
    exclude = names[..count].map(name => "also {name}")
    expect archive.search(Query { exclude }).ids() == stories[count..].map(story => story.id)
  }
}
