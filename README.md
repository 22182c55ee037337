# storytags
A Stet package that filters a fiction archive by its tags. It honors synonyms and broader tags, and suggests tags to narrow by, with the number of stories that each choice would leave. It can also fill in a page of tick boxes, and list the stories that a search nearly found. It uses no files, network or clock.

Add it to a project with `stet add PATH/TO/THIS/FOLDER circle/storytags`.

```stet
import circle/storytags { Archive, Link, Query, Story, TagRules }

fn main() {
  stories = [
    Story { id: 11, tags: ["Fluff", "Coffee Shop AU"] },
    Story { id: 12, tags: ["Angst", "AU", "MCD"] },
    Story { id: 13, tags: ["fluff", "Alternate Universe"] },
    Story { id: 14, tags: ["Fluff"] },
  ]

  archive = Archive.build(stories, TagRules {
    synonyms: [["Alternate Universe", "AU"], ["Major Character Death", "MCD"]],
    hierarchy: [Link { tag: "Coffee Shop AU", broader: "AU" }, Link { tag: "MCD", broader: "Death" }],
  })

  // Excluding a misspelled tag would hide nothing, so look up what a reader types.
  unwanted = archive.tag_name("death") else return Log.line("there's no such tag")
  results = archive.search(Query { include: ["AU"], exclude: [unwanted] })
  Console.print("{results.ids()}")  // [11, 13]
  for one in results.suggest() {
    // Coffee Shop AU: 1 with, 1 without
    Console.print("{one.tag}: {one.if_included} with, {one.if_excluded} without")
  }
}
```

| Call | What it does |
|-|-|
| `Archive.build(stories, rules)` | Renumbers the stories and codes the lists. It fails if two stories share an id. Add `numbering: :as_given` to skip the renumbering. |
| `archive.search(query)` | Finds the stories that have every included tag, at least one from each group, and no excluded one. A tag covers its synonyms and everything beneath it. |
| `results.count`, `results.ids()` | How many matched, and their ids in the order that the stories were given. |
| `results.suggest(limit = 10)` | The tags that divide the results most evenly, each with what including or excluding it would leave. |
| `results.suggest_from(branch, limit = 10)` | The same, for only the tags beneath the one that `branch` names. |
| `results.offers(group, branch, limit = 10)` | The tags beneath `branch` that would give the most results if they were added to `query.groups[group]`, each with how many there would then be. |
| `results.near_misses(limit = 10)` | The stories that fail just one included tag or group, each with the one that it fails. An excluded story is never among them. |
| `results.near_miss_count()` | How many near misses there are, without listing them. |
| `archive.tag_name(name)` | The name that a tag is shown by, or none if it's unknown. |
| `archive.list_size()` | The room that the coded lists take. |

Names that differ only in case, curly quotes, dashes, extra or unusual spaces, invisible characters or full-width letters are one tag. NOTES.md has the exact list.

**Some names that look alike still need a synonym,** or excluding one leaves the stories that have the other. That goes for names that differ by:
- the invisible characters that tell flags apart, U+E0020 to U+E007F, even where there's no flag
- Turkish's two kinds of i, as in "intihar" and "İntihar"
- a look-alike that isn't in the list, such as U+02BC for an apostrophe

A tag is shown by its first name, with single spaces between its words, and with no line break or direction override. Everything else stays as its author wrote it, including right-to-left letters, direction marks and control characters, so escape it as you would any member's text. The choice beside a near miss isn't tidied, since it's the reader's own spelling.

An archive lives in memory and never changes, so build a new one when the stories or rules do. Stories and tags are numbered in 32 bits. NOTES.md has the finer rules.

## A page of tick boxes
Give each heading a group, with the names that are ticked under it. A group with no names asks for nothing. Under a heading with no ticks, a box narrows the results, so list the branch's suggestions. Under one with ticks, another box widens them, so list the offers.

```stet
import circle/storytags { Archive, Link, Query, Story, TagRules }

fn main() {
  stories = [
    Story { id: 1, tags: ["General", "Trek", "Kirk/Spock"] },
    Story { id: 2, tags: ["Teen", "Trek", "Kirk/Spock"] },
    Story { id: 3, tags: ["General", "Who", "Doctor/Rose"] },
    Story { id: 4, tags: ["General", "Potter"] },
    Story { id: 5, tags: ["Teen", "Who", "MCD"] },
  ]

  archive = Archive.build(stories, TagRules {
    hierarchy: ["General", "Teen"].map(tag => Link { tag, broader: "Rating" })
      + ["Trek", "Who", "Potter"].map(tag => Link { tag, broader: "Fandom" })
      + ["Kirk/Spock", "Doctor/Rose"].map(tag => Link { tag, broader: "Pairing" }),
  })

  query = Query { groups: [["Trek", "Who"], ["General"], []], exclude: ["MCD"] }
  results = archive.search(query)
  Console.print("Stories {results.ids()}")
  for group, heading in ["Fandom", "Rating", "Pairing"] {
    Console.print(heading)
    for name in query.groups[group] { Console.print("  [x] {name}") }
    if query.groups[group].is_empty() {
      for one in results.suggest_from(heading) {
        Console.print("  [ ] {one.tag} ({one.if_included})")
      }
    } else {
      for one in results.offers(group, heading) {
        Console.print("  [ ] {one.tag} ({one.if_added})")
      }
    }
  }
}
```

The number beside each box is how many stories ticking it would give:

    Stories [1, 3]
    Fandom
      [x] Trek
      [x] Who
      [ ] Potter (3)
    Rating
      [x] General
      [ ] Teen (3)
    Pairing
      [ ] Kirk/Spock (1)
      [ ] Doctor/Rose (1)

## Near misses
When a search finds too little, list what the reader would get by giving up one choice. Each included tag is a choice, and so is each whole group. A name that's included twice is one choice, even if the archive doesn't know it. Near misses come in the order that the stories were given, and each choice is spelled as the query has it.

```stet
import circle/storytags { Archive, Query, Story, TagRules }

fn main() {
  stories = [
    Story { id: 1, tags: ["General", "Trek", "Fluff"] },
    Story { id: 2, tags: ["Mature", "Potter"] },
    Story { id: 3, tags: ["Teen", "Potter", "MCD"] },
    Story { id: 4, tags: ["Mature", "Trek"] },
  ]

  archive = Archive.build(stories, TagRules {})
  query = Query { include: ["potter"], groups: [["General", "Teen"]], exclude: ["MCD"] }
  results = archive.search(query)
  Console.print("{results.near_miss_count()} stories nearly matched")
  for miss in results.near_misses() {
    match miss.failed {
      :tag(name) => Console.print("{miss.id} lacks {name}")
      :group(names) => Console.print("{miss.id} has none of {names.join(", ")}")
    }
  }
}
```

Story 4 fails both choices. Story 3 fails neither, but **a story with an excluded tag is never a near miss,** since the reader asked not to see it. That leaves:

    2 stories nearly matched
    1 lacks potter
    2 has none of General, Teen

**A long list is costly, so list only what you'll show,** and get the total from `near_miss_count()`. Each near miss in a list has its own copy of the choice that it failed. For a million stories that all fail a group of a hundred names, the full list takes several seconds and 4 to 6 GB. Counting them takes about 1 ms, and no more memory than listing ten, which is under 0.2 GB with the archive.

## The demo
    stet build demo/main.stet -o tmp/demo
    tmp/demo AU -Death
    tmp/demo "any:Space AU,H/C" -Death from:AU widen:1:AU
    tmp/demo Angst "any:Coffee Shop AU,H/C" -Death near:10

`any:` adds a group, `from:` lists a branch's suggestions, `widen:1:` lists the first group's offers from a branch, and `near:10` lists up to ten near misses.

## How it works
1. Names are looked up in a packed hash table. Only those that aren't ASCII, or that have odd spaces, have their look-alikes replaced and are folded by Unicode's rules (src/vocabulary.stet, src/look_alikes.stet).
2. A sample shows which tags go together, such as a fandom and its characters. Stories are sorted by those topics and then by their other tags, which puts similar ones together (src/topics.stet, src/renumber.stet).
3. Each story gets the tags above its own, so a query reads one list for a tag. A build's time and memory therefore grow with the number of tags above each story's own, and all the tags in a loop count (src/widening.stet).
4. Each tag's list is cut into blocks of 128 in binary interpolative code (src/interpolative.stet, src/tag_lists.stet). A run of consecutive stories, however long, is one header.
5. Two indexes are kept beside the lists. Up to 255 of the most common tags have bitmaps, which queries read in place of their lists, and each story's tags are stored by story (src/story_tags.stet).
6. A search decodes the other tags' lists, and skips each block whose range has nothing that's still in the running. Where few stories are left, it checks their own tags for exclusions instead (src/search.stet).
7. Suggestions count the common tags first. Another tag is only considered if it's used enough to be among the best (src/splits.stet).
8. A group keeps the stories that excluding it would remove, so it reads the lists as an exclusion does, and skips the same blocks (src/search.stet).
9. A branch is found by following the links down from its top (src/branches.stet). Offers search for the stories that only the group keeps out, and count the branch's tags among those.
10. Near misses read each choice's lists once, and keep a bitmap of the stories that have failed one choice. A story drops out at its second failure, and blocks are skipped where none is left. Only the stories that are listed have their own tags read, to see which choice they failed, and counting skips that step (src/near_search.stet).

## Speed
    stet build bench/browse.stet -o tmp/browse
    tmp/browse 1000000 2000

That builds a made-up archive with about 12 tags to a story, and serves 2,000 readers' pages from it. They narrow from the whole archive or a large fandom, with block lists of up to fifty tags. These times are from a four-core Xeon, and vary by about a tenth from run to run. Add about 15% to the builds, which were timed without the last step of the renumbering. Large builds and large pages use several cores.

| | 10,000 stories | A million | A million, on one core |
|-|-|-|-|
| Build | 15 ms | 0.47 s | 1.8 s |
| 2,000 searches | 10 ms | 0.13 s | 0.23 s |
| Their ids | 8 ms | 0.32 s | 0.85 s |
| Ten suggestions for each | 20 ms | 0.25 s | 0.55 s |

With a million stories, the build adds 290 MB to the 750 MB of the benchmark's input. The coded lists take 24 MB with their headers, the names about 45 MB, and the bitmaps and the index by story about 130 MB.

bench/main.stet times single queries under both numberings. On its million stories, renumbering cuts the code from 9.1 to 6.4 bits for each entry.

Suggestions are slowest for a large result in which nearly all the tags are rare and tied, since their names then have to be compared. That takes about 30 ms for half a million stories.

bench/tick_boxes.stet times tick boxes on the same archive, with headings added. On a million stories, a search with three groups of twenty names takes under 1 ms. Ten suggestions or offers take up to 7 ms from a branch of over fifty thousand tags, or 12 ms on one core. The slowest such branch that was tried, with 40 equally used tags on each story, took 25 ms.

bench/near_misses.stet times ten near misses. On the same million stories, they take about 5 ms for five groups with 83 names and fifty exclusions, and up to 16 ms when every story is a near miss. With 40 of 400 equally used tags on each story, three groups of twenty take about 12 ms. Twenty such groups take about as long as their search does, which is 45 ms, or 0.13 s on one core. Counting the near misses is the same search without the listing, so it takes no longer than ten do.

## What's proved
These hold for any archive and query, under either numbering. They're about tags, and not their names: finding the tag that a name stands for, and the name to show for a tag, is only tested. **A name that the archive doesn't know is on no story, so a misspelled exclusion hides nothing.** Check what a reader types with `tag_name`.

- A story never shows up if it has an excluded tag, or one that's beneath that by any number of links. No group brings it back, it's never a near miss, and the number beside an offer never counts it.
- `results.ids()` has just the stories with every included tag, at least one from each group that has names, and no excluded one, once each, in the order that they were given. `results.count` is how many those are.
- The two counts beside a suggested tag are just what including and excluding it would leave. Each is at least 1 and less than `results.count`, so a tag that would change nothing is never suggested.
- There are never more suggestions than were asked for. If there are fewer, every tag that divides the results is among them.
- The last two points hold for `suggest_from` too, within its branch. A tag's branch is every other tag that's beneath it, by any number of links, and nothing outside that is suggested.
- The number beside an offer is just how many results there would be with its tag added to the group, and is more than `results.count`. The tag is in the branch. A group that the query doesn't have gets no offers.
- There are never more offers than were asked for. If there are fewer, every tag in the branch that would add a story is among them.
- The near misses are just the stories that have no excluded tag and fail exactly one included tag or group, in the order that they were given, up to the limit. None of them is in the results.
- Beside each near miss is the one choice that it fails, as the query spelled it: the first name that it was included by, or the whole group. Including a tag again isn't another choice, nor is including an unknown name that reads as an earlier one does. Which names read the same is only tested.
- `near_miss_count()` is just how many near misses the full list has.
- Renumbering changes neither the ids, their order, the count, the near misses nor their number, and a suggested or offered tag's counts don't depend on it.
- Each block and each tag's list reads back as it was stored, and skipping blocks loses no story.
- Every link in the hierarchy counts, and is stored once however often it's given.
- A build is refused just when two stories share an id.
- The step that merges synonyms joins the tags that are listed together, directly or through a shared synonym, and no others. That each of their names then finds the merged tag is only tested.

All of this is about calls that return. That none panics is only tested, and indexes and arithmetic that the compiler couldn't prove safe are checked at run time.

src/selection.stet says what a query means, storytags.stet has the claims on each call, and proofs/promises.stet has what must never happen.

## What's only tested
- **Names.** Which spellings are one tag, that the names in each story, rule and query, and a branch's name, are turned into the right tags, that a link's two names aren't swapped, and which name a tag is shown by, with no line break or direction override. So the exclusion of a synonym, or of a name that was typed differently, rests on tests of the lookup, as well as on the proofs. So does getting the promised number when a shown name is given back, and counting two names for one tag as one choice.
- **The order of suggestions and offers,** that no tag is listed twice, and which are chosen when more tags qualify than were asked for. So it's only tested that renumbering changes none of that.
- **What makes it quick and small.** Blocks are skipped for included tags, excluded ones, groups and near misses alike (src/search.tests), runs take no code, and similar stories end up together (src/renumber.tests). `list_size` is only tested too.

The tests check whole answers, so they also cover the proved parts:
- tests/against_model.tests compares them with a plain model, under both numberings, on generated archives of up to 2,500 stories.
- tests/against_plain.tests compares them with a plain archive that knows Unicode names (tests/plain.stet). test/odd_pages.stet does that on a large and unusual archive, where it also serves several readers at once. slow/pages.stet does it on a million stories, and is run by hand: `stet run slow/pages.stet`.
- tests/look_alikes.tests disguises the names in drawn archives and queries, and checks that no answer changes, that shown names are fit to print, and that repeating a name changes no near miss. It tries every invisible character against an exclusion too. test/characters.stet compares names with the plain archive's for every Unicode character.
- tests/tick_boxes.tests has worked examples of groups, branches and offers, and tests/near_misses.tests has those of near misses.
- tests/edges.tests has archives that sit where one fast path gives way to another.
- test/large.stet chooses each suggestion, and checks that it leaves as many stories as it said, on a million stories. It does the same for a large branch's suggestions and offers, and compares near misses with a plain scan.
- test/near_miss_count.stet checks that a million near misses are counted within a tenth of a second, for large choices of several shapes. The memory for that was measured by hand.
