# storytags
This Stet package filters a fiction archive by its tags. You give it the stories, the tags' synonyms, and which tags are beneath broader ones. It then finds the stories that a reader asks for, and suggests tags to narrow them by, with the number of stories that each would leave. It can also fill in a page of tick boxes, and list the stories that a search nearly found. It uses no files, network or clock.

## Searching an archive
Add the package to a project with `stet add PATH/TO/THIS/FOLDER circle/storytags`. Build an archive once, and then search it as often as you like.

```stet
import circle/storytags { Archive, Link, Query, Story, TagRules }

fn main() {
  stories = [
    Story { id: 11, tags: ["Fluff", "Coffee Shop AU"] },
    Story { id: 12, tags: ["Angst", "AU", "MCD"] },
    Story { id: 13, tags: ["fluff", "Alternate Universe"] },
    Story { id: 14, tags: ["Fluff"] },
  ]

  archive = Archive.build(stories, TagRules {
    synonyms: [["Alternate Universe", "AU"], ["Major Character Death", "MCD"]],
    hierarchy: [Link { tag: "Coffee Shop AU", broader: "AU" }, Link { tag: "MCD", broader: "Death" }],
  })

  // Excluding a misspelled tag would hide nothing, so look up what a reader types.
  unwanted = archive.tag_name("death") else return Log.line("there's no such tag")
  results = archive.search(Query { include: ["AU"], exclude: [unwanted] })
  Console.print("{results.ids()}")
  for one in results.suggest() {
    Console.print("{one.tag}: {one.if_included} with, {one.if_excluded} without")
  }
}
```

That prints:

    [11, 13]
    Coffee Shop AU: 1 with, 1 without

A story matches if it has every included tag and no excluded one. Either way, a tag covers its synonyms and everything beneath it. The ids come in the order that the stories were given, and `results.count` says how many there are. The suggestions that divide the results most evenly come first.

Names that differ only in case, curly quotes, dashes, extra or unusual spaces, invisible characters or full-width letters are one tag. NOTES.md has the exact list, and the other fine points.

## What can surprise you
- **A misspelled exclusion hides nothing.** A name that the archive doesn't know is on no story, and the search doesn't say so. Check what a reader types with `tag_name`, as the example does.
- **Some names that look alike still need a synonym,** or excluding one leaves the stories that have the other. That goes for Turkish's two kinds of i, as in "intihar" and "İntihar", for a look-alike that isn't in the list, such as U+02BC for an apostrophe, and for the invisible characters that tell flags apart (U+E0020 to U+E007F), even where there's no flag.
- **Groups of synonyms that share a name are merged.** If "SW" stands for both Star Wars and Snow White, those become one tag.
- **A long chain or a loop of broader tags can take a great deal of memory.** Each story is stored with all the tags above its own, and there's no limit on those. For 200,000 stories that each have one of 2,000 tags, a build takes 40 MB if the tags are beneath one heading, 1.3 GB if they form a chain, and 3 GB if they form a loop. Take care if members can edit the links.
- **A long list of near misses is costly,** since each has its own copy of the choice that it failed. A million that fail a group of a hundred names take over 4 GB. List only what you'll show, and get the total from `near_miss_count()`.
- **Names need escaping,** as any member's text does. A tag's name is shown without line breaks or direction overrides, but it keeps right-to-left letters, direction marks and control characters. The choice beside a near miss isn't tidied at all, since it's the reader's own spelling.
- **An archive lives in memory and never changes,** so build a new one when the stories or rules do. A build fails if two stories share an id. Stories and tags are numbered in 32 bits, which limits how many there can be.
- **Suggestions, offers and near misses stop at ten,** unless you pass another `limit`.

## Tick boxes and near misses
For a page of tick boxes, give the query a *group* for each heading, with the names that are ticked under it. A story needs at least one tag from each group, but a group with no names asks for nothing. The tags beneath a heading are its *branch*.
- Under a heading with no ticks, a box narrows the results, so list the branch's suggestions with `suggest_from`.
- Under a heading with ticks, another box widens the results, so list the group's `offers`. Each says how many stories there would be with its tag added.

When a search finds too little, show what the reader would get by giving up one *choice*, which is an included tag or a whole group. A story that fails just one choice is a *near miss*. A story with an excluded tag never is, since the reader asked not to see it.

```stet
import circle/storytags { Archive, Link, Query, Story, TagRules }

fn main() {
  stories = [
    Story { id: 1, tags: ["General", "Trek", "Fluff"] },
    Story { id: 2, tags: ["Teen", "Who", "Fluff"] },
    Story { id: 3, tags: ["General", "Potter", "Fluff"] },
    Story { id: 4, tags: ["Teen", "Trek"] },
    Story { id: 5, tags: ["Teen", "Who", "MCD"] },
  ]

  archive = Archive.build(stories, TagRules {
    hierarchy: ["Trek", "Who", "Potter"].map(tag => Link { tag, broader: "Fandom" })
      + ["General", "Teen"].map(tag => Link { tag, broader: "Rating" }),
  })

  // The reader has ticked two fandoms, in group 0, and no rating.
  query = Query { include: ["Fluff"], groups: [["Trek", "Who"], []], exclude: ["MCD"] }
  results = archive.search(query)
  Console.print("{results.ids()}")
  for one in results.offers(0, "Fandom") { Console.print("[ ] {one.tag} ({one.if_added})") }
  for one in results.suggest_from("Rating") { Console.print("[ ] {one.tag} ({one.if_included})") }

  Console.print("{results.near_miss_count()} stories nearly matched")
  for miss in results.near_misses() {
    match miss.failed {
      :tag(name) => Console.print("{miss.id} lacks {name}")
      :group(names) => Console.print("{miss.id} has none of {names.join(", ")}")
    }
  }
}
```

That prints:

    [1, 2]
    [ ] Potter (3)
    [ ] Teen (1)
    [ ] General (1)
    2 stories nearly matched
    3 has none of Trek, Who
    4 lacks Fluff

storytags.stet describes every call. To try queries on a small shelf of stories, run the demo, whose arguments are explained at the top of its file:

    stet run demo/main.stet -- "any:Space AU,H/C" -Death from:AU widen:1:AU near:10

## Speed
These times are from a four-core AMD EPYC, for a made-up archive of a million stories with about 12 tags each. They vary from run to run, so take them as rough. Large builds and searches use several cores.

| Job | Time |
|-|-|
| Building the archive | 0.6 s |
| A search, on average | 0.07 ms |
| Listing all of its ids, on average | 0.2 ms |
| Ten suggestions, on average | 0.15 ms |
| A search with three groups of twenty names | 0.2 ms |
| Ten suggestions or offers from a branch of over 50,000 tags | up to 3 ms |
| Ten near misses | up to 7 ms |

Building and browsing that archive peaks at 1.1 GB, including the stories that were passed in, and the tags' coded lists take 23 MB of that. An archive whose tags are all used equally is slower. With 40 such tags on each story, a search with twenty groups of twenty names takes about 25 ms, and so do its near misses.

bench/README.md says how to measure these, and src/README.md says how the package works.

## What's proved
These hold for any archive and query, in any call that returns. They're about tags, and not their names: finding the tag that a name stands for is only tested.

- **Exclusions.** A story never shows up if it has an excluded tag, or one that's beneath that by any number of links. No group brings it back, it's never a near miss, and no offer counts it.
- **Results.** The ids are just those of the stories that match, once each, in the order that they were given. The count is how many those are.
- **Suggestions.** The two counts beside a tag are just what including and excluding it would leave. A tag that would change nothing is never suggested.
- **Offers.** The number beside a tag is just what adding it to the group would give, and is more than there are now. A group that the query doesn't have gets no offers.
- **Limits and branches.** There are never more suggestions or offers than were asked for, and if there are fewer, none is missing. Those from a branch have no tag from outside it.
- **Near misses.** They're just the stories that have no excluded tag and fail exactly one choice, in the order that they were given, up to the limit. Beside each is that choice, as the query spelled it. None is in the results, and `near_miss_count()` is how many the full list has.
- **Renumbering.** A build renumbers the stories so that similar ones sit together, unless you pass `numbering: :as_given`. That never changes the results, the near misses or the numbers beside a tag.
- **Building.** A build is refused just when two stories share an id. Every link counts, and is stored once. Merging synonyms joins the tags that are listed together, directly or through a shared synonym, and no others.
- **Storage.** Each tag's coded list reads back as it was stored, and skipping its blocks loses no story.

src/selection.stet says what a query means, storytags.stet has the claims on each call, and proofs/promises.stet has what must never happen.

## What's only tested
- **Names.** Tests check which spellings are one tag or one choice, that the names in stories, synonyms, links and queries are turned into the right tags, and which name a tag is shown by. So excluding a synonym, or a name that was typed differently, rests on tests as well as proofs. So does getting the promised number when a shown name is given back.
- **The order of suggestions and offers.** Tests check that order, which tags are kept when more qualify than were asked for, that none is listed twice, and that renumbering changes none of this.
- **Speed and size.** Tests check that blocks are skipped, that similar stories end up together, the room that `list_size()` reports, and that a million near misses are counted within a tenth of a second. Other times, and memory, were measured by hand.
- **That no call panics.** Indexes and arithmetic that the compiler couldn't prove safe are checked at run time.

The tests also compare whole answers with two slow, plain models. `stet test` runs the worked examples and the drawn archives, and `stet test --scripts` adds large archives and every Unicode character. `stet run slow/pages.stet` compares readers' pages on a million stories.
