# storytags
A Stet package that filters a fiction archive by its tags. It honors synonyms and broader tags, and suggests tags to narrow by, with the number of stories that each choice would leave. It uses no files, network or clock.

Add it to a project with `stet add PATH/TO/THIS/FOLDER circle/storytags`.

```stet
import circle/storytags { Archive, Link, Query, Story, TagRules }

fn main() {
  stories = [
    Story { id: 11, tags: ["Fluff", "Coffee Shop AU"] },
    Story { id: 12, tags: ["Angst", "AU", "MCD"] },
    Story { id: 13, tags: ["fluff", "Alternate Universe"] },
    Story { id: 14, tags: ["Fluff"] },
  ]

  archive = Archive.build(stories, TagRules {
    synonyms: [["Alternate Universe", "AU"], ["Major Character Death", "MCD"]],
    hierarchy: [Link { tag: "Coffee Shop AU", broader: "AU" }, Link { tag: "MCD", broader: "Death" }],
  })

  // Excluding a misspelled tag would hide nothing, so look up what a reader types.
  unwanted = archive.tag_name("death") else return Log.line("there's no such tag")
  results = archive.search(Query { include: ["AU"], exclude: [unwanted] })
  Console.print("{results.ids()}")  // [11, 13]
  for one in results.suggest() {
    // Coffee Shop AU: 1 with, 1 without
    Console.print("{one.tag}: {one.if_included} with, {one.if_excluded} without")
  }
}
```

| Call | What it does |
|-|-|
| `Archive.build(stories, rules)` | Renumbers the stories and codes the lists. It fails if two stories share an id. Add `numbering: :as_given` to skip the renumbering. |
| `archive.search(query)` | Finds the stories that have every included tag and no excluded one. A tag covers its synonyms and everything beneath it. |
| `results.count`, `results.ids()` | How many matched, and their ids in the order that the stories were given. |
| `results.suggest(limit = 10)` | The tags that divide the results most evenly, each with what including or excluding it would leave. |
| `archive.tag_name(name)` | The name that a tag is shown by, or none if it's unknown. |
| `archive.list_size()` | The room that the coded lists take. |

An archive lives in memory and never changes, so build a new one when the stories or rules do. Stories and tags are numbered in 32 bits. NOTES.md has the finer rules.

To try the demo:

    stet build demo/main.stet -o tmp/demo
    tmp/demo AU -Death

## How it works
1. Each story gets the tags above its own, so a query reads one list for a tag. A build's time and memory therefore grow with the hierarchy's depth (src/hierarchy.stet).
2. Recursive bisection puts stories with similar tags together (src/renumber.stet).
3. Each tag's list is cut into blocks of 128 in binary interpolative code (src/interpolative.stet). A run of consecutive stories, however long, is one 16-byte header.
4. A search skips each block whose range has no story that's still in the running (src/tag_lists.stet).
5. Suggestions try the most used tags first. The headers put bounds on each count, and blocks are only decoded while a tag could still be among the best (src/splits.stet).

## Speed
    stet build bench/main.stet -o tmp/bench
    tmp/bench 1000000

These are for made-up archives with about 13 tags to a story, on a four-core Xeon. Only renumbering uses more than one core.

| | 10,000 stories | A million | A million, not renumbered |
|-|-|-|-|
| Build | 21 ms | 2.9 s | 1.0 s |
| Code, in bits for each entry | 4.4 | 6.1 | 9.1 |
| The same with headers | 8.3 | 9.4 | 12.5 |
| Slowest search | 0.04 ms | 1.6 ms | 2.2 ms |
| Slowest ten suggestions | 0.4 ms | 27 ms | 44 ms |

The benchmark peaks at 800 MB for a million stories, including its input. Suggestions can take time in proportion to the archive even when there are few results, since nothing is stored by story.

## What's proved
- The two counts beside a suggested tag are each at least 1 and less than the number of results, and they add up to that number. There are never more suggestions than were asked for. That the counts are the true ones is only tested.
- The order that renumbering chooses has each story exactly once. Applying that order, and undoing it for results, is only tested.
- One number's codeword reads back as that number, whatever bits follow it. Whole blocks and lists are only tested.

## What's only tested
- Searches find just the right stories, exclusions cover synonyms and everything beneath, counts are exact, a tag that would change nothing isn't suggested, and renumbering alters no result. These are compared with a plain model (tests/model.tests), under both numberings, on generated archives of up to 2,500 stories.
- Choosing each suggestion leaves as many stories as it said. test/large.stet checks that, and compares searches with a plain scan, on a million stories.
- Blocks are skipped, runs take no code, and similar stories end up together.

Indexes and arithmetic that the compiler couldn't prove safe are checked at run time.
