# Benchmarks
Build a benchmark before you time it, since `stet run` doesn't optimize. Each takes the number of stories, and browse.stet also takes the number of pages.

    stet build bench/tick_boxes.stet -o tmp/tick_boxes
    tmp/tick_boxes 1000000

| Benchmark | What it times |
|-|-|
| browse.stet | A build, and then many readers' searches, ids and suggestions. It prints a checksum of the answers, which a change for speed shouldn't alter. |
| numberings.stet | The build and single queries under each numbering, with the size of the coded lists. It's the only one that compares the two numberings' builds, sizes and ids. |
| tick_boxes.stet | Searches with groups, and each heading's suggestions and offers. |
| near_misses.stet | Listing ten near misses, and counting them all. |

There are two made-up archives, which the tests use too.
- fan_archive.stet has long random names, tags that are used only once, shuffled ids and a deep hierarchy. Use it for times that should be like a real archive's.
- simple_archive.stet has predictable names, such as "fandom 0" and "rating 1". Use it where a query is written by hand, as in numberings.stet and test/large.stet.

The other files are helpers. popularity.stet draws popular and rare tags, timing.stet times a call, and command_line.stet reads the story count and prints a table's rows.
