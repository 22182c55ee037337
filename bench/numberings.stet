// Shows what renumbering costs and saves. Under each numbering, it times the build, measures the
// coded lists and times single queries. Its one argument is the number of stories.

import storytags { Archive, Numbering, Query }
import ./command_line { print_row, read_story_count }
import ./simple_archive
import ./timing { best_micros }

fn main() -> u8 {
  story_count = read_story_count("numberings") else return 2
  input = simple_archive.make(story_count)
  for numbering in Numbering.all {
    start = Clock.monotonic()
    archive = Archive.build(input.stories, input.rules, numbering)
    Console.print("{numbering.name}: built in {(Clock.monotonic() - start).ms()} ms")
    report(archive)
  }

  0
}

fn report(archive: Archive) {
  size = archive.list_size()
  Console.print(
    "{size.entries} entries in {size.code_bytes} bytes of code and {size.header_bytes} of headers"
  )
  print_row(["stories", "search us", "ids us", "suggest us"], "query")
  block_list = List.filled_by(50, i => "trope {i * 7 + 3}")
  queries = [
    ("everything", Query {}),
    ("a rating", Query { include: ["rating 1"] }),
    ("50 exclusions", Query { exclude: block_list }),
    ("a large fandom", Query { include: ["fandom 0"], exclude: ["theme 0"] }),
    ("a trope", Query { include: ["alias 20"], exclude: ["medium 0"] }),
    ("a small fandom", Query { include: ["fandom 200", "rating 1"], exclude: block_list }),
    ("a rare trope", Query { include: ["trope 3001"] }),
  ]

  for (title, query) in queries {
    results = archive.search(query)
    searching = best_micros(() => archive.search(query).count)
    listing = best_micros(() => results.ids().size)
    suggesting = best_micros(() => results.suggest().size)
    print_row([results.count, searching, listing, suggesting], title)
  }
}
