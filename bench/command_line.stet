// Reads a benchmark's arguments, and prints the rows of its table.

const cell_width = 12

// Returns the first argument, or logs how to run the program if that isn't a number of stories.
pub fn read_story_count(program: Str) -> Size? {
  count = Size.of(Env.args().first()?.to_int() else -1)
  if count is none { Log.line("usage: {program} STORY_COUNT") }
  count
}

pub fn print_row<T: Shown>(cells: [T], title: Str) {
  padded = cells.map(cell => "{cell}".pad_start(cell_width))
  Console.print("{padded.join(" ")}   {title}")
}
