// Times a call, by the best of several rounds.

const rounds = 9

// The answers are compared so that the compiler can't drop the work.
pub fn best_micros(work: fn() -> Int) -> Int {
  answer = work()
  var best = Int.max_value()
  for _ in 0..rounds {
    start = Clock.monotonic()
    if work() != answer { panic("the same query gave two answers") }
    best = min(best, (Clock.monotonic() - start).micros())
  }

  best
}
