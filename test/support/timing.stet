// The time limit that the time_ scripts share.

const time_limit = 10s

// Panics if the work that began at `start` has used up its time.
pub fn check_time(title: Str, start: MonotonicTime) {
  taken = Clock.monotonic() - start
  if taken >= time_limit { panic("{title} is too slow, at {taken}") }
}

// The same, for work that has ended, and prints how long it took.
pub fn report_time(title: Str, start: MonotonicTime) {
  check_time(title, start)
  Console.print("{title} took {Clock.monotonic() - start}")
}
