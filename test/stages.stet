// What the scripts in this folder share. It has no main, so it isn't a script itself.

pub data Wrong { what: Text }

pub fn check(holds: Bool, what: Str) {
  if not holds { fail Wrong { what } }
}

// Does a stage's work, and prints how long it took.
pub fn timed<E>(stage: Str, work: fn() fails E) -> ignorable Duration fails E {
  start = Clock.monotonic()
  work()
  elapsed = Clock.monotonic() - start
  Console.print("{stage}: {elapsed.ms()} ms")
  elapsed
}

// Does the same, and then fails if the stage was too slow.
pub fn timed_under_limit<E>(stage: Str, work: fn() fails E) fails E | Wrong {
  check(timed(stage, work) < 10s, "{stage} takes less than 10 seconds")
}
