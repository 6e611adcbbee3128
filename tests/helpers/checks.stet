// Checks answers and times for the scripts in test/.

// The quickest questions take less than this, and are timed at 0.
const clock_tick = 1us

pub fn check(holds: Bool, what: Str) {
  if not holds { panic("wrong: {what}") }
}

// Returns the best of many tries, so that a busy machine doesn't matter.
pub fn best_time<E>(tries: Size, ask: fn() fails E) -> Duration fails E {
  var best = 1h
  for _ in 0..tries {
    start = Clock.monotonic()
    ask()
    best = min(best, Clock.monotonic() - start)
  }

  best
}

// Whether `time` is under `factor` times `other`, though either may be too short for the clock.
pub fn is_within(time: Duration, factor: Int, other: Duration) -> Bool {
  time + clock_tick < (other + clock_tick) * factor
}
