// Times the scripts' calls.

import lottery { Fit }

pub fn time_of<E>(work: fn() fails E) -> Duration fails E {
  start = Clock.monotonic()
  work()
  Clock.monotonic() - start
}

// Panics if it takes longer than this to make the fit, or to refuse it.
pub fn fit_within<E>(limit: Duration, make: fn() -> Fit fails E) -> Fit fails E {
  start = Clock.monotonic()
  fit = make() catch refusal {
    check_time(start, limit)
    fail refusal
  }

  check_time(start, limit)
  fit
}

fn check_time(start: MonotonicTime, limit: Duration) {
  taken = Clock.monotonic() - start
  if taken > limit { panic("a fit took {taken}") }
}
