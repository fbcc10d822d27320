// Timing, for the scripts and benchmarks.

pub fn elapsed<E>(f: fn() fails E) -> Duration fails E {
  start = Clock.monotonic()
  f()
  Clock.monotonic() - start
}
