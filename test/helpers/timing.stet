// Times a call, for the scripts in test/.

// Takes the best of three runs, in case the machine is busy, unless one is far too slow for that.
pub fn best_time<E>(run: fn() fails E) -> Duration {
  var best = 1h
  for _ in 0..3 {
    start = Clock.monotonic()
    run()
    best = min(best, Clock.monotonic() - start)
    if best > 5s { break }
  }

  best
}
