// Times the package's calls, for the scripts in test/.

// Returns how long it takes to do the work once.
pub fn time_of<R: Owned, E>(work: fn() -> R fails E) -> Duration fails E {
  start = Clock.monotonic()
  _ = work()
  Clock.monotonic() - start
}

// Returns the time of the quickest of ten batches, each of which does the work ten times. It's for
// work that takes microseconds, where a single try would mostly measure noise.
pub fn best_batch_time<R: Owned, E>(work: fn() -> R fails E) -> Duration fails E {
  var quickest = 1h
  for _ in 0..10 {
    batch_time = time_of(() => {
      for _ in 0..10 { _ = work() }
    })

    quickest = min(quickest, batch_time)
  }

  quickest
}
