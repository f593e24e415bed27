// The harness of the timing scripts. Each times the same work at two sizes, one of them 100 times
// the other, and fails if the time has grown with the size.
import whatchanged { Change, Poll }

const nanoseconds_per_microsecond = 1000

// Work that depended on the size would take 100 times as long.
const allowed_ratio = 10

// The most nanoseconds that the large size may take, given what the small one took. The extra
// microsecond allows for work that's too quick for the clock.
pub fn allowance(small: Int) -> Int { allowed_ratio * small + nanoseconds_per_microsecond }

pub fn has_grown(small: Int, large: Int) -> Bool { large > allowance(small) }

// Runs work that does `count` things, and returns the time that each took.
pub fn nanoseconds_each<E>(count: Int, work: fn() fails E) -> Int {
  start = Clock.monotonic()
  work()
  (Clock.monotonic() - start).micros() * nanoseconds_per_microsecond / count
}

// The best time of several rounds, so that a busy machine doesn't decide the result. It stops at
// one that's quick `enough`.
pub fn best_of<E>(rounds: Int, time_round: fn() -> Int fails E, enough: Int = 0) -> Int {
  var best = Int.max_value()
  for _ in 0..rounds {
    best = min(best, time_round())
    if best <= enough { break }
  }

  best
}

// Times a call that's too quick to time alone.
pub fn nanoseconds_per_call<E>(call: fn() fails E, calls_per_round: Int = 100) -> Int {
  best_of(10, () => nanoseconds_each(calls_per_round, () => for _ in 0..calls_per_round { call() }))
}

// No script records enough to lose a cursor.
pub fn changes_of(take poll: Poll) -> List<Change> {
  match take poll {
    :changes(changes, _) => changes
    :rescan(reason) => panic("a rescan, because {reason}")
  }
}
