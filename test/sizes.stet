// Times changes of the record's size, on a thousand files and then on a hundred thousand. It fails
// if they take much longer with the large tree.
import whatchanged { Volume }

// A call that looked at every file would take 100 times as long.
const allowed_ratio = 10

// The best of several rounds, so that a busy machine doesn't decide the result.
fn nanoseconds_per_change(file_count: Int) -> Int {
  var volume = Volume.new(1024), best = Int.max_value()
  for n in 0..file_count {
    volume.make_folders("app/{n / 10}")
    volume.write("app/{n / 10}/{n}.js", "")
  }

  for _ in 0..10 {
    cursor = volume.cursor()
    volume.write("app/0/0.js", "")
    start = Clock.monotonic()
    for n in 0..100 {
      volume.set_capacity(if n % 2 == 0 { 4096 } else { 1024 })
    }

    best = min(best, (Clock.monotonic() - start).micros() * 10)
    if volume.changes_since(cursor, "app") is not :changes([:edited("0/0.js", _)], _) {
      panic("another answer")
    }
  }

  best
}

fn main() -> u8 {
  (small, large) = (nanoseconds_per_change(1000), nanoseconds_per_change(100_000))
  Console.print("{small} ns, and then {large} ns")

  // The microsecond allows for calls that are too quick for the clock.
  if large > allowed_ratio * small + 1000 { 1 } else { 0 }
}
