// Times changes of the record's size, on a thousand files and then on a hundred thousand. It fails
// if they take much longer with the large tree.
import whatchanged { Volume }
import ./timing { best_of, has_grown, nanoseconds_each }

const changes_per_round = 100

// Times a round of changes, and checks that a cursor from before them still gets its answer.
fn time_round(edit volume: Volume) -> Int {
  cursor = volume.cursor()
  volume.write("app/0/0.js", "")
  time = nanoseconds_each(changes_per_round, () => {
    for n in 0..changes_per_round {
      volume.set_capacity(if n % 2 == 0 { 4096 } else { 1024 })
    }
  })

  if volume.changes_since(cursor, "app") is not :changes([:edited("0/0.js", _)], _) {
    panic("another answer")
  }

  time
}

fn nanoseconds_per_change(file_count: Int) -> Int {
  var volume = Volume.new(1024)
  for n in 0..file_count {
    volume.make_folders("app/{n / 10}")
    volume.write("app/{n / 10}/{n}.js", "")
  }

  best_of(10, () => time_round(edit volume))
}

fn main() -> u8 {
  (small, large) = (nanoseconds_per_change(1000), nanoseconds_per_change(100_000))
  Console.print("{small} ns, and then {large} ns")
  if has_grown(small, large) { 1 } else { 0 }
}
