// Times polls on trees of a thousand files and of a hundred thousand, or of the size that's given
// as an argument. It fails if the same changes take much longer to poll on the large one.
import whatchanged { Cursor, Volume }

const small_size = 1000

// A poll that looked at the whole tree would take 100 times as long.
const allowed_ratio = 10

// Half the files are directly in one folder, and the rest are spread over 100 packages.
fn project(file_count: Int) -> Volume {
  var volume = Volume.new(1 << 20)
  volume.make_folders("app/assets")
  for n in 0..100 { volume.make_folders("app/modules/package{n}/src") }
  for n in 0..file_count / 2 {
    volume.write("app/assets/{n}.png", "picture")
    volume.write(source_path(n), "source")
  }

  volume
}

fn source_path(n: Int) -> Text { "app/modules/package{n % 100}/src/{n}.js" }

table Workload    | change_count: Int {
  idle            | 0
  one_save        | 1
  hundred_saves   | 100
  renamed_saves   | 200
  temporaries     | 0
  folder_rename   | 1
  folder_move_out | 1
}

fn save(edit volume: Volume, path: Str) {
  volume.write("{path}.tmp", "saved")
  volume.move("{path}.tmp", path)
}

fn Workload.run(self, edit volume: Volume) {
  match self {
    :idle => {}
    :one_save => save(edit volume, "app/assets/0.png")
    :hundred_saves => for n in 0..100 { save(edit volume, source_path(n)) }
    :renamed_saves => for n in 0..100 {
      volume.move(source_path(n), "{source_path(n)}x")
      save(edit volume, "{source_path(n)}x")
    }
    :temporaries => for n in 0..1000 {
      volume.write("app/assets/{n}.tmp", "scratch")
      volume.remove("app/assets/{n}.tmp")
    }
    :folder_rename => volume.move("app/modules", "app/vendor")
    :folder_move_out => volume.move("app/assets", "assets")
  }
}

// The best of several rounds, so that a busy machine doesn't decide the result.
fn nanoseconds_per_poll(volume: Volume, cursor: Cursor, change_count: Int) -> Int {
  var best = Int.max_value()
  for _ in 0..10 {
    start = Clock.monotonic()
    for _ in 0..100 {
      :changes(changes, _) = volume.changes_since(cursor, "app") else panic("a rescan")
      if changes.size != change_count { panic("{changes.size} changes, not {change_count}") }
    }

    best = min(best, (Clock.monotonic() - start).micros() * 10)
  }

  best
}

// Returns the time for each workload, and checks that its changes keep a full listing exact.
fn measure(file_count: Int) -> List<Int> {
  start = Clock.monotonic()
  var volume = project(file_count)
  built = Clock.monotonic()
  var seen = volume.scan("app")
  Console.print(
    "{file_count} files: built in {built - start}, scanned in {Clock.monotonic() - built}"
  )

  var times = List<Int>()
  for workload in Workload.all {
    workload.run(edit volume)
    times.push(nanoseconds_per_poll(volume, seen.cursor, workload.change_count))

    :changes(changes, next) = volume.changes_since(seen.cursor, "app") else panic("a rescan")
    whatchanged.apply(edit seen.listing, changes)
    seen.cursor = next
    if seen.listing != volume.scan("app").listing { panic("inexact after {workload.name}") }
  }

  times
}

fn main() -> u8 {
  large_size = match Env.args() {
    [] => 100_000
    [size] if size.to_int() is some(n) and n >= small_size => n
    else => {
      Log.line("give a number of files, of at least {small_size}")
      return 2
    }
  }

  small = measure(small_size)
  large = measure(large_size)

  var is_flat = true
  for index, workload in Workload.all {
    Console.print("{workload.name.pad_end(16)} {small[index]} ns, and then {large[index]} ns")

    // The microsecond allows for polls that are too quick for the clock.
    if large[index] > allowed_ratio * small[index] + 1000 { is_flat = false }
  }

  if is_flat { 0 } else { 1 }
}
