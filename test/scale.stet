// Times polls on trees of a thousand files and of a hundred thousand, or of the size that's given
// as an argument. It fails if the same changes take much longer to poll or to apply on the large
// one.
import random { Rng }
import whatchanged { Cursor, Refused, Volume }
import ./timing { changes_of, has_grown, nanoseconds_per_call }

const small_size = 1000

// Half the files are directly in one folder, and the rest are spread over 100 packages.
fn project(file_count: Int) -> Volume {
  var volume = Volume.new(1 << 20)
  volume.make_folders("app/assets")
  for n in 0..100 { volume.make_folders("app/modules/package{n}/src") }
  for n in 0..file_count / 2 {
    volume.write("app/assets/{n}.png", "picture")
    volume.write(source_path(n), "source")
  }

  for folder in ["app/dist", "kit", "staged"] { build(edit volume, folder) }
  volume
}

fn build(edit volume: Volume, folder: Str) {
  volume.make_folders("{folder}/js")
  volume.write("{folder}/js/main.js", "output")
}

fn source_path(n: Int) -> Text { "app/modules/package{n % 100}/src/{n}.js" }

table Workload    | change_count: Int {
  idle            | 0
  one_save        | 1
  hundred_saves   | 100
  renamed_saves   | 200
  temporaries     | 0
  folder_made     | 3
  folder_move_in  | 3
  folder_rebuilt  | 1
  folder_swapped  | 1
  folder_wrapped  | 2
  folder_put_back | 2
  watch_replaced  | 2
  folder_rename   | 1
  folder_move_out | 1
}

fn save(edit volume: Volume, path: Str) {
  volume.write("{path}.tmp", "saved")
  volume.move("{path}.tmp", path)
}

fn Workload.run(self, edit volume: Volume) {
  match self {
    :idle => {}
    :one_save => save(edit volume, "app/assets/0.png")
    :hundred_saves => for n in 0..100 { save(edit volume, source_path(n)) }
    :renamed_saves => for n in 0..100 {
      volume.move(source_path(n), "{source_path(n)}x")
      save(edit volume, "{source_path(n)}x")
    }
    :temporaries => for n in 0..1000 {
      volume.write("app/assets/{n}.tmp", "scratch")
      volume.remove("app/assets/{n}.tmp")
    }
    :folder_made => build(edit volume, "app/assets/new")
    :folder_move_in => volume.move("kit", "app/assets/kit")
    :folder_rebuilt => {
      volume.remove_all("app/dist")
      build(edit volume, "app/dist")
    }
    :folder_swapped => {
      volume.move("app/dist", "previous")
      volume.move("staged", "app/dist")
    }
    // Half the files leave, and come back inside a folder from outside.
    :folder_wrapped => {
      volume.make_folders("wrapper")
      volume.move("app/modules", "wrapper/modules")
      volume.move("wrapper", "app/wrapper")
    }
    :folder_put_back => {
      volume.move("app/wrapper/modules", "app/modules")
      volume.remove("app/wrapper")
    }
    :watch_replaced => {
      volume.move("app", "former")
      build(edit volume, "app/dist")
      for name in ["assets", "modules"] { volume.move("former/{name}", "app/{name}") }
      volume.write("app/new.js", "source")
    }
    :folder_rename => volume.move("app/modules", "app/vendor")
    :folder_move_out => volume.move("app/assets", "assets")
  }
}

fn nanoseconds_per_poll(volume: Volume, cursor: Cursor, folder: Str, change_count: Int) -> Int {
  nanoseconds_per_call(() => {
    count = changes_of(volume.changes_since(cursor, folder)).size
    if count != change_count { panic("{count} changes, not {change_count}") }
  })
}

// Returns the time for each workload, and checks that its changes keep a full listing exact.
fn measure(file_count: Int) -> List<Int> {
  start = Clock.monotonic()
  var volume = project(file_count)
  built = Clock.monotonic()
  var seen = volume.scan("app")
  Console.print(
    "{file_count} files: built in {built - start}, scanned in {Clock.monotonic() - built}"
  )

  var times = List<Int>()
  for workload in Workload.all {
    workload.run(edit volume)
    times.push(nanoseconds_per_poll(volume, seen.cursor, "app", workload.change_count))

    :changes(changes, next) =
      volume.changes_since(seen.cursor, "app") else panic("a rescan after {workload.name}")
    whatchanged.apply(edit seen.listing, changes)
    seen.cursor = next
    if seen.listing != volume.scan("app").listing { panic("inexact after {workload.name}") }
  }

  times
}

// Times applying a few changes, each of which needs its folder looked up, and then undoing them.
fn nanoseconds_to_apply(file_count: Int) -> Int {
  var listing = project(file_count).scan("app").listing
  (from, to) = ("assets/0.png", "modules/package0/0.png")
  nanoseconds_per_call(() => {
    whatchanged.apply(edit listing, [:moved(from, to), :created("assets/new", :folder)])
    whatchanged.apply(edit listing, [:deleted("assets/new"), :moved(to, from)])
  })
}

// Names in the root and in the largest folder, few enough that steps often meet.
fn random_path(edit rng: Rng) -> Text {
  var path: Text = if rng.chance(0.7) { "app/assets" } else { "" }
  for _ in 0..rng.between(1, 3) {
    path.add(if rng.chance(0.5) { "/a" } else { "/b" })
  }

  path
}

fn random_step(edit volume: Volume, edit rng: Rng) {
  (path, other) = (random_path(edit rng), random_path(edit rng))
  match rng.below(10) {
    0..=2 => volume.write(path, "")
    3..=4 => volume.make_folders(path)
    5..=8 => volume.move(path, other)
    else => volume.remove_all(path)
  }
}

// Times polls after short random histories, which take the paths that no workload was written for.
fn measure_histories(file_count: Int) -> List<Int> {
  var volume = project(file_count), rng = random.new(1), times = List<Int>()
  for _ in 0..300 {
    cursor = volume.cursor()
    folder = if rng.chance(0.5) { "app/assets".text() } else { random_path(edit rng) }
    for _ in 0..rng.between(1, 40) {
      random_step(edit volume, edit rng) catch Refused(_) {}
    }

    changes = changes_of(volume.changes_since(cursor, folder))
    times.push(nanoseconds_per_poll(volume, cursor, folder, changes.size))
  }

  times
}

fn main() -> u8 {
  large_size = match Env.args() {
    [] => 100_000
    [size] if size.to_int() is some(n) and n >= small_size => n
    else => {
      Log.line("give a number of files, of at least {small_size}")
      return 2
    }
  }

  small = measure(small_size)
  large = measure(large_size)

  var is_flat = true
  for index, workload in Workload.all {
    Console.print("{workload.name.pad_end(16)} {small[index]} ns, and then {large[index]} ns")
    if has_grown(small[index], large[index]) { is_flat = false }
  }

  applying = (nanoseconds_to_apply(small_size), nanoseconds_to_apply(large_size))
  Console.print("{"apply".pad_end(16)} {applying.0} ns, and then {applying.1} ns")
  if has_grown(applying.0, applying.1) { is_flat = false }

  later = measure_histories(large_size)
  for index, time in measure_histories(small_size) {
    if has_grown(time, later[index]) {
      Console.print("history {index}: {time} ns, and then {later[index]} ns")
      is_flat = false
    }
  }

  if is_flat { 0 } else { 1 }
}
