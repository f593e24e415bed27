// Times scans and polls with patterns, where one folder holds a thousand files and then a hundred
// thousand. It fails if any takes much longer with the large one, which none has to look through.
import whatchanged { Patterns, Volume }
import ./timing { changes_of, has_grown, nanoseconds_per_call }

// `bulk` is the large folder, with an index.js beside it. The patterns have spaces between them.
table Case     | lines: Str                  | bulk: Str              | from: Str | to: Str {
  arrives      | "node_modules/"             | "kit/node_modules"     | "kit"     | "app/pkg"
  renamed      | "node_modules/ src/**/*.js" | "app/src/node_modules" | "app/src" | "app/lib"
  ignored_anew | "/src/gen /lib/g*"          | "app/src/gen"          | "app/src" | "app/lib"
  moves_itself | "out*"                      | "app/out"              | "app/out" | "app/out2"
  hidden       | "lib/gen"                   | "app/src/gen"          | "app/src" | "app/lib"
  watch_leaves | "out"                       | "app/out"              | "app"     | "former"
  new_watch    | "out"                       | "kit/out"              | "kit"     | "app"
  same_scope   | "*.log /dist"               | "app/pkg/node_modules" | "app/pkg" | "app/pkg2"
  same_tails   | "src/**/*.o !/a lib/**/*.o" | "app/src/all"          | "app/src" | "app/lib"
  one_name     | "/src/gen"                  | "app/src"              | "app/src" | "app/lib"
  one_level    | "lib/*.js"                  | "app/src/all"          | "app/src" | "app/lib"
}

table answer(case: Case) -> Str {
  :arrives                                  => "created pkg/, created pkg/index.js"
  :renamed                                  => "moved src -> lib, created lib/index.js"
  :ignored_anew or :same_tails or :one_name => "moved src -> lib"
  :moves_itself                             => ""
  :hidden                                   => "deleted src/gen, moved src -> lib"
  :watch_leaves                             => "deleted index.js"
  :new_watch                                => "created index.js"
  :same_scope                               => "moved pkg -> pkg2"
  :one_level                                => "deleted src/index.js, moved src -> lib"
}

// Returns the time for a poll after the move, and then any for a scan.
fn Case.measure(self, file_count: Int) -> List<Int> {
  var volume = Volume.new(1024)
  for folder in ["app", @bulk] { volume.make_folders(folder) }
  for n in 0..file_count { volume.write("{@bulk}/{n}.js", "") }
  volume.write("{@bulk.cut_last('/').0}/index.js", "")

  ignoring = Patterns.parse(@lines.replace(" ", "\n"))
  var seen = volume.scan("app", ignoring)
  volume.move(@from, @to)
  poll = volume.changes_since(seen.cursor, "app", ignoring)
  changes = changes_of(poll)
  said = changes.map(change => "{change}").join(", ")
  if said != answer(self) { panic("{@name}: {said}") }
  whatchanged.apply(edit seen.listing, changes)
  if seen.listing != volume.scan("app", ignoring).listing { panic("inexact after {@name}") }

  var times = List<Int>()
  times.push(nanoseconds_per_call(() => {
    if volume.changes_since(seen.cursor, "app", ignoring) != poll { panic("another answer") }
  }))

  // In these four, a scan has to list the large folder.
  if self is not :same_scope | :same_tails | :one_name | :one_level {
    times.push(nanoseconds_per_call(() => {
      if volume.scan("app", ignoring).listing != seen.listing { panic("another listing") }
    }))
  }

  times
}

fn main() -> u8 {
  var is_flat = true
  for case in Case.all {
    (small, large) = (case.measure(1000), case.measure(100_000))
    Console.print("{case.name.pad_end(16)} {small} ns, and then {large} ns")
    for index, time in small {
      if has_grown(time, large[index]) { is_flat = false }
    }
  }

  if is_flat { 0 } else { 1 }
}
