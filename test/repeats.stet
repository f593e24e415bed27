// Times polls after one short routine has been repeated, and then another, for every such pair. It
// fails if a repeat takes much longer to poll among 3,000 than among 30.
import whatchanged { Volume }
import ./timing { allowance, best_of, changes_of, has_grown, nanoseconds_each }

// A routine starts and ends with these files. The first is from before the cursor.
const files: List<Text> = ["a", "b"]
const names: List<Text> = ["a", "b", "c"]

type Step = write(Text) | move(Text, Text) | remove(Text)

fn Step.perform(self, edit volume: Volume) {
  match self {
    :write(path) => volume.write(path, "")
    :move(from, to) => volume.move(from, to)
    :remove(path) => volume.remove(path)
  }
}

fn files_after(steps: [Step]) -> List<Text> {
  var volume = Volume.new(1)
  for path in files { volume.write(path, "") }
  for step in steps { step.perform(edit volume) }
  volume.scan("").listing.keys()
}

fn next_steps(present: [Text]) -> List<Step> {
  var steps = present.map(path => Step.remove(path))
  for path in names {
    if not present.has(path) { steps.push(:write(path)) }
    for from in present {
      if from != path { steps.push(:move(from, path)) }
    }
  }

  steps
}

fn all_routines(max_steps: Int) -> List<List<Step>> {
  var routines = List<List<Step>>(), unfinished: List<List<Step>> = [[]]
  while unfinished.pop() is some(steps) {
    present = files_after(steps)
    if present == files and not steps.is_empty() {
      routines.push(steps)
    } else if steps.size < max_steps {
      for step in next_steps(present) { unfinished.push(steps + [step]) }
    }
  }

  routines
}

// It stops at a poll that's quick `enough`.
fn nanoseconds_per_repeat(first: [Step], second: [Step], repeats: Int, enough: Int = 0) -> Int {
  // A poll only follows saves if one file seems deleted and another created.
  var volume = Volume.new(1 << 19)
  for path in ["a", "gone"] { volume.write(path, "") }
  cursor = volume.cursor()
  volume.remove("gone")
  for path in ["b", "new"] { volume.write(path, "") }
  for routine in [first, second] {
    for _ in 0..repeats {
      for step in routine { step.perform(edit volume) }
    }
  }

  best_of(
    5,
    () => nanoseconds_each(repeats, () => { _ = changes_of(volume.changes_since(cursor, "")) }),
    enough,
  )
}

fn main() -> u8 {
  var is_flat = true
  seconds = all_routines(4)
  for first in all_routines(3) {
    for second in seconds {
      few = nanoseconds_per_repeat(first, second, 30)
      many = nanoseconds_per_repeat(first, second, 3000, enough: allowance(few))
      if has_grown(few, many) {
        Console.print("{first} and {second}: {few} ns, and then {many} ns")
        is_flat = false
      }
    }
  }

  if is_flat { 0 } else { 1 }
}
