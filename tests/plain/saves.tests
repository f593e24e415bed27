// Follows old files through saves, each of which puts a new file in a saved one's place.
//
// Each old file heads a *line*. A new file joins the end of it by being the next to take a name
// that someone in the line has left. When one in the line is removed, the last takes its position.
// So the head is the old file while that exists, and afterward whatever it was saved as. A head
// never joins another line, but the rest may, since they could be another save's temporary files.

import cursor
import whatchanged { Rescan }
import ./records { Number, Record }

// A name that was left by a file in the line of `original`.
data Vacancy { original: Number, was_removed: Bool }

type Saves {
  // For each file that has been mentioned and still exists, the old file whose line it's in.
  originals: Map<Number, Number?> = Map(),
  // By the old file's number. A Set's `swap_remove` is what moves the last one up.
  lines: Map<Number, Set<Number>> = Map(),
  // By folder and then by name.
  vacancies: Map<Number, Map<Str, Vacancy>> = Map(),
  // The file that's between its `moved_from` and its `moved_to`.
  moving: Number? = none,
}

// Returns the old number of each file that the records moved or saved, by the number that it has
// now.
pub fn originals(bytes: [u8]) -> Map<Number, Number> fails Rescan {
  var saves = Saves {}, input = cursor.new(bytes), found = Map<Number, Number>()
  while not input.is_at_end() { saves.note(records.decode(edit input) else fail :damaged) }
  for original, line in saves.lines {
    if not line.is_empty() { found[line.key_at(0)] = original }
  }

  found
}

fn Saves.note(edit self, record: Record) {
  from record

  Record { number, parent, kind, event } = record
  if kind == :folder {
    // Its number may be given to another folder, where the same names are other places.
    if event is :deleted(_) { @vacancies.swap_remove(number) }
    return
  }

  match event {
    :written(_) => {}
    :created(name) => {
      @originals[number] = none
      @arrive(number, parent, name)
    }
    :moved_from(name) => {
      @moving = number
      original = @original(number) else return
      @vacancies.get_or_insert(parent, Map())[name] = Vacancy { original, was_removed: false }
    }
    :moved_to(name) => {
      @moving = none
      @arrive(number, parent, name)
    }
    :deleted(name) => {
      original = @original(number) else return
      if @moving is some(replacement) { @join(replacement, original) }

      // If there's nobody behind it to take its position, the new file may be yet to come.
      if @lines[original].position(number) == @lines[original].size - 1 {
        @vacancies.get_or_insert(parent, Map())[name] = Vacancy { original, was_removed: true }
      }

      @lines[original].swap_remove(number)
      @originals[number] = none
    }
  }
}

// Returns the old file whose line a file is in. One that's mentioned without being created is old.
fn Saves.original(edit self, number: Number) -> Number? {
  @originals.get_or_insert_by(number, () => {
    @lines[number] = Set.of([number])
    number
  })
}

fn Saves.arrive(edit self, number: Number, parent: Number, name: Str) {
  edit names = @vacancies.get(parent) else return
  vacancy = names.swap_remove(name) else return

  // A file that was moved and then removed isn't brought back by one at its earlier name.
  if vacancy.was_removed or not @lines[vacancy.original].is_empty() {
    @join(number, vacancy.original)
  }
}

fn Saves.join(edit self, number: Number, original: Number) {
  if @originals.get(number) is some(some(other)) {
    if @lines[other].position(number) == 0 { return }
    @lines[other].swap_remove(number)
  }

  @lines[original].add(number)
  @originals[number] = original
}
