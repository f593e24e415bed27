// Follows files through saves, by keeping every name that was left and searching them all.

import cursor
import whatchanged { Rescan }
import ./records { Number, Record }

// A file is itself after a save. `number` is none while it's gone.
data File { original: Number?, number: Number? }

// `name` is none once it's taken, or its folder has gone. `taker` has a file and a time.
data Leaving {
  parent: Number,
  name: Str?,
  file: Size?,
  at: Int,
  was_removed: Bool,
  taker: (Size, Int)? = none,
}

type Saves {
  files: List<File> = [],
  leavings: List<Leaving> = [],
  // The file that's between its `moved_from` and its `moved_to`.
  moving: Size? = none,
  now: Int = 0,
}

// Returns the old number of each file that the records moved or saved, by the number that it has
// now.
pub fn originals(bytes: [u8]) -> Map<Number, Number> fails Rescan {
  var saves = Saves {}, input = cursor.new(bytes), found = Map<Number, Number>()
  while not input.is_at_end() { saves.note(records.decode(edit input) else fail :damaged) }
  for file in saves.files {
    if file.original is some(original) and file.number is some(number) { found[number] = original }
  }

  found
}

fn Saves.note(edit self, record: Record) {
  from record

  Record { number, parent, kind, event } = record
  @now += 1
  if kind == :folder {
    // Its number may be given to another folder, where the same names are other places.
    if event is :deleted(_) {
      @leavings.retain(left => left.parent != number or left.name is none)
    }

    return
  }

  // A file that's mentioned without being created is old.
  file = @files.find_where(file => file.number == number) else @files.size
  if file == @files.size {
    @files.push(File { original: if event is :created(_) { none } else { number }, number })
  }

  match event {
    :written(_) => {}
    :created(name) | :moved_to(name) => {
      @moving = none
      @arrive(file, parent, name)
    }
    :moved_from(name) => {
      @moving = file
      @leavings.push(Leaving { parent, name, file, at: @now, was_removed: false })
    }
    :deleted(name) => {
      @files[file].number = none
      if @moving is some(mover) and @may_be_save(mover) { return @become(mover, file) }
      takers = @leavings.filter_map(left => if left.file == file { left.taker } else { none })
      if takers.filter(taker => @may_be_save(taker.0)).max_by(taker => taker.1) is some(latest) {
        @become(latest.0, file)
      } else {
        @leavings.push(Leaving { parent, name, file, at: @now, was_removed: true })
      }
    }
  }
}

fn Saves.may_be_save(self, file: Size) -> Bool {
  @files[file].original is none and @files[file].number is not none
}

fn Saves.arrive(edit self, file: Size, parent: Number, name: Str) {
  at = @leavings.find_where(left => left.parent == parent and left.name == name) else return
  @leavings[at].name = none
  leaver = @leavings[at].file else return
  if @files[leaver].number is not none {
    @leavings[at].taker = (file, @now)
  } else if @leavings[at].was_removed and @may_be_save(file) {
    @become(file, leaver)
  }
}

fn Saves.become(edit self, save: Size, saved: Size) {
  takers = @leavings.filter_map(left => if left.file == saved { left.taker } else { none })
  taken_at = takers.filter(taker => taker.0 == save).map(taker => taker.1).min() else @now
  @files[saved].number = @files[save].number.take()
  for edit left in @leavings {
    if left.taker is some((taker, at)) and taker == save { left.taker = (saved, at) }
    if left.file == save {
      left.file = if left.at > taken_at { saved } else { none }
    }
  }
}
