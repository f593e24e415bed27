// Follows files through saves, by the rule under "Saves" in README.md.
//
// A `File` here is one in that rule's sense: it outlives a save, though it then has another number.
// Each keeps the *takings* of the names that it has left. When it's removed, the latest taker
// that's new and still there becomes it.

import cursor
import ./by_number { ByNumber, Id }
import ./journal { Rescan }
import ./proofs/past { Halves, Stretch }
import ./records { Number, Record, bytes_of }

// A position in `Saves.files`.
type FileId = Size

// How many records had been read.
type Time = Size

type File {
  // The number that it had at the cursor, unless it's new.
  original: Number?,
  // The mention of the number that it has now, unless it's gone.
  holder: Id?,
  // The file that it has become the save of, and when it first took one of that file's names.
  became: (FileId, Time)? = none,
  // The takings of its names.
  takings: Heap<Bundle> = Heap(),
  // Its own takings that were passed over while it was gone, in case it's saved.
  passed_over: List<Bundle> = [],
  // The takings that it has had either part in.
  dealings: List<Taking> = [],
}

data Leaving { file: FileId, at: Time }

data Taking { left: Leaving, taker: FileId, at: Time }

fn is_later(a: Taking, b: Taking) -> Bool { a.at > b.at }

// Takings of one file's names by one other file. They're passed over and put back as one, however
// many they are.
type Bundle { latest: Taking, earlier: Heap<Taking> = Heap() }

fn ends_later(a: Bundle, b: Bundle) -> Bool { is_later(a.latest, b.latest) }

fn Bundle.add(edit self, take other: Bundle) {
  if ends_later(other, self) { swap(edit @latest, edit other.latest) }
  @earlier.push(other.latest, is_later)
  merge(edit @earlier, take other.earlier, is_later)
}

fn Bundle.without_latest(take self) -> Bundle? {
  @latest = try @earlier.pop(is_later)
  self
}

// The smaller heap goes into the larger, so that no item is moved many times.
fn merge<T: Owned>(edit heap: Heap<T>, take other: Heap<T>, before: fn(T, T) -> Bool) {
  if other.size > heap.size { swap(edit heap, edit other) }
  for item in take other.into_list() { heap.push(item, before) }
}

// A name that nobody has taken since a file left it.
data Vacancy { left: Leaving, was_removed: Bool }

// What has a number now, and when the last folder to have it was removed.
type Mention { file: FileId? = none, removed_at: Time = 0 }

pub type Saves {
  mentions: ByNumber<Mention>,
  files: List<File> = [],
  // By the folder and the name.
  vacancies: Map<(Number, Str), Vacancy> = Map(),
  // The file that's between its `moved_from` and its `moved_to`.
  moving: FileId? = none,
  now: Time = 0,
}

// `expected` is about how many numbers the records mention.
pub fn Saves.follow(pieces: [[u8]], expected: Size) -> Saves fails Rescan {
  claim every history: Halves {
    if history.are_in(pieces) { succeeds }
  }

  var saves = Saves { mentions: ByNumber.new(expected) }
  saves.files.reserve(2 * expected)
  saves.vacancies.reserve(2 * expected)
  for bytes in pieces { saves.read(bytes) }
  saves
}

inline fn Saves.read(edit self, bytes: [u8]) fails Rescan {
  from bytes

  claim every stretch: Stretch {
    if bytes == bytes_of(stretch.records) { succeeds }
  }

  var input = cursor.new(bytes)
  spec var done = 0
  while not input.is_at_end() {
    invariant every stretch: Stretch {
      if bytes == bytes_of(stretch.records) {
        0 <= done <= stretch.records.size and input.rest == bytes_of(stretch.records[done..])
      }
    }

    @note(records.decode(edit input) else fail :damaged)
    spec done += 1
  }
}

// Returns the old number of a file that the records moved or saved.
pub fn Saves.original_of(self, number: Number) -> Number? {
  @files[try @mentions.at(try @mentions.find(number)).file].original
}

inline fn Saves.note(edit self, record: Record) {
  from record

  Record { number, parent, kind, event } = record
  @now += 1
  if kind == :folder {
    // Its number may be given to another folder, where the same names are other places.
    if event is :deleted(_) { @mentions.at(@mention(number)).removed_at = @now }
    return
  }

  match event {
    :written(_) => {}
    :created(name) => @arrive(@add_file(@mention(number), none), parent, name)
    :moved_from(name) => {
      file = @file_with(number)
      @moving = file
      @vacancies[(parent, name)] = Vacancy { left: Leaving { file, at: @now }, was_removed: false }
    }
    :moved_to(name) => {
      @moving = none
      @arrive(@file_with(number), parent, name)
    }
    :deleted(name) => {
      file = @file_with(number)
      left = Leaving { file, at: @now }
      @mentions.at(@mention(number)).file = none
      @files[file].holder = none
      if @moving is some(mover) and @may_be_save(mover) { return @become(mover, file) }
      if @latest_taker(file) is some(taker) { return @become(taker, file) }
      @vacancies[(parent, name)] = Vacancy { left, was_removed: true }
    }
  }
}

inline fn Saves.mention(edit self, number: Number) -> Id {
  @mentions.find(number) else @mentions.add(number, Mention {})
}

// A file that's mentioned without being created is old.
inline fn Saves.file_with(edit self, number: Number) -> FileId {
  id = @mention(number)
  @mentions.at(id).file else @add_file(id, number)
}

inline fn Saves.add_file(edit self, holder: Id, original: Number?) -> FileId {
  file = @files.size
  @files.push(File { original, holder })
  @mentions.at(holder).file = file
  file
}

fn Saves.may_be_save(self, file: FileId) -> Bool {
  @files[file].original is none and @files[file].holder is not none
}

fn Saves.arrive(edit self, taker: FileId, parent: Number, name: Str) {
  from name

  Vacancy { left, was_removed } = @vacancies.swap_remove((parent, name)) else return
  if @mentions.find(parent) is some(folder) and @mentions.at(folder).removed_at > left.at { return }
  leaver = @leaver(left) else return
  if not @may_be_save(taker) { return }

  // A file that was moved and then removed isn't brought back by one at its earlier name.
  if @files[leaver].holder is not none {
    taking = Taking { left, taker, at: @now }
    @files[leaver].takings.push(Bundle { latest: taking }, ends_later)
    @files[leaver].dealings.push(taking)
    @files[taker].dealings.push(taking)
  } else if was_removed {
    @become(taker, leaver)
  }
}

// Returns the file that's to be a removed one's save.
fn Saves.latest_taker(edit self, removed: FileId) -> FileId? {
  while @files[removed].takings.pop(ends_later) is some(bundle) {
    (taker, _) = @current(bundle.latest.taker)
    if taker == removed or @files[taker].original is not none { continue }
    if @leaver(bundle.latest.left) is none {
      if bundle.without_latest() is some(rest) { @files[removed].takings.push(rest, ends_later) }
    } else if @may_be_save(taker) {
      return taker
    } else {
      @pass_over(bundle, removed, taker)
    }
  }

  none
}

fn Saves.pass_over(edit self, take bundle: Bundle, leaver: FileId, taker: FileId) {
  last = @files[taker].passed_over.size - 1
  if last >= 0 and @current(@files[taker].passed_over[last].latest.left.file).0 == leaver {
    @files[taker].passed_over[last].add(bundle)
  } else {
    @files[taker].passed_over.push(bundle)
  }
}

fn Saves.become(edit self, save: FileId, saved: FileId) {
  // Both files have the dealings between them, so only the shorter list is gone through.
  var dealings = @files[save].dealings.take(), taken_at = @now
  if dealings.size > @files[saved].dealings.size {
    swap(edit dealings, edit @files[saved].dealings)
  }

  for taking in dealings {
    if @leaver(taking.left) == saved and @current(taking.taker).0 == save {
      taken_at = min(taken_at, taking.at)
    } else {
      @files[saved].dealings.push(taking)
    }
  }

  holder = @files[save].holder.take() else panic("a save is still there")
  @files[save].became = (saved, taken_at)
  @files[saved].holder = holder
  @mentions.at(holder).file = saved

  takings = replace(edit @files[save].takings, Heap())
  merge(edit @files[saved].takings, takings, ends_later)
  for bundle in take @files[saved].passed_over.take() {
    (leaver, _) = @current(bundle.latest.left.file)
    @files[leaver].takings.push(bundle, ends_later)
  }
}

// Returns the file that a name counts as being left by. That's none for a save's temporary name.
fn Saves.leaver(edit self, left: Leaving) -> FileId? {
  (file, since) = @current(left.file)
  if left.at > since { file } else { none }
}

// Returns the file that one has become, and the time from which its steps count as that one's.
fn Saves.current(edit self, file: FileId) -> (FileId, Time) {
  var at = file, since: Time = 0
  while @files[at].became is some((next, taken_at)) {
    // Each search halves the way for the next one.
    var step = (next, taken_at)
    if @files[next].became is some((further, later)) { step = (further, max(taken_at, later)) }
    @files[at].became = step
    (at, since) = (step.0, max(since, step.1))
  }

  (at, since)
}
