// Follows old files through saves, each of which puts a new file in a saved one's place.
//
// Each old file heads a *line*. A new file joins the end of it by being the next to take a name
// that someone in the line has left. When one in the line is removed, the last takes its position.
// So the head is the old file while that exists, and afterward whatever it was saved as. A head
// never joins another line, but the rest may, since they could be another save's temporary files.

import cursor
import ./by_number { ByNumber, Id }
import ./index { Index, hash_of, mix }
import ./journal { Rescan }
import ./records { Number, Record }

// Where a file stands in the line of an old file.
data Standing { original: Id, position: Size }

// A number that the records have mentioned.
type Mention {
  // For the file that has it now, unless that's in no line.
  standing: Standing? = none,
  // The line of the old file that had it, apart from the head, which saves most lines a list.
  head: Id? = none,
  followers: List<Id> = [],
  // How many records had been read when the last folder to have it was removed.
  removed_at: Size = 0,
}

// A name that was left by a file in the line of `original`, once `left_at` records had been read.
// That's none if the name has been taken since.
data Vacancy { parent: Number, name: Str, original: Id, was_removed: Bool, left_at: Size? }

pub type Saves {
  mentions: ByNumber<Mention>,
  vacancies: List<Vacancy> = [],
  // Finds a vacancy by its parent and its name.
  index: Index = Index.new(),
  // The file that's between its `moved_from` and its `moved_to`.
  moving: Id? = none,
  read_count: Size = 0,
}

// `expected` is about how many numbers the records mention.
pub fn Saves.follow(pieces: [[u8]], expected: Size) -> Saves fails Rescan {
  var saves = Saves { mentions: ByNumber.new(expected) }
  saves.index.reserve(expected)
  for bytes in pieces {
    var input = cursor.new(bytes)
    while not input.is_at_end() { saves.note(records.decode(edit input) else fail :damaged) }
  }

  saves
}

// Returns the old number of a file that the records moved or saved.
pub fn Saves.original_of(self, number: Number) -> Number? {
  standing = try @mentions.at(try @mentions.find(number)).standing
  if standing.position == 0 { @mentions.number(standing.original) } else { none }
}

inline fn Saves.note(edit self, record: Record) {
  from record

  Record { number, parent, kind, event } = record
  @read_count += 1
  if kind == :folder {
    // Its number may be given to another folder, where the same names are other places.
    if event is :deleted(_) { @mentions.at(@mention(number)).removed_at = @read_count }
    return
  }

  match event {
    :written(_) => {}
    :created(name) => {
      file = @mention(number)
      @leave_line(file)
      @arrive(file, parent, name)
    }
    :moved_from(name) => {
      file = @old_unless_mentioned(number)
      @moving = file
      if @mentions.at(file).standing is some(standing) {
        @vacate(parent, name, standing.original, false)
      }
    }
    :moved_to(name) => {
      @moving = none
      @arrive(@mention(number), parent, name)
    }
    :deleted(name) => {
      file = @old_unless_mentioned(number)
      original = @mentions.at(file).standing?.original else return
      if @moving is some(replacement) { @join(replacement, original) }

      // If there's nobody behind it to take its position, the new file may be yet to come.
      if @mentions.at(file).standing?.position == @mentions.at(original).followers.size {
        @vacate(parent, name, original, true)
      }

      @leave_line(file)
    }
  }
}

inline fn Saves.mention(edit self, number: Number) -> Id {
  @mentions.find(number) else @mentions.add(number, Mention {})
}

// A file that's mentioned without being created is old, and starts a line.
inline fn Saves.old_unless_mentioned(edit self, number: Number) -> Id {
  id = @mentions.size()
  @mentions.find(number) else @mentions.add(number, Mention {
    standing: Standing { original: id, position: 0 },
    head: id,
  })
}

inline fn hash_of_place(parent: Number, name: Str) -> u64 { mix(hash_of(name) ^ u64(parent)) }

inline fn Saves.find_vacancy(self, hash: u64, parent: Number, name: Str) -> Size? {
  @index.find(hash, at => @vacancies[at].parent == parent and @vacancies[at].name == name)
}

fn Saves.vacate(edit self, parent: Number, name: Str, original: Id, was_removed: Bool) {
  from name

  vacancy = Vacancy { parent, name, original, was_removed, left_at: @read_count }
  hash = hash_of_place(parent, name)
  if @find_vacancy(hash, parent, name) is some(at) {
    @vacancies[at] = vacancy
  } else {
    @index.add(hash, @vacancies.size)
    @vacancies.push(vacancy)
  }
}

fn Saves.arrive(edit self, file: Id, parent: Number, name: Str) {
  at = @find_vacancy(hash_of_place(parent, name), parent, name) else return
  left_at = @vacancies[at].left_at.take() else return
  if @mentions.find(parent) is some(folder) and @mentions.at(folder).removed_at > left_at { return }

  // A file that was moved and then removed isn't brought back by one at its earlier name.
  original = @vacancies[at].original
  if @vacancies[at].was_removed or @mentions.at(original).head is not none { @join(file, original) }
}

fn Saves.join(edit self, file: Id, original: Id) {
  if @mentions.at(file).standing?.position == 0 { return }
  @leave_line(file)

  edit line = @mentions.at(original)
  if line.head is none { line.head = file } else { line.followers.push(file) }
  position = line.followers.size
  @mentions.at(file).standing = Standing { original, position }
}

// The last in the line takes the position of the file that leaves.
inline fn Saves.leave_line(edit self, file: Id) {
  standing = @mentions.at(file).standing.take() else return
  edit line = @mentions.at(standing.original)
  last = line.followers.pop() else {
    line.head = none
    return
  }

  if last == file { return }
  if standing.position == 0 {
    line.head = last
  } else {
    line.followers[standing.position - 1] = last
  }

  @mentions.at(last).standing = standing
}
