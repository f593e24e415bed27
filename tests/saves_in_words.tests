// Works out what a poll should say from the words under "Saves" in README.md, and compares.
//
// The model has no records and no numbers. It keeps every name that was ever left, and searches
// them all each time. Its comments quote the sentences that it follows.
import random { Rng }
import whatchanged { Cursor, Volume }
import ./polling { described, polled }
import ./steps { Step, perform }

// The files at the cursor are the first ones, in this order.
const old_paths: List<Text> = ["1", "2"]

type File = Int

// "A name belongs to its folder, not to a later folder at the same path."
data Name { folder: Int, text: Text }

// A name that a file has left, and the file that was the next to take it.
data Leaving {
  name: Name,
  file: File?,
  at: Int,
  is_removal: Bool,
  taken_at: Int? = none,
  taker: File? = none,
}

type Model {
  folders: Map<Text, Int> = Map.of_pairs([("", 0)]),
  files: Map<Name, File> = Map(),
  written: Set<File> = Set(),
  leavings: List<Leaving> = [],
  // Counts time, and names each new file and folder.
  clock: Int = 100,
}

fn is_new(file: File) -> Bool { file >= old_paths.size }

fn Model.tick(edit self) -> Int {
  @clock += 1
  @clock
}

fn Model.is_there(self, file: File) -> Bool { @files.values().has(file) }

fn Model.name(self, path: Str) -> Name {
  (first, second) = path.cut('/')
  if second is some(text) {
    Name { folder: @folders[first], text }
  } else {
    Name { folder: 0, text: path }
  }
}

fn Model.leave(edit self, file: File, name: Name, is_removal: Bool = false) {
  @leavings.push(Leaving { name, file, at: @tick(), is_removal })
}

fn Model.take_name(edit self, file: File, name: Name) {
  @files[name] = file
  at = @leavings.find_where(left => left.name == name and left.taken_at is none) else return
  @leavings[at].taken_at = @tick()
  leaver = @leavings[at].file else return
  if @is_there(leaver) {
    @leavings[at].taker = file
  } else if @leavings[at].is_removal and is_new(file) {
    // "If none has, only the name that it was removed from can still be taken."
    @become(file, leaver)
  }
}

// "A new file that's the next to take a name which a file has left counts as its save, once that
// file is removed. If several have by then, and are still there, the latest counts."
fn Model.settle(edit self, removed: File) -> Bool {
  counting = @leavings.filter(left => {
    left.file == removed and left.taker is some(taker) and is_new(taker) and @is_there(taker)
  })

  latest = counting.max_by(left => left.taken_at else 0) else return false
  @become(latest.taker else panic("a taker"), removed)
  true
}

// "A file that has become one file's save is that file from then on. The names that it left before
// it took any of that file's, such as a temporary one, don't count as that file's."
fn Model.become(edit self, save: File, saved: File) {
  takings = @leavings.filter(left => left.file == saved and left.taker == save)
  taken_at = takings.filter_map(left => left.taken_at).min() else @clock
  for name in @files.keys() {
    if @files[name] == save { @files[name] = saved }
  }

  for edit left in @leavings {
    if left.taker == save { left.taker = saved }
    if left.file == save {
      left.file = if left.at > taken_at { saved } else { none }
    }
  }

  @written.add(saved)
}

fn Model.remove(edit self, name: Name) {
  file = @files.swap_remove(name) else panic("a file")
  if not @settle(file) { @leave(file, name, is_removal: true) }
}

fn Model.move(edit self, from: Name, to: Name) {
  file = @files.swap_remove(from) else panic("a file")
  @leave(file, from)
  replaced = @files.get(to) else return @take_name(file, to)

  // "The new file is moved over the saved one": it takes the name, and the other is removed.
  @files[to] = file
  @leavings.push(Leaving {
    name: to,
    file: replaced,
    at: @tick(),
    is_removal: false,
    taken_at: @tick(),
    taker: file,
  })

  _ = @settle(replaced)
}

// "The files in a removed folder go one by one, from the last name to the first."
fn Model.empty(edit self, folder: Int) {
  held = @files.keys().filter(name => name.folder == folder)
  for name in reverse held.sorted_by(name => name.text[..]) { @remove(name) }
}

// The volume has accepted the step.
fn Model.follow(edit self, step: Step) {
  match step {
    :write(path, _) => {
      name = @name(path)
      if not @files.has(name) { @take_name(@tick(), name) }
      @written.add(@files[name])
    }
    :make_folders(path) => if not @folders.has(path) { @folders[path] = @tick() }
    :move(from, to) => if from != to {
      if @folders.swap_remove(from) is some(folder) {
        @folders[to] = folder
      } else {
        @move(@name(from), @name(to))
      }
    }
    :remove(path) | :remove_all(path) => if @folders.swap_remove(path) is some(folder) {
      @empty(folder)
    } else {
      @remove(@name(path))
    }
  }
}

fn Model.paths(self) -> Map<Text, File> {
  var paths = Map<Text, File>()
  for folder, id in @folders {
    for name, file in @files {
      if name.folder == id { paths["{folder}/{name.text}".trim_prefix("/")] = file }
    }
  }

  paths
}

// What a poll should say, in any order.
fn Model.expected(self) -> List<Text> {
  paths = @paths()
  var said = @folders.keys().filter(path => path != "").map(path => "created {path}/")
  var gone = old_paths.filter(path => not paths.has(path))
  for path, file in paths {
    was_at = old_paths.get(file)
    if old_paths.has(path) {
      // NOTES.md: "A file that ends up where another was at the cursor is an edit there."
      if was_at != path or @written.has(file) { said.push("edited {path}") }
    } else if was_at is some(from) and gone.find(from) is some(at) {
      said.push("moved {gone.remove(at)} -> {path}")
      if @written.has(file) { said.push("edited {path}") }
    } else {
      said.push("created {path}")
    }
  }

  said + gone.map(path => "deleted {path}")
}

type Both { volume: Volume, cursor: Cursor, model: Model, history: List<Step> = [] }

fn Both.new() -> Both {
  var volume = Volume.new(2048), model = Model {}
  for file, path in old_paths {
    volume.write(path, "")
    model.files[model.name(path)] = file
  }

  Both { cursor: volume.cursor(), volume, model }
}

fn Both.perform(edit self, step: Step) -> Bool {
  if not perform(edit @volume, step) { return false }
  @model.follow(step)
  @history.push(step)
  true
}

fn Both.compare(self) {
  said = described(polled(@volume, @cursor)).sorted()
  expected = @model.expected().sorted()
  if said != expected { Log.line("after {@history}") }
  expect said == expected
}

// A file at an old path is an edit whoever it is, so this also asks with every file at a new one.
fn Both.compare_fully(self) {
  @compare()
  var renamed = copy self
  for path, file in @model.paths() { expect renamed.perform(:move(path, "file {file}")) }
  renamed.compare()
}

fn any_step(edit rng: Rng, paths: [Text], present: [Text]) -> Step {
  (path, file) = (paths[rng.below(paths.size)], rng.choice(present) else "")
  (folder, other) = if rng.chance(0.5) { ("d", "e") } else { ("e", "d") }
  match rng.below(40) {
    0..=11 => :write(path, "")
    12..=27 => :move(file, path)
    28..=33 => :remove(file)
    34..=35 => :make_folders(folder)
    36 => :move(folder, other)
    else => :remove(folder)
  }
}

test "saves follow the model in long histories that reuse names" (seed: Int) {
  var rng = random.new(seed)
  all: List<Text> = ["1", "2", "3", "4", "d/1", "5", "e/1", "6", "d/2", "7", "8", "9"]
  for _ in 0..10 {
    var both = Both.new()
    paths = all[..rng.between(3, all.size)]
    for _ in 0..40 {
      if both.perform(any_step(edit rng, paths, both.model.paths().keys())) { both.compare_fully() }

      // A folder that's made at once gets the number of the one that it replaces.
      if rng.chance(0.3) {
        _ = both.perform(:remove("d"))
        _ = both.perform(:make_folders("d"))
      }
    }
  }
}

test "saves follow the model when a folder goes, however it was filled or mounted" (seed: Int) {
  var rng = random.new(seed)
  paths: List<Text> = ["1", "2", "d/1", "d/2", "d/3", "d/4"]
  for _ in 0..5 {
    var both = Both.new()
    expect both.perform(:make_folders("d"))
    for _ in 0..20 {
      // Steps mostly go to free names, so that the old files last until they meet in the folder.
      present = both.model.paths().keys()
      targets = paths.filter(path => not present.has(path) or rng.chance(0.2)) + ["3"]
      _ = both.perform(any_step(edit rng, targets, present))
      if rng.chance(0.1) { both.volume = Volume.from_image(both.volume.to_image()) }

      var wiped = copy both
      if wiped.perform(:remove_all("d")) { wiped.compare_fully() }
    }
  }
}

test "saves follow the model when files that traded many names go, and come back" (seed: Int) {
  var rng = random.new(seed)
  paths = List.filled_by(9, n => "{n + 1}")
  for _ in 0..20 {
    var both = Both.new()
    for path in paths[2..rng.between(4, 5)] { expect both.perform(:write(path, "")) }
    for _ in 0..3 {
      for _ in 0..rng.below(12) {
        present = both.model.paths().keys()
        free = paths.filter(path => not present.has(path))
        expect both.perform(:move(present[rng.below(present.size)], free[rng.below(free.size)]))
      }

      gone = rng.sample(both.model.paths().keys(), rng.between(2, 4))
      for path in gone { expect both.perform(:remove(path)) }
      for path in gone { expect both.perform(:write(path, "")) }
    }

    for path in rng.sample(both.model.paths().keys(), 3) {
      expect both.perform(:remove(path))
      both.compare_fully()
    }
  }
}

test "saves follow the model when the last name that a file took turns out to be temporary" {
  var both = Both.new()
  save: List<Step> = [:write("t", ""), :move("1", "aside"), :move("t", "1"), :move("1", "saved")]
  taker: List<Step> = [:write("1", ""), :move("1", "t")]
  again: List<Step> = [:remove("t"), :remove("saved"), :write("t", ""), :write("saved", "")]
  for step in save + taker + again.repeat(each(0..3)) + [:remove("aside"), :remove("saved")] {
    expect both.perform(step)
    both.compare_fully()
  }
}

// Checks each history of up to `depth` more steps, and returns how many there were.
fn explore(both: Both, depth: Int) -> Int {
  both.compare_fully()
  if depth == 0 { return 1 }

  present = both.model.paths().keys()
  var steps = present.map(path => Step.remove(path)), count = 1
  for path in ["1", "2", "3"] {
    if not present.has(path) { steps.push(:write(path, "")) }
    for from in present {
      if from != path { steps.push(:move(from, path)) }
    }
  }

  for step in steps {
    var next = copy both
    expect next.perform(step)
    count += explore(next, depth - 1)
  }

  count
}

test "saves follow the model in every history of up to six steps on three names" {
  set_time_limit(120s)
  expect explore(Both.new(), 6) > 10_000
}
