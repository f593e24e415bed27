// Takes two volumes through one random history. Files are written directly on one, and saved as an
// editor would on the other, and no poll may tell them apart.
import random { Rng }
import whatchanged { Patterns, Volume }
import ./patterns_in_words { random_patterns }
import ./polling { described, no_patterns, polled }
import ./steps { Step, perform, random_step }

type Way = move_over | aside_and_write | aside_and_move | remove_and_write | remove_and_move

fn Way.steps(self, path: Str, contents: Str, temporary: Str, aside: Str) -> List<Step> {
  match self {
    :move_over => [:write(temporary, contents), :move(temporary, path)]
    :aside_and_write => [:move(path, aside), :write(path, contents), :remove(aside)]
    :aside_and_move => [
      :write(temporary, contents),
      :move(path, aside),
      :move(temporary, path),
      :remove(aside),
    ]
    :remove_and_write => [:remove(path), :write(path, contents)]
    :remove_and_move => [:write(temporary, contents), :remove(path), :move(temporary, path)]
  }
}

type Twins { direct: Volume, saved: Volume }

fn Twins.new() -> Twins {
  Twins { direct: Volume.new(1 << 14), saved: Volume.new(1 << 14) }
}

fn Twins.paths(self) -> List<Text> { @direct.scan("").listing.keys() }

fn Twins.is_file(self, path: Str) -> Bool { @direct.entry(path) is some(:file(_)) }

fn Twins.random_folder(self, edit rng: Rng) -> Text {
  if rng.chance(0.5) { return "" }
  rng.choice(@paths().filter(path => not @is_file(path))) else ""
}

fn Twins.perform(edit self, step: Step) {
  expect perform(edit @direct, step) == perform(edit @saved, step)
}

// Writes some file again with the same contents. All saves share two names, in any folder, and what
// one uses for its temporary file another may use for the file that it moves aside.
fn Twins.save_any(edit self, edit rng: Rng, ways: [Way]) {
  path = rng.choice(@paths().filter(path => @is_file(path))) else return
  contents = @direct.read(path).utf8_lossy()
  @direct.write(path, contents)

  spare = rng.sample([0, 1], 2).map(n => "{@random_folder(edit rng)}/spare{n}")
  for step in ways[rng.below(ways.size)].steps(path, contents, spare[0], spare[1]) {
    expect perform(edit @saved, step)
  }
}

// Both have to say the same, except for the revisions in their stamps.
fn Twins.expect_same_polls(self, earlier: Twins, folder: Str, ignoring: Patterns) {
  expect described(polled(@saved, earlier.saved.cursor(), folder, ignoring))
    == described(polled(@direct, earlier.direct.cursor(), folder, ignoring))
}

// A test runs with no patterns, and then with some that ignore one or both of the spare names.
fn each_patterns(seed: Int) -> Patterns {
  var rng = random.new(seed)
  lines = random_patterns(edit rng) + ["*.?[0-2]", "spare{["0", "?"][rng.below(2)]}"]
  Patterns.parse(each("", lines.join("\n")))
}

// A random step that gives a file a name that none has had, and contents that no other has.
fn Twins.step_to_new_name(self, edit rng: Rng, turn: Int) -> Step {
  step = random_step(edit rng, @paths())
  match step {
    :write(path, _) => :write("{path}.{turn}", "{turn}")
    :move(from, to) if @is_file(from) => :move(from, "{to}.{turn}")
    else => step
  }
}

test "a save reads as a direct write, and a move is always of the same file" (seed: Int) {
  var rng = random.new(seed), twins = Twins.new()
  for turn in 0..20 { twins.perform(twins.step_to_new_name(edit rng, turn)) }
  earlier = copy twins
  folder = twins.random_folder(edit rng)
  ignoring = each_patterns(seed)

  for turn in 20..60 {
    twins.perform(twins.step_to_new_name(edit rng, turn))
    while rng.chance(0.5) { twins.save_any(edit rng, Way.all) }
    twins.expect_same_polls(earlier, folder, ignoring)

    for change in polled(twins.saved, earlier.saved.cursor()) {
      if change is :moved(from, to) and earlier.is_file(from) {
        expect twins.saved.read(to) == earlier.saved.read(from)
      }
    }
  }
}

// Once names are reused, a removal may just as well be the end of a save that moved the file aside.
// So the ways that begin with one are left to the test above.
test "a save that doesn't begin by removing reads as a direct write, whoever reuses names" (
  seed: Int,
) {
  var rng = random.new(seed), twins = Twins.new()
  for _ in 0..20 { twins.perform(random_step(edit rng, twins.paths())) }
  earlier = copy twins
  folder = twins.random_folder(edit rng)
  ignoring = each_patterns(seed)

  for _ in 0..40 {
    twins.perform(random_step(edit rng, twins.paths()))
    while rng.chance(0.5) {
      twins.save_any(edit rng, [:move_over, :aside_and_write, :aside_and_move])
    }

    twins.expect_same_polls(earlier, folder, ignoring)
  }
}

// What rule 4's exception goes by, in a history where no folder moves. A saved file isn't new.
type Names { left: Set<Text> = Set(), of_new_files: Set<Text> = Set() }

// Notes a step, unless it would have a new file take a name that another has left or has now.
fn Names.admit(edit self, step: Step, files: [Text]) -> Bool {
  match step {
    :write(path, _) if not files.has(path) => {
      if @left.has(path) { return false }
      @of_new_files.add(path)
    }
    :move(from, to) => {
      is_new = @of_new_files.has(from)
      if not files.has(from) or (is_new and (@left.has(to) or files.has(to))) { return false }
      @left.add(from)
      if is_new { @of_new_files.add(to) } else { @of_new_files.swap_remove(to) }
    }
    :remove(path) if files.has(path) => @left.add(path)
    else => {}
  }

  true
}

test "any save reads as a direct write, unless a new file takes a name that another has left" (
  seed: Int,
) {
  var rng = random.new(seed), twins = Twins.new(), names = Names {}
  for n in 0..6 { twins.perform(:write("{n}", "")) }
  earlier = copy twins

  for turn in 0..20 {
    path = rng.choice(twins.paths()) else return
    others = List.filled_by(12, n => "{n}").filter(name => name != path)
    twins.direct.write(path, "")
    for part in Way.all[rng.below(Way.all.size)].steps(path, "", "new{turn}", "old{turn}") {
      expect perform(edit twins.saved, part)

      // Other files come, go and trade names in the middle of the save.
      pair = rng.sample(others, 2)
      step: Step = match rng.below(8) {
        0 => :remove(pair[0])
        1..=2 => :write(pair[0], "")
        else => :move(pair[0], pair[1])
      }

      if names.admit(step, twins.paths()) { twins.perform(step) }
    }

    twins.expect_same_polls(earlier, "", no_patterns)
  }
}
