// What a poll allocates is exactly repeatable, so it stands in for work here. test/scale.stet times
// polls on full-size trees.
import random
import sim
import tasks
import whatchanged { Poll, Volume }
import ./steps { Step, perform, random_step }

// The bytes that a poll of "app" allocates after the steps, if each folder has that many files.
fn poll_cost(files_per_folder: Int, steps: [Step]) -> Int {
  var volume = Volume.new(1024)
  folders: List<Text> = ["app", "app/src", "app/lib", "outside"]
  for folder in folders { volume.make_folders(folder) }

  // In this order, what the steps name has numbers of the same length in both trees, and so the
  // records are the same size.
  for n in 0..files_per_folder {
    for folder in folders { volume.write("{folder}/{n}", "") }
  }

  // Records are copied if they wrap around the area's end. Mounting starts both areas afresh.
  volume = Volume.from_image(volume.to_image())
  cursor = volume.cursor()
  for step in steps { expect perform(edit volume, step) }
  var poll: Poll? = none
  cost = sim.bytes_allocated(() => { poll = volume.changes_since(cursor, "app") })
  expect poll is some(:changes(_, _))
  cost
}

test "a poll allocates no more on a large tree than on a small one" {
  steps: List<Step> = each(
    [],
    [:write("app/src/0", "")],
    [:write("app/src/tmp", ""), :move("app/src/tmp", "app/src/0")],
    [:move("app/src/0", "app/x"), :write("outside/tmp", ""), :move("outside/tmp", "app/x")],
    [:move("app/src", "app/lib/src"), :remove("app/lib/src/0")],
    [:move("app/src", "outside/src")],
    [:move("app/src", "app/old"), :make_folders("app/src")],
    [:move("app/src", "app/x"), :move("app/lib", "app/src"), :move("app/x", "app/lib")],
    [:move("app", "away"), :move("away", "app")],
    [:move("outside", "elsewhere")],
  )

  expect poll_cost(2000, steps) == poll_cost(200, steps)
}

test "changes elsewhere on the volume aren't folded at all" {
  steps: List<Step> = [:write("outside/new", ""), :remove("outside/0"), :move("outside", "far")]
  expect poll_cost(200, steps) == poll_cost(200, [])
}

// The bytes that a poll allocates for each round, after an old file and a new one have swapped
// names in each of that many rounds, and then the steps have been taken as often.
fn cost_per_round(rounds: Int, steps: [Step]) -> Int {
  var volume = Volume.new(1 << 17)
  for path in ["a", "gone"] { volume.write(path, "") }
  cursor = volume.cursor()
  volume.remove("gone")
  volume.write("b", "")
  trade: List<Step> = [:move("a", "t"), :move("b", "a"), :move("t", "b")]
  for step in trade.repeat(rounds) + steps.repeat(rounds) { expect perform(edit volume, step) }
  sim.bytes_allocated(() => { _ = volume.changes_since(cursor, "") }) / rounds
}

test "files that have often traded names are no more work to follow through a save" {
  steps: List<Step> = each(
    [:remove("b"), :remove("a"), :write("a", ""), :write("b", "")],
    [:write("c", ""), :move("b", "c"), :move("c", "b")],
  )

  expect cost_per_round(1000, steps) < 2 * cost_per_round(100, steps)
}

// A hundred volumes with areas of 1 KiB have to fit in 2 MiB, after steps that leave them empty.
fn expect_no_room_taken(steps: [Step]) {
  tasks.isolated(limits: tasks.Limits { memory: 2 << 20 }, () => {
    var volumes = List.filled(100, Volume.new(1024))
    for edit volume in volumes {
      for step in steps { _ = perform(edit volume, step) }
    }

    expect volumes.all(volume => volume.scan("").listing.is_empty())
  })
}

test "a record that's larger than the area leaves no room taken" {
  name = "x".repeat(each(1, 100_000))
  expect_no_room_taken([:write(name, ""), :remove(name)])
}

test "an area that has been made smaller gives back its room" {
  tasks.isolated(limits: tasks.Limits { memory: 2 << 20 }, () => {
    var volumes = List.filled(100, Volume.new(1024))
    for edit volume in volumes {
      volume.set_capacity(100_000)
      volume.set_capacity(1024)
    }

    expect volumes.all(volume => volume.capacity() == 1024)
  })
}

test "a history that ends with no files leaves no room taken, with names of any size" (seed: Int) {
  var rng = random.new(seed), steps: List<Step> = [:make_folders("a")]
  paths = List.filled_by(3, _ => "a/{"x".repeat(1 << rng.below(16))}")
  for _ in 0..10 { steps.push(random_step(edit rng, paths)) }

  var volume = Volume.new(1)
  for step in steps { _ = perform(edit volume, step) }
  expect_no_room_taken(steps + volume.scan("").listing.keys().map(path => Step.remove_all(path)))
}
