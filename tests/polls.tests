// Checks polls against whole listings, after random histories and after all short ones.
import random { Rng }
import whatchanged { Change, Entry, Listing, Patterns, Snapshot, Volume }
import ./patterns_in_words { random_patterns }
import ./polling { described, exact_changes, polled }
import ./steps { Step, perform, random_path, random_step }

// Where an old path ends up: the change to the nearest path at or above it decides.
fn destination(path: Str, changes: [Change]) -> Text? {
  for end in reverse 1..=path.size {
    if end < path.size and path[end] != '/' { continue }
    for change in changes {
      if change is :deleted(gone) and gone == path[..end] { return none }
      if change is :moved(from, to) and from == path[..end] { return "{to}{path[end..]}" }
    }
  }

  path
}

// Applies changes the slow way, and expects that each of them is needed.
fn plainly_applied(before: Listing, changes: [Change]) -> Map<Text, Entry> {
  var after = Map<Text, Entry>()
  for (path, entry) in before.pairs() {
    if destination(path, changes) is some(to) { expect after.put(to, entry) is none }
  }

  for index, change in changes {
    others = changes[..index].list() + changes[index + 1..].list()
    match change {
      :deleted(path) => expect before.has(path) and destination(path, others) is not none
      :moved(from, to) => expect before.has(from) and destination(from, others) != to
      :created(path, entry) => expect after.put(path, entry) is none
      :edited(path, stamp) =>
        expect after.put(path, :file(stamp)) is some(:file(was)) and was != stamp
    }
  }

  after
}

// Polls a folder that was scanned earlier, and checks all that the poll says.
fn check_poll(volume: Volume, folder: Str, seen: Snapshot, ignoring: Patterns) {
  changes = exact_changes(volume, seen, folder, ignoring)
  now = volume.scan(folder, ignoring)
  plain = plainly_applied(seen.listing, changes)
  expect plain.size == now.listing.size
    and now.listing.iter().all((path, e) => plain.get(path) == e)

  // Unless a folder has moved, a path that had a file and still has one is at most edited.
  if changes.any(c => c is :moved(from, _) and seen.listing.get(from) == :folder) { return }
  for (path, entry) in seen.listing.pairs() {
    if entry is :file(_) and now.listing.get(path) is some(:file(stamp)) {
      expect destination(path, changes) == path
      expect changes.has(:edited(path, stamp)) == (entry != :file(stamp))
    }
  }
}

fn all_paths(volume: Volume) -> List<Text> { volume.scan("").listing.keys() }

test "every earlier cursor gets exact changes, or a rescan once it's overwritten" (seed: Int) {
  (mounts, ignores) = (each(false, true), each(false, true))
  var rng = random.new(seed), watches = List<(Text, Snapshot)>()
  var volume = Volume.new(rng.between(1, 400))
  ignoring = Patterns.parse(if ignores { random_patterns(edit rng).join("\n") } else { "" })
  for _ in 0..50 {
    paths = all_paths(volume)
    if rng.chance(0.2) {
      folder = if rng.chance(0.2) { "" } else { random_path(edit rng, paths) }
      watches.push((folder, volume.scan(folder, ignoring)))
    }

    // No proof follows a cursor's records across a mount.
    if mounts and rng.chance(0.1) { volume = Volume.from_image(volume.to_image()) }
    _ = perform(edit volume, random_step(edit rng, paths))
    for (folder, seen) in watches {
      if volume.cursor().position - seen.cursor.position > volume.capacity() {
        expect volume.changes_since(seen.cursor, folder) == :rescan(:overwritten)
      } else {
        check_poll(volume, folder, seen, ignoring)
      }
    }
  }
}

test "a listing keeps each path's folder, whichever polls are skipped or repeated" (seed: Int) {
  var rng = random.new(seed), volume = Volume.new(1 << 14)
  var listings = List<Listing>(), polls = List<List<Change>>()
  for _ in 0..30 {
    seen = volume.scan("")
    for _ in 0..rng.between(1, 4) {
      _ = perform(edit volume, random_step(edit rng, all_paths(volume)))
    }

    listings.push(seen.listing)
    polls.push(polled(volume, seen.cursor))
  }

  for before in listings {
    for changes in polls {
      var listing = copy before
      whatchanged.apply(edit listing, changes) catch _ { expect listing == before }
      for path in listing.keys() {
        if path.cut_last('/') is (folder, some(_)) { expect listing.get(folder) == :folder }
      }
    }
  }
}

fn fill(edit volume: Volume, edit rng: Rng, folder: Str, depth: Int) {
  volume.make_folders(folder)
  for name in ["a", "a-", "b"] {
    if rng.chance(0.2) { continue }
    if depth > 0 and rng.chance(0.7) {
      fill(edit volume, edit rng, "{folder}/{name}", depth - 1)
    } else {
      volume.write("{folder}/{name}", "")
    }
  }
}

test "any patterns get exact changes when folders that are full of files move" (seed: Int) {
  var rng = random.new(seed), earlier = Volume.new(1 << 14)
  fill(edit earlier, edit rng, "", 4)
  var volume = copy earlier
  for _ in 0..15 {
    paths = all_paths(volume).filter(path => path.count("/") <= rng.below(4))
    if not perform(edit volume, random_step(edit rng, paths)) { continue }
    for _ in 0..15 {
      folder = if rng.chance(0.7) { "" } else { random_path(edit rng, paths) }
      ignoring = Patterns.parse(random_patterns(edit rng).join("\n"))
      check_poll(volume, folder, earlier.scan(folder, ignoring), ignoring)
    }
  }
}

test "files that come and go between polls make no difference to the report" (seed: Int) {
  var rng = random.new(seed), quiet = Volume.new(1 << 14)
  for _ in 0..20 {
    _ = perform(edit quiet, random_step(edit rng, all_paths(quiet)))
  }

  folder = if rng.chance(0.5) { "" } else { random_path(edit rng, all_paths(quiet)) }
  cursor = quiet.cursor()

  var noisy = copy quiet
  for _ in 0..20 {
    // The temporary file lives through one step, which may move or delete its folder.
    paths = all_paths(quiet)
    step = random_step(edit rng, paths)
    _ = perform(edit noisy, :write("{rng.choice(paths) else ""}/temporary", ""))
    was_done = perform(edit quiet, step)
    was_done_too = perform(edit noisy, step)
    for path in all_paths(noisy) {
      if path.ends_with("temporary") { noisy.remove(path) }
    }

    // It may also have kept a folder from being empty.
    if was_done and not was_done_too { expect perform(edit noisy, step) }
    expect described(polled(noisy, cursor, folder)) == described(polled(quiet, cursor, folder))
  }
}

const small_world: List<Text> = ["a", "b", "a/a", "a/b", "b/a", "a/a/a"]
const watched: List<Text> = ["", "a", "a/a"]

fn small_steps() -> List<Step> {
  var steps = List<Step>()
  for path in small_world {
    steps.extend([:write(path, ""), :make_folders(path), :remove_all(path)])
    for to in small_world { steps.push(:move(path, to)) }
  }

  steps
}

// Checks each history of up to `depth` more steps, and returns how many there were.
fn explore(
  volume: Volume,
  steps: [Step],
  scans: [Snapshot],
  ignoring: Patterns,
  depth: Int,
) -> Int {
  for index, folder in watched { check_poll(volume, folder, scans[index], ignoring) }
  if depth == 0 { return 1 }

  var count = 1
  for step in steps {
    var next = copy volume
    if perform(edit next, step) and next.cursor() != volume.cursor() {
      count += explore(next, steps, scans, ignoring, depth - 1)
    }
  }

  count
}

test "every history of up to four steps in a small tree gets exact changes" {
  set_time_limit(120s)
  var volume = Volume.new(256)
  volume.make_folders("a/a")
  volume.write("a/a/a", "")
  volume.write("a/b", "")
  ignoring = Patterns.parse(each("", "b/", "/a/b\nb/**/a\n!b/a/"))
  scans = watched.map(folder => volume.scan(folder, ignoring))
  expect explore(volume, small_steps(), scans, ignoring, 4) > 10_000
}
