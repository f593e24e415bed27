// What polls say when the change record is given a new size.
import codec
import random
import whatchanged { Cursor, Patterns, Volume }
import ./patterns_in_words { random_patterns }
import ./polling { answer }
import ./steps { perform, random_capacity, random_path, random_step }

fn app_volume(capacity: Int) -> Volume {
  var volume = Volume.new(capacity)
  volume.make_folders("app")
  volume.write("app/a.js", "")
  volume
}

fn write_the_thousand(edit volume: Volume) {
  for n in 0..1000 { volume.write("app/f{n}.js", "") }
}

// The answer for a tool that wrote a.js and then the thousand.
fn thousand_and_edit() -> Text {
  List.filled_by(1000, n => "created f{n}.js").sorted().join(", ") + ", edited a.js"
}

test "a larger size saves a rescan" {
  var volume = app_volume(1024)
  seen = volume.scan("app")
  volume.write("app/a.js", "")
  var unchanged = copy volume
  volume.set_capacity(65_536)
  write_the_thousand(edit volume)
  write_the_thousand(edit unchanged)

  expect volume.capacity() == 65_536
  expect answer(volume, seen, "app") == thousand_and_edit()
  expect unchanged.changes_since(seen.cursor, "app") == :rescan(:overwritten)
}

test "a save is followed across a change of size, in an area that has wrapped" {
  var volume = app_volume(1024)
  for _ in 0..1000 { volume.write("app/a.js", "") }
  seen = volume.scan("app")
  volume.move("app/a.js", "app/b.js")
  volume.write("app/b.tmp", "")
  volume.set_capacity(each(4096, 200, 1024))
  volume.move("app/b.tmp", "app/b.js")
  volume.write("app/c.js", "")
  expect answer(volume, seen, "app") == "moved a.js -> b.js, created c.js, edited b.js"
}

test "a smaller size only loses the cursors that it doesn't reach" {
  var volume = app_volume(65_536)
  first = volume.scan("app")
  write_the_thousand(edit volume)
  second = volume.scan("app")
  volume.write("app/a.js", "")
  volume.set_capacity(1024)
  expect volume.changes_since(first.cursor, "app") == :rescan(:overwritten)
  expect answer(volume, second, "app") == "edited a.js"
}

test "a smaller size reaches back exactly that many bytes" {
  var volume = app_volume(65_536)
  seen = volume.scan("app")
  for _ in 0..100 { volume.write("app/a.js", "") }
  expect volume.cursor().position - seen.cursor.position == 700

  capacity = each(700, 699)
  volume.set_capacity(capacity)
  if capacity == 700 {
    expect answer(volume, seen, "app") == "edited a.js"
  } else {
    expect volume.changes_since(seen.cursor, "app") == :rescan(:overwritten)
  }
}

test "a change of size records nothing, even down to one byte" {
  var volume = app_volume(1024)
  seen = volume.scan("app")
  volume.set_capacity(1)
  expect volume.cursor() == seen.cursor and volume.scan("app") == seen
  expect volume.changes_since(seen.cursor, "app") == :changes([], seen.cursor)
  volume.write("app/a.js", "")
  expect volume.changes_since(seen.cursor, "app") == :rescan(:overwritten)
}

test "an image has the size that its volume had" {
  var volume = app_volume(1024)
  seen = volume.scan("app")
  volume.write("app/a.js", "")
  before = Volume.from_image(volume.to_image())
  volume.set_capacity(65_536)
  var after = Volume.from_image(volume.to_image())
  write_the_thousand(edit after)

  expect after.capacity() == 65_536 and answer(after, seen, "app") == thousand_and_edit()
  expect before.capacity() == 1024 and answer(before, seen, "app") == "edited a.js"
}

test "an install that's ignored fits in a larger record" {
  set_time_limit(120s)
  var volume = app_volume(1 << 20)
  ignoring = Patterns.parse("node_modules/")
  seen = volume.scan("app", ignoring)
  volume.write("app/a.js", "")
  volume.set_capacity(8 << 20)
  volume.make_folders("app/node_modules")
  for n in 0..75_000 { volume.write("app/node_modules/m{n}.js", "") }

  expect volume.cursor().position - seen.cursor.position > 1 << 20
  expect answer(volume, seen, "app", ignoring) == "edited a.js"
}

test "what writes or a smaller size have overwritten stays so in a larger record, and its image" {
  var volume = app_volume(each(700, 65_536))
  lost = volume.scan("app")
  volume.write("app/a.js", "")
  kept = volume.scan("app")
  for _ in 0..100 { volume.write("app/a.js", "") }
  volume.set_capacity(700)
  volume.set_capacity(65_536)
  if each(false, true) { volume = Volume.from_image(volume.to_image()) }

  expect volume.changes_since(lost.cursor, "app") == :rescan(:overwritten)
  write_the_thousand(edit volume)
  expect volume.changes_since(lost.cursor, "app") == :rescan(:overwritten)
  expect answer(volume, kept, "app") == thousand_and_edit()
}

test "an image has the newer format from when a full record grows until it fills again" {
  var volume = Volume.new(20)
  for _ in 0..4 { volume.write("a", "") }
  expect volume.to_image().starts_with("WCV1")
  volume.set_capacity(40)
  for _ in 0..3 {
    expect volume.to_image().starts_with("WCV2")
    volume.write("a", "")
  }

  expect volume.to_image().starts_with("WCV1")
}

test "an image from before sizes could change keeps its cursors, and takes a new size" {
  // Its area has 20 bytes. The file a was written four times, and then b was.
  hex = "574356312d5b0a5d19c695efc51402020100055dcc020002000162020200055dcc02020000010001612100"
    + "010001622d0007a6819b"
  image = codec.from_hex(hex) else panic("hex")
  lost = Cursor.parse("19-9a89d7c11ea39c15") else panic("a cursor's text")
  kept = Cursor.parse("26-04f3f069a1473525") else panic("a cursor's text")
  var volume = Volume.from_image(image)
  expect volume.capacity() == 20 and volume.to_image() == image

  volume.set_capacity(each(20, 19, 1024))
  expect volume.changes_since(lost, "") == :rescan(:overwritten)
  expect volume.changes_since(kept, "") is :changes([:created("b", _), :edited("a", _)], _)
}

// A cursor is lost once there has been a moment when the size didn't reach it.
type Watch { folder: Text, cursor: Cursor, is_lost: Bool = false }

test "a cursor that the size has always reached gets what an ample record gives" (seed: Int) {
  (mounts, ignores) = (each(false, true), each(false, true))
  var rng = random.new(seed), watches = List<Watch>()
  var capacity = random_capacity(edit rng)
  var volume = Volume.new(capacity), ample = Volume.new(1 << 15)
  ignoring = Patterns.parse(if ignores { random_patterns(edit rng).join("\n") } else { "" })
  for _ in 0..60 {
    paths = ample.scan("").listing.keys()
    if rng.chance(0.2) {
      folder = if rng.chance(0.5) { "" } else { random_path(edit rng, paths) }
      watches.push(Watch { folder, cursor: volume.cursor() })
    }

    if rng.chance(0.25) {
      capacity = random_capacity(edit rng)

      // Half of the sizes are within a byte of some cursor.
      if rng.chance(0.5) and rng.choice(watches) is some(watch) {
        capacity = max(1, ample.cursor().position - watch.cursor.position + rng.between(-1, 1))
      }

      volume.set_capacity(capacity)
    } else {
      step = random_step(edit rng, paths)
      expect perform(edit volume, step) == perform(edit ample, step)
    }

    // Both are mounted, since that changes which numbers new files get, and so the digests.
    if mounts and rng.chance(0.1) {
      (volume, ample) = (Volume.from_image(volume.to_image()), Volume.from_image(ample.to_image()))
    }

    expect volume.capacity() == capacity and volume.scan("") == ample.scan("")
    for edit watch in watches {
      if ample.cursor().position - watch.cursor.position > capacity { watch.is_lost = true }
      poll = volume.changes_since(watch.cursor, watch.folder, ignoring)
      if watch.is_lost {
        expect poll == :rescan(:overwritten)
      } else {
        expect poll is :changes(_, _)
        expect poll == ample.changes_since(watch.cursor, watch.folder, ignoring)
      }
    }
  }
}
