// Takes the volume and its plain version through the same calls. Every answer has to be the same,
// down to the revisions, the cursors and the bytes of an image.
import crc
import random { Rng }
import whatchanged { Change, Cursor, Entry, Listing, Mismatch, Refused, Stamp, Volume }
import ./plain/listing as plain_listing
import ./plain/volume as plain
import ./steps { Step, random_capacity, random_path, random_step }

type Watch { folder: Text, cursor: Cursor, listing: Listing }

type Both { fast: Volume, slow: plain.Volume, watches: List<Watch> = [] }

fn Both.new(capacity: Int) -> Both {
  Both { fast: Volume.new(capacity), slow: plain.Volume.new(capacity) }
}

fn refusal(call: fn() fails Refused) -> Refused? {
  call() catch refused { return refused }
  none
}

fn Both.perform(edit self, step: Step) {
  fast = refusal(() => match step {
    :write(path, contents) => @fast.write(path, contents)
    :make_folders(path) => @fast.make_folders(path)
    :move(from, to) => @fast.move(from, to)
    :remove(path) => @fast.remove(path)
    :remove_all(path) => @fast.remove_all(path)
  })

  slow = refusal(() => match step {
    :write(path, contents) => @slow.write(path, contents)
    :make_folders(path) => @slow.make_folders(path)
    :move(from, to) => @slow.move(from, to)
    :remove(path) => @slow.remove(path)
    :remove_all(path) => @slow.remove_all(path)
  })

  expect fast == slow and @fast.cursor() == @slow.cursor()
}

fn Both.set_capacity(edit self, capacity: Int) {
  @fast.set_capacity(capacity)
  @slow.set_capacity(capacity)
  expect @fast.to_image() == @slow.to_image()
}

fn Both.paths(self) -> List<Text> { @slow.scan("").listing.keys() }

fn Both.watch(edit self, folder: Str) {
  seen = @fast.scan(folder) catch refused {
    expect @slow.scan(folder) fails refused
    return
  }

  expect seen == @slow.scan(folder)
  @watches.push(Watch { folder, cursor: seen.cursor, listing: seen.listing })
}

fn Both.compare_polls(self) {
  for watch in @watches {
    poll = @fast.changes_since(watch.cursor, watch.folder)
    expect poll == @slow.changes_since(watch.cursor, watch.folder)
    if poll is :changes(changes, _) { expect compare_applying(watch.listing, changes) is none }
  }
}

fn Both.compare_lookups(self, path: Str) {
  var fast: (Entry?, List<u8>) = (none, []), slow: (Entry?, List<u8>) = (none, [])
  expect refusal(() => { fast.0 = @fast.entry(path) })
    == refusal(() => { slow.0 = @slow.entry(path) })
  expect refusal(() => { fast.1 = @fast.read(path) })
    == refusal(() => { slow.1 = @slow.read(path) })
  expect fast == slow
}

fn Both.restart(edit self) {
  image = @slow.to_image()
  expect @fast.to_image() == image
  @fast = Volume.from_image(image)
  @slow = plain.Volume.from_image(image)
}

fn mismatch(call: fn() fails Mismatch) -> Mismatch? {
  call() catch found { return found }
  none
}

fn compare_applying(listing: Listing, changes: [Change]) -> Mismatch? {
  var fast = copy listing, slow = copy listing
  found = mismatch(() => whatchanged.apply(edit fast, changes))
  expect found == mismatch(() => plain_listing.apply(edit slow, changes))
  expect fast == slow
  found
}

// Spells the path in another way, or spoils it.
fn respelled(edit rng: Rng, path: Str) -> Text {
  match rng.below(24) {
    0 => "/{path}"
    1 => "{path}/"
    2 => "{path}/."
    3 => "./{path.replace("/", "//")}"
    4 => "{path}/.."
    5 => "{path}/../a"
    6 => "missing/{path}/../a"
    7 => ""
    else => path
  }
}

fn respelled_step(edit rng: Rng, step: Step) -> Step {
  match step {
    :write(path, contents) => :write(respelled(edit rng, path), contents)
    :make_folders(path) => :make_folders(respelled(edit rng, path))
    :move(from, to) => :move(respelled(edit rng, from), respelled(edit rng, to))
    :remove(path) => :remove(respelled(edit rng, path))
    :remove_all(path) => :remove_all(respelled(edit rng, path))
  }
}

test "the plain volume agrees on histories in which a few names keep meeting" (seed: Int) {
  var rng = random.new(seed), both = Both.new(rng.between(1, 1500))
  resizes = each(false, true)
  for _ in 0..100 {
    paths = both.paths()
    if rng.chance(0.1) {
      both.watch(if rng.chance(0.2) { "" } else { random_path(edit rng, paths) })
    }

    if resizes and rng.chance(0.1) { both.set_capacity(random_capacity(edit rng)) }
    if rng.chance(0.02) { both.restart() }
    step = random_step(edit rng, paths)
    both.perform(respelled_step(edit rng, step))
    path = random_path(edit rng, paths)
    both.compare_lookups(respelled(edit rng, path))
    both.compare_polls()
  }

  both.restart()
}

test "the plain volume agrees on files that trade a few names, as saves do" (seed: Int) {
  var rng = random.new(seed), both = Both.new(4096)
  paths: List<Text> = ["a/1", "a/2", "a/3", "a/4", "b/1", "b/2", "1", "2"]
  for folder in ["a", "b"] { both.perform(:make_folders(folder)) }
  for turn in 0..120 {
    if turn % 12 == 11 {
      both.watch(if rng.chance(0.7) { "" } else { "a" })
    }

    if both.watches.size > 3 { both.watches.remove(0) }
    (path, other) = (paths[rng.below(paths.size)], paths[rng.below(paths.size)])
    both.perform(match rng.below(40) {
      0..=11 => :write(path, "")
      12..=27 => :move(path, other)
      28..=34 => :remove(path)
      35 => :remove_all("b")
      36 => if rng.chance(0.5) { :move("a", "b") } else { :move("b", "a") }
      else => :make_folders(if rng.chance(0.5) { "a" } else { "b" })
    })

    both.compare_polls()
  }
}

// Names of any length, which often begin alike, and have bytes on both sides of the slash.
fn odd_name(edit rng: Rng) -> Text {
  var name =
    "component-".repeat(15).first_bytes([0, 0, 0, 5, 7, 14, 20, 29, 126][rng.below(9)]).text()
  for _ in 0..rng.between(1, 3) { name.add(["\0", "-", ".", "0", "a", "é"][rng.below(6)]) }
  name
}

test "the plain volume agrees on bursts of changes to crowded folders with odd names" (seed: Int) {
  var rng = random.new(seed), both = Both.new(rng.between(1000, 20_000))
  var folders: List<Text> = ["top"], files: List<Text> = ["top/a"]
  both.perform(:make_folders("top"))
  for _ in 0..5 {
    both.watch(if rng.chance(0.5) { "top" } else { folders[rng.below(folders.size)] })
    for _ in 0..rng.below(150) {
      folder = copy folders[if rng.chance(0.5) { 0 } else { rng.below(folders.size) }]
      (fresh, file) = ("{folder}/{odd_name(edit rng)}", copy files[rng.below(files.size)])
      match rng.below(20) {
        0 => folders.push(fresh)
        1..=12 => files.push(fresh)
        else => {}
      }

      both.perform(match rng.below(20) {
        0..=2 => :make_folders(folders[folders.size - 1])
        3..=11 => :write(files[files.size - 1], "x".repeat(rng.below(40) * rng.below(40)))
        12..=14 => :write(file, "x".repeat(rng.below(40)))
        15..=16 => :move(file, files[files.size - 1])
        17..=18 => :remove(file)
        else => if folder == "top" { :remove(fresh) } else { :move(folder, fresh) }
      })
    }

    // A folder is wiped, and most of it is written again.
    if rng.chance(0.4) {
      wiped = folders[rng.below(folders.size)]
      both.perform(:remove_all(wiped))
      for folder in folders { both.perform(:make_folders(folder)) }
      for file in files {
        if file.starts_with(wiped) and rng.chance(0.8) { both.perform(:write(file, file)) }
      }
    }

    both.compare_polls()
    if rng.chance(0.3) { both.restart() }
  }

  both.watch("")
  both.restart()
}

fn any_entry(edit rng: Rng) -> Entry {
  if rng.chance(0.1) {
    :folder
  } else {
    :file(Stamp { size: 0, revision: rng.below(1000), checksum: 0 })
  }
}

test "the plain apply agrees on any changes to any listing, whether they fit or not" (seed: Int) {
  var rng = random.new(seed), listing = Listing.new(), paths = List<Text>()
  for _ in 0..30 {
    path = random_path(edit rng, paths)
    _ = listing.put(path, any_entry(edit rng))
    paths.push(path)
    changes = List.filled_by(rng.below(5), _ => {
      (present, other) = (paths[rng.below(paths.size)], random_path(edit rng, paths))
      change: Change = match rng.below(8) {
        0 => :deleted(present)
        1 => :moved(present, other)
        2 => :created(other, any_entry(edit rng))
        3 => :edited(other, Stamp { size: 1, revision: rng.below(9), checksum: 0 })
        else => :edited(present, Stamp { size: 2, revision: rng.below(9), checksum: 0 })
      }

      change
    })

    _ = compare_applying(listing, changes)
  }
}

test "the plain apply agrees on long lists, dense or sparse, with or without a misfit" (seed: Int) {
  var rng = random.new(seed), listing = Listing.new(), changes = List<Change>()
  stamp = Stamp { size: 0, revision: 0, checksum: 0 }
  for folder in 0..4 {
    _ = listing.put("{folder}", :folder)
    share = [0.01, 0.2, 1.0][rng.below(3)]
    fate = rng.below(6)
    if fate == 0 { changes.push(:deleted("{folder}")) }
    if fate == 1 { changes.push(:moved("{folder}", "{rng.below(5)}-{folder}")) }
    for n in 100..400 {
      path = "{folder}/{n}"
      _ = listing.put(path, :file(stamp))
      if fate < 2 or not rng.chance(share) { continue }
      changes.push(match fate {
        2 => :deleted(path)
        3 => :created("{path}x", any_entry(edit rng))
        else => :edited(path, Stamp { size: 1, revision: n, checksum: 0 })
      })
    }
  }

  if rng.chance(0.2) { rng.shuffle(edit changes) }
  expect compare_applying(listing, changes) is none

  path = "{rng.below(4)}/{rng.between(100, 399)}"
  misfits: List<Change> = [:created(path, :folder), :edited("{path}?", stamp), :deleted("{path}?")]
  changes.insert(rng.below(changes.size + 1), misfits[rng.below(3)])
  _ = compare_applying(listing, changes)
}

test "an image that's summed in many pieces is the plain volume's, and is refused if damaged" {
  var both = Both.new(150_000), rng = random.new(1)
  for n in 0..60 {
    both.perform(:write("{n}", "{n % 10}".repeat(rng.below(2) * 1500 + n * n)))
  }

  both.watch("")
  both.restart()
  both.restart()

  var image = both.fast.to_image()
  image[image.size / 8 * each(1, 4, 5, 7)] ^= 1
  expect Volume.from_image(image) fails :damaged
}

test "a creation that's listed already stops a long run of them, wherever it is" {
  var listing = Listing.new(), changes = List<Change>()
  for n in 100..400 { changes.push(:created("{n}", :folder)) }
  taken = each("100", "250", "399")
  for path in ["0", "150x", taken, "9"] {
    _ = listing.put(path, :file(Stamp { size: 0, revision: 0, checksum: 0 }))
  }

  expect compare_applying(listing, changes) == Mismatch { path: taken }
}

test "the plain apply agrees when a small folder leaves a large listing" {
  var listing = Listing.new()
  for n in 0..9000 { _ = listing.put("{n}", :folder) }
  for path in ["5/a", "5/a/b"] { _ = listing.put(path, :folder) }
  change: Change = each(:deleted("5"), :moved("5", "x"))
  expect compare_applying(listing, [change]) is none
}

test "an image that's altered, and given a good checksum, is refused or read alike" (seed: Int) {
  var rng = random.new(seed), both = Both.new(1)
  for _ in 0..20 { both.perform(random_step(edit rng, both.paths())) }
  both.set_capacity(each(1, 4))
  for _ in 0..30 {
    var image = both.slow.to_image()
    image.truncate(image.size - 4)
    bytes: [u8; 8] = [0, 1, 2, 3, '.', '/', 'a', 0x80]
    image[rng.between(4, image.size - 1)] = bytes[rng.below(bytes.size)]
    image.put_le32(crc.crc32(0, image))

    slow = plain.Volume.from_image(image) catch problem {
      expect Volume.from_image(image) fails problem
      continue
    }

    fast = Volume.from_image(image)
    expect fast.scan("") == slow.scan("") and fast.to_image() == slow.to_image()
  }
}
