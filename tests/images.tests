// Volumes that are saved and mounted again.
import codec
import crc
import random
import whatchanged { BadImage, Cursor, Stamp, Volume }
import ./polling { polled }
import ./steps { perform, random_step }

fn sample() -> Volume {
  var volume = Volume.new(32)
  volume.make_folders("src/lib")
  volume.write("gone", "")
  volume.write("src/lib/é", "contents")
  volume.remove("gone")
  volume
}

test "mounting between any two steps changes no file, and no poll" (seed: Int) {
  var rng = random.new(seed), volume = Volume.new(rng.between(1, 200))
  for _ in 0..30 {
    seen = volume.scan("")
    for _ in 0..3 {
      _ = perform(edit volume, random_step(edit rng, seen.listing.keys()))
    }

    mounted = Volume.from_image(volume.to_image())
    saved = Cursor.parse("{seen.cursor}") else panic("a cursor's text")
    expect mounted.changes_since(saved, "") == volume.changes_since(seen.cursor, "")
    expect mounted.scan("") == volume.scan("") and mounted.capacity() == volume.capacity()
    for (path, entry) in volume.scan("").listing.pairs() {
      if entry is :file(_) { expect mounted.read(path) == volume.read(path) }
    }

    volume = mounted
  }
}

test "a cursor from after the image gets a rescan, even once the volume has caught up" {
  var lost = sample()
  image = lost.to_image()
  shared_past = lost.cursor()
  lost.write("a", "lost")

  var restored = Volume.from_image(image)
  expect restored.changes_since(lost.cursor(), "") == :rescan(:unknown_cursor)
  for contents in ["kept", "more"] {
    restored.write("a", contents)
    expect restored.changes_since(lost.cursor(), "") == :rescan(:unknown_cursor)
  }

  expect restored.changes_since(shared_past, "") is :changes([:created("a", _)], _)
}

test "a write after going back to an older image doesn't get a lost write's stamp" {
  var volume = Volume.new(1024)
  volume.write("a", "x")
  image = volume.to_image()
  volume.write("a", "one")
  first = volume.scan("")

  volume = Volume.from_image(image)
  volume.write("a", "two")
  expect volume.changes_since(first.cursor, "") == :rescan(:unknown_cursor)
  second = volume.scan("")
  expect second.listing.get("a") != first.listing.get("a")
  expect Volume.from_image(volume.to_image()).scan("") == second
}

// Each stamp that a scan, a lookup or a poll gives now, with its path.
fn stamps_given(volume: Volume, cursor: Cursor) -> List<(Text, Stamp)> {
  var given = List<(Text, Stamp)>()
  for (path, entry) in volume.scan("").listing.pairs() {
    if entry is :file(stamp) { given.push((path, stamp)) }
    if volume.entry(path) is some(:file(stamp)) { given.push((path, stamp)) }
  }

  for change in polled(volume, cursor) {
    if change is :created(path, :file(stamp)) | :edited(path, stamp) { given.push((path, stamp)) }
  }

  given
}

test "equal stamps have equal contents, whatever images were mounted in between" (seed: Int) {
  var rng = random.new(seed), volume = Volume.new(4096)
  var images: List<List<u8>> = [volume.to_image()], known = Map<Stamp, List<u8>>()
  for _ in 0..200 {
    if rng.chance(0.1) { images.push(volume.to_image()) }
    if rng.chance(0.2) { volume = Volume.from_image(images[rng.below(images.size)]) }
    seen = volume.scan("")
    _ = perform(edit volume, random_step(edit rng, seen.listing.keys()))
    for (path, stamp) in stamps_given(volume, seen.cursor) {
      contents = volume.read(path)
      if known.put(stamp, contents) is some(earlier) { expect contents == earlier }
    }
  }
}

test "histories are told apart by files that end in their own checksums, as images do" {
  var lost = sample(), restored = Volume.from_image(sample().to_image())
  lost.write("backup", Volume.new(8).to_image())
  restored.write("backup", Volume.new(99).to_image())
  expect restored.changes_since(lost.cursor(), "") == :rescan(:unknown_cursor)
}

test "a cursor that's forged to point inside a record is damaged" {
  var volume = Volume.new(32)
  volume.make_folders("a")

  // This is all of the record but its name.
  digest = crc.crc64(0, [1, 1, 0, 1])
  cursor = Cursor.parse("4-{digest.hex(16)}") else panic("a cursor's text")
  expect volume.changes_since(cursor, "") == :rescan(:damaged)
}

test "an image that's cut short, or has a bit flipped, is refused" {
  image = sample().to_image()
  bit: u8 = each(0x01, 0x80)
  for at in 0..image.size {
    var flipped = copy image
    flipped[at] ^= bit
    problem: BadImage = if at < 4 { :not_an_image } else { :damaged }
    expect Volume.from_image(flipped) fails problem
    expect Volume.from_image(image[..at]) fails problem
  }
}

test "a refused mount says whether the bytes are no image or a damaged one" {
  expect Volume.from_image("nope") fails :not_an_image
  expect "{BadImage.not_an_image}" == "this isn't a volume's image"
  expect Volume.from_image("WCV1") fails :damaged
  expect "{BadImage.damaged}" == "the volume's image is damaged"
}

// An image with a good checksum, a position of 5 and these rows.
fn forged(rows: [u8], area: [u8] = [0], start: [u8] = "WCV1") -> List<u8> {
  var image = concat([start, [5], [0; 8], [u8(area.size)], area, rows])
  image.put_le32(crc.crc32(0, image))
  image
}

test "an image that was worked by hand is mounted, and written again the same" {
  image = forged([2, 0, 0, 0, 1, 3, 1, 'f', 5, 2, 'h', 'i', 2, 0, 1, 'd'])
  volume = Volume.from_image(image)
  expect volume.read("d/f") == "hi".bytes and volume.cursor().position == 5
  expect volume.to_image() == image
}

test "an image of a grown area, worked by hand, keeps its bytes and its oldest record" {
  // The area reaches back to position 1, and has the records from 3 on.
  image = forged([2, 0, 0], area: [0, 0, 7, 7], start: "WCV2\u{3}")
  volume = Volume.from_image(image)
  expect volume.capacity() == 4 and volume.to_image() == image

  position = each(0..=5)
  cursor = Cursor.parse("{position}-0000000000000001") else panic("a cursor's text")
  expect volume.changes_since(cursor, "")
    == :rescan(if position < 3 { :overwritten } else { :unknown_cursor })
}

test "an image is refused if its oldest record is from the future" {
  expect Volume.from_image(forged([2, 0, 0], start: "WCV2\u{5}")).cursor().position == 5
  expect Volume.from_image(forged([2, 0, 0], start: "WCV2\u{6}")) fails :damaged
}

test "a save is recognized in an image whose moves record what they replace first" {
  // Since the cursor, a was moved to b, and t was written and moved over b.
  hex = "5743563131fc10c34761d3e21a3001000161020100f1866c7a04010001610601000162000200017402020066"
    + "8aca110801000162040200017406020001620200000001000162220374776fb400905e"
  volume = Volume.from_image(codec.from_hex(hex) else panic("hex"))
  cursor = Cursor.parse("12-d474874e9368ba1d") else panic("a cursor's text")
  expect volume.changes_since(cursor, "") is :changes([:moved("a", "b"), :edited("b", _)], _)
}

test "an image with a good checksum is refused if it isn't a volume" {
  rows: List<u8> = each(
    [],                                           // There's no root.
    [1, 0, 0, 0, 0],                              // The root is a file.
    [2, 0, 0, 3],                                 // A row is of no known sort.
    [2, 0, 0, 2, 0],                              // A row is cut short.
    [2, 0, 0, 2, 9, 1, 'a'],                      // A parent doesn't exist.
    [2, 0, 0, 1, 0, 1, 'a', 0, 0, 2, 1, 1, 'b'],  // A parent is a file.
    [2, 0, 0, 2, 0, 1, 'a', 2, 0, 1, 'a'],        // A name is used twice.
    [2, 0, 0, 2, 2, 1, 'a', 2, 1, 1, 'b'],        // Two folders hold each other.
    [2, 0, 0, 2, 0, 1, '/'],                      // No path has this name,
    [2, 0, 0, 2, 0, 1, '.'],                      // or this one,
    [2, 0, 0, 2, 0, 1, 0xff],                     // or this one.
    [2, 0, 0, 1, 0, 1, 'a', 6, 0],                // A file is from the future.
  )

  expect Volume.from_image(forged(rows)) fails :damaged
  expect Volume.from_image(forged([2, 0, 0], area: [])) fails :damaged
}
