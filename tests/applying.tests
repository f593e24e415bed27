// What `apply` does with a poll's changes when they're for another listing.
import whatchanged { Mismatch, Volume }
import ./polling { polled }
import ./scripts { run, volume_after }

test "after a skipped poll, a creation is refused if its folder isn't listed as one" {
  var volume = Volume.new(4096)
  has_file = each(false, true)
  if has_file { run(edit volume, "write d") }
  before = volume.scan("").listing
  run(edit volume, if has_file { "rm d; mkdir d" } else { "mkdir d" })
  cursor = volume.cursor()
  run(edit volume, "write d/x")

  changes = polled(volume, cursor)
  expect changes is [:created("d/x", _)]
  var listing = copy before
  expect whatchanged.apply(edit listing, changes) fails Mismatch { path: "d/x" }
  expect listing == before
}

test "after a skipped poll, a move is refused if its new folder isn't listed" {
  var volume = volume_after("write a")
  seen = volume.scan("")
  run(edit volume, "mkdir d")
  cursor = volume.cursor()
  run(edit volume, "mv a d/a")

  (late, whole) = (polled(volume, cursor), polled(volume, seen.cursor))
  expect late == [:moved("a", "d/a")] and whole == [:moved("a", "d/a"), :created("d", :folder)]
  var listing = copy seen.listing
  expect whatchanged.apply(edit listing, late) fails Mismatch { path: "d/a" }
  expect listing == seen.listing
  whatchanged.apply(edit listing, whole)
  expect listing == volume.scan("").listing
}

test "a swap of two folders fits twice, and so is accepted twice" {
  var volume = volume_after("mkdir a; mkdir b; write a/x")
  seen = volume.scan("")
  run(edit volume, "mv a t; mv b a; mv t b")

  var listing = copy seen.listing
  for expected in [volume.scan("").listing, seen.listing] {
    whatchanged.apply(edit listing, polled(volume, seen.cursor))
    expect listing == expected
  }
}

test "a mismatch prints with its path" {
  expect "{Mismatch { path: "d/x" }}" == "the changes don't fit the listing at d/x"
}
