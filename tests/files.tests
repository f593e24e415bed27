// The volume as a file system.
import whatchanged { Refused, Stamp, Volume }
import ./polling { exact_changes }
import ./scripts { volume_after }

fn sample() -> Volume {
  var volume = Volume.new(1024)
  volume.make_folders("src/lib")
  volume.make_folders("empty")
  volume.write("src/app.js", "app")
  volume.write("src/lib/util.js", "util")
  volume
}

fn stamp(volume: Volume, path: Str) -> Stamp {
  some(:file(found)) = volume.entry(path) else panic("{path} isn't a file")
  found
}

test "a scan lists all that's beneath a folder, by paths from that folder" {
  volume = sample()
  expect volume.scan("src").listing.keys() == ["app.js", "lib", "lib/util.js"]
  expect volume.scan("").listing.keys()
    == ["empty", "src", "src/app.js", "src/lib", "src/lib/util.js"]
  expect volume.scan(each("empty", "nowhere", "src/app.js", "src/app.js/x")).listing.is_empty()
}

test "a write replaces the contents, and raises the revision even if they're the same" {
  var volume = sample()
  contents = each("app", "", "longer")
  before = stamp(volume, "src/app.js")
  volume.write("src/app.js", contents)
  expect volume.read("src/app.js") == contents.bytes
  after = stamp(volume, "src/app.js")
  expect after.size == contents.size and after.revision > before.revision
}

test "a stamp has the size, the XXH32 and the record's position after the write" {
  var volume = Volume.new(1024)
  volume.write("a", "")
  seen = volume.scan("")
  first = Stamp { size: 0, revision: 12, checksum: 0x02cc5d05 }
  expect seen.listing.get("a") == :file(first)
  volume.write("a", "")
  expect exact_changes(volume, seen) == [:edited("a", Stamp { ..first, revision: 19 })]
}

test "a path can be spelled in several ways, but not with .." {
  volume = sample()
  expect volume.read(each("/src/app.js", "./src//app.js", "src/./app.js")) == "app".bytes
  expect volume.entry(each("", "/", ".", "src/")) == :folder
  expect volume.entry("src/nothing") is none
  expect volume.scan("src/..") fails Refused { reason: :parent_in_path, .. }
}

test "a .. is the reason for a refusal, even after a name that's missing or isn't a folder" {
  var volume = volume_after("mkdir app; blank app/a")
  path = each("missing/../x", "app/a/../x", "missing/b/../x", "app/a/b/../x")
  expect volume.write(path, "") fails Refused { reason: :parent_in_path, path }
}

test "a refusal gives its reason and the path" {
  var volume = sample()
  expect volume.read("src/x") fails Refused { reason: :missing, path: "src/x" }
  expect volume.read(each("", "src")) fails Refused { reason: :is_a_folder, .. }
  expect volume.write(each("", "src"), "") fails Refused { reason: :is_a_folder, .. }
  expect volume.write("x/y", "") fails Refused { reason: :missing, .. }
  expect volume.write("src/app.js/x", "") fails Refused { reason: :not_a_folder, .. }
  expect volume.make_folders("src/app.js") fails Refused { reason: :not_a_folder, .. }
  expect volume.make_folders("new/..") fails Refused { reason: :parent_in_path, .. }
  expect volume.cursor() == sample().cursor()
  expect "{Refused { reason: :missing, path: "a/b" }}" == "a/b: no such file or folder"
}

test "a move keeps a file's stamp, and replaces what was there" {
  var volume = sample()
  before = stamp(volume, "src/lib/util.js")
  volume.move("src/lib/util.js", "src/app.js")
  volume.move("src", "empty")
  expect volume.scan("").listing.keys() == ["empty", "empty/app.js", "empty/lib"]
  expect stamp(volume, "empty/app.js") == before
}

test "moves and removals that are refused, or do nothing, leave no record" {
  var volume = sample()
  expect volume.move("x", "y") fails Refused { reason: :missing, path: "x" }
  expect volume.move("src", "x/y") fails Refused { reason: :missing, path: "x/y" }
  expect volume.move("src", each("src/x", "/src/lib/x")) fails Refused { reason: :into_itself, .. }
  expect volume.move("empty", "src") fails Refused { reason: :not_empty, .. }
  expect volume.move("empty", "src/app.js") fails Refused { reason: :not_a_folder, .. }
  expect volume.move("src/app.js", "empty") fails Refused { reason: :is_a_folder, .. }
  expect volume.move("", "x") fails Refused { reason: :is_the_root, .. }
  expect volume.move("empty", "") fails Refused { reason: :is_the_root, .. }
  expect volume.remove("src") fails Refused { reason: :not_empty, .. }
  expect volume.remove_all("/") fails Refused { reason: :is_the_root, .. }
  volume.move("src", "./src")
  expect volume.cursor() == sample().cursor()
}

test "a path means what's there now, though the last write went by the same one" {
  var volume = sample()
  volume.write("src/lib/a", "")
  if each(false, true) { volume.move("src", "moved") } else { volume.remove_all("src") }
  expect volume.write("src/lib/b", "") fails Refused { reason: :missing, .. }

  volume.make_folders("src/lib")
  expect volume.write("src/lib/..", "") fails Refused { reason: :parent_in_path, .. }
  expect volume.write("src/lib/.", "") fails Refused { reason: :is_a_folder, .. }
  volume.write("src/library", "")
  volume.write("src/lib/b", "")
  expect volume.scan("src").listing.keys() == ["lib", "lib/b", "library"]
}
