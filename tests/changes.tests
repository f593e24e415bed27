// What a poll says, in cases that were worked out by hand. save_cases.tests has those about saves.
import whatchanged { Refused, Rescan, Volume }
import ./polling { answer }
import ./scripts { project, reported, reported_in, run, volume_after }

test "files are created, edited, moved and deleted" {
  expect reported("write p/src/new; write p/src/new") == "created new"
  expect reported("write p/src/app; write p/src/app") == "edited app"
  expect reported("mv p/src/app p/src/x; mv p/src/x p/src/lib/y") == "moved app -> lib/y"
  expect reported("write p/src/app; mv p/src/app p/src/x") == "moved app -> x, edited x"
  expect reported("write p/src/app; mv p/src/app p/src/x; rm p/src/x") == "deleted app"
  expect reported("write p/src/x; mv p/src/x p/src/y") == "created y"
}

test "what came and went, or happened elsewhere, isn't reported" {
  expect reported("write p/src/x; rm p/src/x") == ""
  expect reported("mkdir p/src/d/e; write p/src/d/e/x; mv p/src/d p/src/f; rm p/src/f") == ""
  expect reported("mv p/src/lib out/lib; mv out/lib p/src/lib") == ""
  expect reported("mv out/kit p/src/kit; mv p/src/kit out/kit") == ""
  expect reported("write out/note; write p/beside; mkdir p/src2; rm out/kit") == ""
}

test "a new file that gets a deleted one's number isn't taken for a move" {
  expect reported("rm p/src/app; write p/src/new") == "deleted app, created new"
  expect reported("rm p/src/lib; mkdir p/src/new") == "deleted lib, created new/"
}

test "a folder that's moved or deleted is one change" {
  expect reported("mv p/src/lib p/src/x") == "moved lib -> x"
  expect reported(each("rm p/src/lib", "mv p/src/lib out/lib")) == "deleted lib"
  expect reported("write p/src/lib/util; mv p/src/lib out/lib") == "deleted lib"
}

test "an old path goes by the old names of its folders" {
  expect reported("mv p/src/lib p/src/x; rm p/src/x/util") == "deleted lib/util, moved lib -> x"
  expect reported("mv p/src/lib/util p/src/util; rm p/src/lib")
    == "deleted lib, moved lib/util -> util"
}

test "all that's in a folder from outside is created, except what was here already" {
  expect reported("mv p/src/app out/kit/app; mv out/kit p/src/kit")
    == "moved app -> kit/app, created kit/, created kit/bin/, created kit/bin/tool"
}

test "a folder that's wiped and built again is compared by name" {
  expect reported("rm p/src/lib; mkdir p/src/lib; write p/src/lib/util; write p/src/lib/new")
    == "created lib/new, edited lib/util"
}

test "a file and a folder don't match each other" {
  expect reported("rm p/src/app; mkdir p/src/app") == "deleted app, created app/"
  expect reported("rm p/src/lib; write p/src/lib") == "deleted lib, created lib"
}

test "a file that stays while its folder moves away is moved to its own path" {
  expect reported("mv p/src/lib p/src/x; mkdir p/src/lib; mv p/src/x/util p/src/lib/util")
    == "moved lib -> x, moved lib/util -> lib/util, created lib/"
}

test "the watch stays with its path" {
  gone = "deleted app, deleted lib, deleted main"
  expect reported(each("rm p", "mv p q", "mv p/src p/x", "rm p/src; write p/src")) == gone
  expect reported("mv p q; mkdir p; mv q/src p/src") == ""
  expect reported("mv p/src p/x; mv out/kit p/src") == "{gone}, created bin/, created bin/tool"
  expect reported("mv p/src p/x; mv p/x/lib p/src") == "{gone}, moved lib/util -> util"
  expect reported("mv p/src p/x; mkdir p/src; mv p/x p/src/x")
    == "moved app -> x/app, moved lib -> x/lib, moved main -> x/main, created x/"
}

test "a folder can be watched before it exists" {
  var volume = Volume.new(4096)
  cursor = volume.cursor()
  run(edit volume, "mkdir dist/js")
  expect volume.changes_since(cursor, "dist")
    == :changes([:created("js", :folder)], volume.cursor())
  expect volume.changes_since(cursor, "dist/..") fails Refused { reason: :parent_in_path, .. }
}

test "changes anywhere on the volume can overwrite a cursor's records" {
  var volume = Volume.new(64)
  run(edit volume, project)
  cursor = volume.cursor()
  for _ in 0..9 { volume.write("out/note", "") }  // Each record takes 7 bytes.
  expect volume.changes_since(cursor, "p/src") == :changes([], volume.cursor())
  volume.write("out/note", "")
  expect volume.changes_since(cursor, "p/src") == :rescan(:overwritten)
}

test "a cursor from a volume that differs only in a file's contents gets a rescan" {
  var volume = Volume.new(64), other = Volume.new(64)
  volume.write("a", "one")
  other.write("a", "two")
  expect volume.changes_since(other.cursor(), "") == :rescan(:unknown_cursor)
}

test "changes far down a deep tree are found, and those beside it aren't" {
  deep = "d/".repeat(30)
  setup = "mkdir p/{deep}a; mkdir p/{deep}b; mkdir q/{deep}a; mkdir q/{deep}b"
  script = ["p", "q"].map(top => "write {top}/{deep}a/x; write {top}/{deep}b/y").join(";")
  expect reported_in("p", volume_after(setup), script) == "created {deep}a/x, created {deep}b/y"
}

test "two files that swap names are two edits, and each has the other's stamp" {
  var volume = Volume.new(4096)
  volume.write("a", "one")
  volume.write("b", "two")
  seen = volume.scan("")
  run(edit volume, "mv a t; mv b a; mv t b")
  expect answer(volume, seen) == "edited a, edited b"
  expect volume.entry("a") == seen.listing.get("b") and volume.entry("b") == seen.listing.get("a")
}

test "changes of one sort come in the byte order of their paths" {
  script = "blank é; blank a0; mkdir a; blank a/b; blank a.js; blank a-; blank B"
  expect reported_in("", Volume.new(4096), script)
    == "created B, created a/, created a-, created a.js, created a/b, created a0, created é"
}

test "names that differ only in case, or in how an accent is spelled, are different names" {
  var volume = volume_after("blank a; blank \u{e9}")
  seen = volume.scan("")
  run(edit volume, "mv a A; blank e\u{301}")
  expect answer(volume, seen) == "moved a -> A, created e\u{301}"
  expect volume.scan("").listing.keys() == ["A", "e\u{301}", "\u{e9}"]
}

test "a watched path can be spelled in several ways, and its .. is refused before a rescan" {
  var volume = Volume.new(64)
  run(edit volume, "mkdir app; blank app/a")
  seen = volume.scan("app")
  folder = each("./app//", "/app/.")
  volume.write("b", "")
  expect answer(volume, seen, folder) == ""
  volume.write("app/a", "")
  expect answer(volume, seen, folder) == "edited a"

  for _ in 0..10 { volume.write("b", "") }
  expect volume.changes_since(seen.cursor, "app") == :rescan(:overwritten)
  path = "app/../app"
  expect volume.changes_since(seen.cursor, path) fails Refused { reason: :parent_in_path, path }
}

test "a rescan's reason prints as words" {
  expect "{Rescan.overwritten}" == "the records since the cursor have been overwritten"
  expect "{Rescan.unknown_cursor}" == "the cursor isn't from this volume's history"
  expect "{Rescan.damaged}" == "the records since the cursor are damaged"
}
