// What a poll says of saves, in cases that were worked out by hand.
import ./scripts { reported, reported_in, volume_after }

fn reported_in_app(script: Str) -> Text {
  volume = volume_after("mkdir app/lib; write app/a.js; write app/c.js; write x.js")
  reported_in("app", volume, script, prefix: "app/")
}

test "a save through a temporary file is one edit" {
  script = each(
    "write p/src/app.tmp; mv p/src/app.tmp p/src/app",
    "write out/tmp; mv out/tmp p/src/app",
    "mv p/src/app p/src/app~; write p/src/app; rm p/src/app~",
    "write p/src/t; mv p/src/app p/src/old; mv p/src/t p/src/app; rm p/src/old",
    "write p/src/t; rm p/src/app; mv p/src/t p/src/app",
    "rm p/src/app; write p/src/app",
    "write p/src/t; mv p/src/t p/src/app; write p/src/t; mv p/src/t p/src/app",
  )

  expect reported(script) == "edited app"
}

test "a save is still an edit if it leaves a backup, or the last poll saw its temporary file" {
  expect reported("mv p/src/app p/src/app~; write p/src/app") == "created app~, edited app"
  expect reported("mv p/src/main p/src/app") == "deleted main, edited app"
}

test "a save is still an edit if its folder is renamed" {
  expect reported("write p/src/lib/t; mv p/src/lib p/src/x; mv p/src/x/t p/src/x/util")
    == "moved lib -> x, edited x/util"
}

test "a file that's moved and saved, in either order, is moved and edited" {
  expect reported_in_app("mv a.js b.js; write b.js.tmp; mv b.js.tmp b.js")
    == "moved a.js -> b.js, edited b.js"
  expect reported_in_app("write a.js.tmp; mv a.js.tmp a.js; mv a.js lib/b.js")
    == "moved a.js -> lib/b.js, edited lib/b.js"
}

test "a moved file is followed through saves that move it aside" {
  first = "mv b.js b.js~; write b.js; rm b.js~"
  second = "write b.js.tmp; mv b.js b.js~; mv b.js.tmp b.js; rm b.js~"
  expect reported_in_app("mv a.js b.js; {first}; {second}") == "moved a.js -> b.js, edited b.js"
}

test "saves that share a temporary name aren't mixed up" {
  saves = "write /tmp; mv /tmp a.js; write /tmp; mv /tmp c.js; write /tmp; mv /tmp a.js"
  expect reported_in_app("{saves}; mv a.js y.js; mv c.js x.js")
    == "moved a.js -> y.js, moved c.js -> x.js, edited x.js, edited y.js"
}

test "a saved file is still deleted if it's removed, and created if it came from outside" {
  expect reported_in_app("mv a.js b.js; write b.js.tmp; mv b.js.tmp b.js; rm b.js")
    == "deleted a.js"
  expect reported_in_app("mv /x.js x.js; write x.js.tmp; mv x.js.tmp x.js") == "created x.js"
}

test "a new file is no save if it has another name, or the file that it follows is still there" {
  expect reported_in_app("rm a.js; write b.js") == "deleted a.js, created b.js"
  expect reported_in_app("mv a.js b.js; mv b.js b.js~; write b.js")
    == "moved a.js -> b.js~, created b.js"
}

test "the steps of saves may be mixed with moves, and with those of other saves" {
  script = each(
    "mv a.js x; mv x x~; write x; mv x b.js; rm x~",
    "mv a.js b.js; mv b.js 1; write b.js; mv 1 /trash; rm /trash",
    "mv a.js b.js; mv b.js 1; write b.js; mv b.js 2; write b.js; rm 1; rm 2",
    "mv a.js b.js; mv b.js 1; write b.js; mv b.js 2; write b.js; rm 2; rm 1",
    "mv a.js b.js; mv b.js 1; write b.js; mv b.js 1; write b.js; rm 1",
    "mv a.js b.js; mv b.js 1; write b.js; rm b.js; write b.js; rm 1",
    "write /t; mv a.js b.js; rm b.js; write /u; rm /u; mv /t b.js",
  )

  expect reported_in_app(script) == "moved a.js -> b.js, edited b.js"
  both = "mv a.js x; mv c.js y; mv x x~; mv y y~; write y; write x; rm x~; rm y~"
  expect reported_in_app(both) == "moved a.js -> x, moved c.js -> y, edited x, edited y"
}

test "a file is followed through a save outside the watched folder, or in one that moves" {
  expect reported_in_app("mv a.js /away; write /t; mv /t /away; mv /away b.js")
    == "moved a.js -> b.js, edited b.js"
  expect reported_in_app("mv a.js lib/b.js; rm lib/b.js; mv lib x; write x/b.js")
    == "moved a.js -> x/b.js, moved lib -> x, edited x/b.js"
}

test "a file that was here already is no save of the one that it replaces" {
  expect reported_in_app("mv a.js b.js; mv c.js b.js") == "deleted a.js, moved c.js -> b.js"
  expect reported_in_app("mv a.js b.js; write t; mv t c.js; mv c.js b.js")
    == "deleted a.js, moved c.js -> b.js, edited b.js"
  expect reported_in_app("mv a.js b.js; rm b.js; mv c.js b.js; mv b.js d.js; write b.js")
    == "deleted a.js, moved c.js -> d.js, created b.js"
}

test "a removed file is only saved at its last name, in that very folder" {
  expect reported_in_app("mv a.js b.js; mv b.js d.js; rm d.js; write b.js")
    == "deleted a.js, created b.js"

  // The new folder gets the old one's number.
  expect reported_in_app("mv a.js lib/b.js; rm lib; mkdir x; write x/b.js")
    == "deleted a.js, deleted lib, created x/, created x/b.js"
}

test "a new file at a name that a file has left is its save, once that file is removed" {
  expect reported_in_app("mv a.js b.js; rm b.js; write b.js") == "moved a.js -> b.js, edited b.js"

  reused = "mv a.js b.js; mv b.js d.js; write b.js"
  expect reported_in_app("{reused}; rm d.js") == "moved a.js -> b.js, edited b.js"
  expect reported_in_app("{reused}; rm d.js; write d.js")
    == "moved a.js -> b.js, created d.js, edited b.js"
  expect reported_in_app("{reused}; write t; mv t d.js")
    == "moved a.js -> d.js, created b.js, edited d.js"
  expect reported_in_app("{reused}; rm b.js; rm d.js; write d.js")
    == "moved a.js -> d.js, edited d.js"
}

test "a new file that has taken the names of two files is the save of the first to be removed" {
  both = "mv a.js x; mv c.js y; mv x x~; mv y z; write x; mv x y"
  expect reported_in_app("{both}; rm x~") == "moved a.js -> y, moved c.js -> z, edited y"
  expect reported_in_app("{both}; rm z; rm x~") == "deleted a.js, moved c.js -> y, edited y"
}

test "which of a removed folder's files goes first doesn't depend on how they were saved" {
  both = "mv a.js lib/a.js; mv c.js lib/c.js; write a.js; mv a.js c.js; mv c.js z"
  save = each("write lib/a.js", "write t; mv t lib/a.js")
  expect reported_in_app("{both}; {save}; rm lib")
    == "deleted a.js, deleted lib, moved c.js -> z, edited z"
}

test "the deeper of a removed folder's files goes first, and so gets the save" {
  script = "mkdir lib/a; mv a lib/a/a; mv c lib/c; blank a; mv a c; mv c z; rm lib"
  expect reported_in("", volume_after("blank a; blank c"), script)
    == "deleted c, moved a -> z, edited z"
}

test "of several new files that have taken a file's names, the latest that's still there counts" {
  three = "mv a.js 1; mv 1 2; mv 2 3; mv 3 4; write 1; write 2; write 3"
  expect reported_in_app("{three}; rm 1; rm 4") == "moved a.js -> 3, created 2, edited 3"
  expect reported_in_app("{three}; rm 3; rm 4") == "moved a.js -> 2, created 1, edited 2"
}

test "a removed file isn't brought back at the name of a new one that had gone before it" {
  expect reported_in_app("mv a.js b.js; mv b.js d.js; write b.js; rm b.js; rm d.js; write b.js")
    == "deleted a.js, created b.js"
}

test "a save's temporary name isn't one that the saved file has left" {
  expect reported_in_app("write t; mv t a.js; write t; rm a.js") == "deleted a.js, created t"
}

test "a temporary file takes a name that another has left, as any new file does" {
  expect reported_in_app("rm c.js; write c.js; mv c.js a.js; mv a.js b.js")
    == "deleted a.js, moved c.js -> b.js, edited b.js"

  left = "mv a.js t; mv t b.js"
  expect reported_in_app("{left}; write n; write t; mv t n; rm b.js") == "moved a.js -> n, edited n"
  expect reported_in_app("{left}; write t; mv t c.js; write t; rm b.js")
    == "deleted a.js, created t, edited c.js"
  expect reported_in_app("mv a.js b.js; rm b.js; write b.js; mv b.js t; rm t; write b.js")
    == "deleted a.js, created b.js"
}

test "an unrelated file at a name that another has left can make a save unlike a direct write" {
  (script, answer) = each(
    ("mv a b; write a; write t; rm b; mv t b; rm a", "deleted a, created b"),
    ("mv a b; write a; write b; rm a", "moved a -> b, edited b"),
    ("mv a b; mv b c; mv c c~; write c; write b; rm c~", "moved a -> b, created c, edited b"),
    ("mv a b; mv b c; write c; write b", "moved a -> c, created b, edited c"),
  )

  expect reported_in("", volume_after("write a"), script) == answer
}
