// What scans and polls say when they're given patterns.
import random
import whatchanged { BadPattern, Patterns, Volume }
import ./patterns_in_words { is_ignored, random_patterns }
import ./scripts { reported_in }
import ./steps { perform, random_path, random_step }

// The paths are within app.
fn app_of(files: [Str]) -> Volume {
  var volume = Volume.new(1024)
  for file in files {
    path = "app/{file}"
    volume.make_folders(path.cut_last('/').0)
    volume.write(path, "")
  }

  volume
}

// The same, with spaces between the paths.
fn app_with(files: Str) -> Volume { app_of(files.words().list()) }

// The patterns have spaces between them too.
fn patterns_of(lines: Str) -> Patterns { Patterns.parse(lines.replace(" ", "\n")) }

fn listed(lines: Str, files: Str, folder: Str = "app") -> Text {
  app_with(files).scan(folder, patterns_of(lines)).listing.keys().join(" ")
}

fn reported(lines: Str, files: Str, script: Str) -> Text {
  reported_in("app", app_with(files), script, prefix: "app/", ignoring: patterns_of(lines))
}

test "a scan leaves out what's ignored" {
  lines = "node_modules/ /dist !dist/keep.js *.sw? .vscode/* !.vscode/tasks.json src/**/*.snap "
    + "log[0-9]"
  files = ".vscode/mine.json .vscode/tasks.json a.snap dist/keep.js log1 logs src/a.snap src/a.swp "
    + "src/dist/b.js src/dist/b.snap src/node_modules/c.js"
  expect listed(lines, files) == ".vscode .vscode/tasks.json a.snap logs src src/dist src/dist/b.js"
  expect listed("dist/**", "dist/a dist/b/c") == "dist"
  expect listed("", "a b/c") == "a b b/c"
}

test "paths start from the watched folder, and it and those above it are never matched" {
  expect listed("app src /b app/src/c", "src/a src/b src/c src/src", "./app//src/") == "a c"
}

test "the line for the Finder's icon file ignores just that file" {
  ignoring = Patterns.parse("Icon\r\r\ndist \r\nout\r")
  files = ["Icon\r", "src/Icon/index.js", "dist/a.js", "out/a.js"]
  var volume = app_of(files)
  seen = volume.scan("app", ignoring)
  expect seen.listing.keys() == ["src", "src/Icon", "src/Icon/index.js"]

  for file in files { volume.write("app/{file}", "") }
  expect volume.changes_since(seen.cursor, "app", ignoring)
    is :changes([:edited("src/Icon/index.js", _)], _)
}

test "backslashes and negated sets are read as git reads them" {
  lines = [`\#*\#`, `\!x`, `foo\ bar`, `end\  `, `a\*`, "*.[!o]", "v[^0-9]", `w[\]!]`]
  files = "#a#,!x,foo bar,end ,end,a*,ab,m.c,m.o,m.js,vx,v1,w],w!,wx".split(',').list()
  expect app_of(files).scan("app", Patterns.parse(lines.join("\n"))).listing.keys()
    == ["ab", "end", "m.js", "m.o", "v1", "wx"]
  expect listed(`dist a\\`, `a a\ a\\`) == `a a\\`
}

test "a backslash at the end of a name is refused, and so is a bad set" {
  bad = each(`a\`, `a\/b`, `[a\]`, "[]", "[!]", "[[:digit:]]")
  expect Patterns.parse("dist\n{bad}") fails BadPattern { line: 2 }
}

test "a bad text says which line to look at" {
  expect Patterns.parse("dist\n./dist") fails BadPattern { line: 2 }
  expect "{BadPattern { line: 2 }}" == "line 2 isn't a valid pattern"
}

test "a scan lists just the paths that the model doesn't ignore" (seed: Int) {
  var rng = random.new(seed), volume = Volume.new(1)
  for _ in 0..100 {
    paths = volume.scan("").listing.keys()
    _ = perform(edit volume, random_step(edit rng, paths))
    folder = if rng.chance(0.7) { "" } else { random_path(edit rng, paths) }
    lines = random_patterns(edit rng)
    all = volume.scan(folder).listing.pairs()
    expect volume.scan(folder, Patterns.parse(lines.join("\n"))).listing.pairs().list()
      == all.filter(((path, entry)) => not is_ignored(lines, path, entry == :folder))
  }
}

test "what happens in an ignored folder isn't reported" {
  files = "a.js node_modules/m.js"
  install = "rm node_modules; mkdir node_modules; write node_modules/m.js; write a.js"
  expect reported("node_modules/", files, install) == "edited a.js"
  expect reported("", files, install) == "edited a.js, edited node_modules/m.js"
}

test "ignored paths still fill the change record" {
  var volume = app_with("a.js node_modules/m.js")
  cursor = volume.cursor()
  for n in 0..1000 { volume.write("app/node_modules/{n}", "") }
  expect volume.changes_since(cursor, "app", patterns_of("node_modules/")) == :rescan(:overwritten)
  expect volume.changes_since(cursor, "app") == :rescan(:overwritten)
}

test "what moves to an ignored path is deleted, and what comes from one is created" {
  script = "mv a.js a.bak; mv b.bak b.js; mv cache store"
  expect reported("*.bak cache/", "a.js b.bak cache/x.js cache/y.bak", script)
    == "deleted a.js, created b.js, created store/, created store/x.js"
  expect reported("cache/", "src/a src/b", "mv src cache; mv cache/b b")
    == "deleted src, moved src/b -> b"
  expect reported("out/", "a.js out", "rm out; mkdir out; mv a.js out/a.js; mv out/a.js b.js")
    == "deleted out, moved a.js -> b.js"
}

test "a save is recognized though its temporary file or its backup is ignored" {
  script = "mv a.js b.js; write b.tmp; mv b.tmp b.js; mv c.js c.js~; write c.js"
  expect reported("*.tmp *~", "a.js c.js", script) == "moved a.js -> b.js, edited b.js, edited c.js"
  expect reported("*~", "a", "mv a b; mv b b~; write b; rm b~") == "moved a -> b, edited b"
  expect reported("*~", "a", "mv a b; mv b b~; write b") == "deleted a, created b"
  expect reported("*~", "a~ c", "rm c; mv a~ b; write t; mv t b") == "deleted c, created b"
}

test "a folder's move can hide some of what it holds, and reveal the rest" {
  expect reported("/src/gen lib/*.map", "src/a.js src/a.map src/gen/x.js", "mv src lib")
    == "deleted src/a.map, moved src -> lib, created lib/gen/, created lib/gen/x.js"

  // It's the same if the files, or the folder between, have records of their own.
  also = each("", "; write lib/d/x; write lib/d/y", "; mv lib/d e; mv e lib/d")
  expect reported("src/**/x lib/**/y", "src/d/x src/d/y src/d/z", "mv src lib{also}")
    == "deleted src/d/y, moved src -> lib, created lib/d/x"
}

test "a folder can get a new path though it hasn't been moved itself" {
  expect reported("/b/x /a/b/y", "a/b/x a/b/y", "mv /app /old; mv /old/a /app")
    == "deleted a, deleted a/b/x, moved a/b -> b, created b/y"
  expect reported("/z/b/c/x", "a/b/c/x", "mv a z; mv z/b /old; mkdir z/b; mv /old/c z/b/c")
    == "deleted a/b/c/x, moved a -> z"
}

test "what was ignored isn't reported when the watched folder goes" {
  expect reported("b c/", "a b c/d", "rm /app") == "deleted a"
}
