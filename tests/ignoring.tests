// What scans and polls say when they're given patterns.
import random
import whatchanged { BadPattern, Patterns, Volume }
import ./patterns_in_words { is_ignored, random_patterns }
import ./steps { perform, random_path, random_step }

// The paths are within app, with spaces between them.
fn app_with(files: Str) -> Volume {
  var volume = Volume.new(1024)
  for file in files.words() {
    path = "app/{file}"
    volume.make_folders(path.cut_last('/').0)
    volume.write(path, "")
  }

  volume
}

// The patterns have spaces between them too.
fn patterns_of(lines: Str) -> Patterns { Patterns.parse(lines.replace(" ", "\n")) }

fn listed(lines: Str, files: Str, folder: Str = "app") -> Text {
  app_with(files).scan(folder, patterns_of(lines)).listing.keys().join(" ")
}

test "a scan leaves out what's ignored" {
  lines = "node_modules/ /dist !dist/keep.js *.sw? .vscode/* !.vscode/tasks.json src/**/*.snap "
    + "log[0-9]"
  files = ".vscode/mine.json .vscode/tasks.json a.snap dist/keep.js log1 logs src/a.snap src/a.swp "
    + "src/dist/b.js src/dist/b.snap src/node_modules/c.js"
  expect listed(lines, files) == ".vscode .vscode/tasks.json a.snap logs src src/dist src/dist/b.js"
  expect listed("dist/**", "dist/a dist/b/c") == "dist"
  expect listed("", "a b/c") == "a b b/c"
}

test "paths start from the watched folder, and it and those above it are never matched" {
  expect listed("app src /b app/src/c", "src/a src/b src/c src/src", "./app//src/") == "a c"
}

test "a bad text says which line to look at" {
  expect Patterns.parse("dist\n./dist") fails BadPattern { line: 2 }
  expect "{BadPattern { line: 2 }}" == "line 2 isn't a valid pattern"
}

test "a scan lists just the paths that the model doesn't ignore" (seed: Int) {
  var rng = random.new(seed), volume = Volume.new(1)
  for _ in 0..100 {
    paths = volume.scan("").listing.keys()
    _ = perform(edit volume, random_step(edit rng, paths))
    folder = if rng.chance(0.7) { "" } else { random_path(edit rng, paths) }
    lines = random_patterns(edit rng)
    all = volume.scan(folder).listing.pairs()
    expect volume.scan(folder, Patterns.parse(lines.join("\n"))).listing.pairs().list()
      == all.filter(((path, entry)) => not is_ignored(lines, path, entry == :folder))
  }
}
