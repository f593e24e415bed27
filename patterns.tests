import random
import ./tests/patterns_in_words { is_bad, is_ignored, pattern_on, random_patterns }

// A folder's path is given with a slash on its end.
fn ignores_path(text: Str, path: Str) -> Bool {
  patterns = Patterns.parse(text)
  names = path.split('/').list()
  var scope = patterns.top_scope()
  for folder in names[..names.size - 1] { scope = patterns.enter(scope, folder) else return true }
  not path.ends_with("/") and patterns.ignores(scope, names[names.size - 1], :file)
}

test ignores_path {
  "", "a"                => false
  "a \r \r\n", "a"       => false
  "a \r \r\n", "a \r"    => true
  " a\na\t", "a"         => false
  `a\\ `, `a\`           => true
  `a\\\  `, `a\ `        => true
  `a\\/b`, `a\/b`        => true
  `a/\**/b`, "a/b"       => false
  `\.`, "a"              => false
  "#a", "#a"             => false
  "/#a", "#a"            => true
  "*\n!!a", "!a"         => false
  "a/", "x/a"            => false
  "a/ ", "x/a/"          => true
  "/a", "x/a"            => false
  "a/b", "x/a/b"         => false
  "a/*/b", "a/b"         => false
  "a/**/b", "a/b"        => true
  "a/**/**/b", "a/x/y/b" => true
  "a/***/b", "a/x/y/b"   => false
  "**/a/b", "a/a/b"      => true
  "a/**", "a/"           => false
  "a/**\n!a/b", "a/b/"   => false
  "a/**\n!a/b", "a/b/c"  => true
  "a/*\n!a/b", "a/b/c"   => false
  "a/**/", "a/b"         => false
  "!a\na", "a"           => true
  "a\n!/a", "a"          => false
  "/a\n!a", "a"          => false
  "a\n!a/b", "a/b"       => true
}

test "a text is refused at its first bad line" {
  bad = each("./dist", "a//b", "../x", "/", "!", `a\/`, "[a", "[]", "[!]", "a//", "//a", "[a/b]")
  ending = each("", " \r\n.")
  expect Patterns.parse("# [built\n\ndist\n{bad}{ending}") fails BadPattern { line: 4 }
}

test "a text with only blank lines and comments has no patterns" {
  expect Patterns.parse(each("", "\n", "  \r\n\r", `# a\b`)).is_empty()
}

// Every name that's an x and then up to that many of the pieces.
fn all_names(pieces: [Str], count: Int) -> List<Text> {
  if count == 0 { return ["x"] }
  ["x"] + all_names(pieces, count - 1).flat_map(name => pieces.map(piece => "{name}{piece}"))
}

test "a name on a line ignores just that name, however the line is padded and ended" {
  names = all_names(["x", " ", "\r", "\t"], 3)
  start = each("", "\u{feff}", "# first\r\n")
  ending = "{each("", " ", "  ")}{each("", "\n", "\r", "\r\n")}"
  for name in names {
    // These couldn't be told from a shorter name with a longer ending.
    if name.ends_with(" ") or (name.ends_with("\r") and ending is "" | "\n") { continue }
    expect names.filter(other => ignores_path("{start}{name}{ending}", other)) == [name]
  }
}

test "patterns ignore the paths that the model says" (seed: Int) {
  var rng = random.new(seed)
  for _ in 0..200 {
    lines = random_patterns(edit rng)
    path = List.filled_by(rng.between(1, 6), _ => ["a", "a-", "b"][rng.below(3)]).join("/")
    expect ignores_path(lines.join("\n"), path) == is_ignored(lines, path, false)
    expect ignores_path(lines.join("\n"), "{path}/") == is_ignored(lines, path, true)
  }
}

test "a line of any special characters is refused, or read, as the model says" (seed: Int) {
  var rng = random.new(seed)
  chars = "aé*?[]!^-#. \r\\".char_list().map(char => "{char}")
  pieces = chars + chars.map(char => "\\{char}") + ["/", "**", "[!a]", "[^ -a]", `[\]!]`]
  for _ in 0..100 {
    chosen = List.filled_by(rng.between(1, 4), _ => pieces[rng.below(pieces.size)])
    line = chosen.join("")

    // The first line gives a `!` something to bring back.
    var lines: List<Text> = [if rng.chance(0.2) { "*" } else { "dist" }]
    text = "{lines[0]}\n{line}{if rng.chance(0.5) { "\n" } else { "" }}"
    if pattern_on(line) is some(pattern) { lines.push(pattern) }
    if lines.any(pattern => is_bad(pattern)) {
      expect Patterns.parse(text) fails BadPattern { line: 2 }
      continue
    }

    // Each path is spelled much as the line is, so that many match.
    for _ in 0..10 {
      path = chosen
        .map(piece => {
          if rng.chance(0.8) { piece.replace_first(`\`, "") } else { chars[rng.below(chars.size)] }
        })
        .join("")

      if not path.split('/').all(is_name) { continue }
      expect ignores_path(text, path) == is_ignored(lines, path, false)
    }
  }
}

test "many double stars don't make a deep path hang" {
  text = "{"**/a/".repeat(200)}b"
  expect ignores_path(text, "{"a/".repeat(1000)}b")
  expect not ignores_path(text, "{"a/".repeat(1000)}c")
}

// What has to be looked at in a folder that's moved from src to lib. `*` stands for any name.
fn disputed_in_move(lines: Str) -> Text {
  patterns = Patterns.parse(lines.replace(" ", "\n"))
  top = patterns.top_scope()
  match patterns.disputed(patterns.inside(top, "src"), patterns.inside(top, "lib")) {
    :only(names) => names.keys().sorted().join(" ")
    :any_name => "*"
  }
}

test disputed_in_move {
  "*.log /dist **/a/b */*.map"               => ""
  "src/**/*.snap !/keep lib/**/*.snap"       => ""
  "src/*.a src/*.b lib/*.b lib/*.a"          => ""
  "src/*.a !src/b* lib/*.a !lib/b*"          => ""
  "*.log src/**/*.log"                       => ""
  "!src/**"                                  => ""
  "/src/gen /lib/gen/*.map /lib/out */*.log" => "gen out"
  "src/*.map lib/*.map src/gen"              => "gen"
  `src/\#a\*`                                => "#a*"
  "src/*.map"                                => "*"
  "src/**/gen"                               => "*"
  "src/a* lib/a*/"                           => "*"
  "src/a* !src/*b !lib/*b lib/a* c"          => "*"
}

// Every path of up to that many names, each of which is a or b.
fn all_paths(depth: Int) -> List<Text> {
  if depth == 0 { return [] }
  ["a", "b"] + all_paths(depth - 1).flat_map(path => ["a/{path}", "b/{path}"])
}

test "the model treats a name that isn't disputed, and all beneath it, alike" (seed: Int) {
  var rng = random.new(seed)
  for _ in 0..50 {
    endings = random_patterns(edit rng).map(line => line.trim_prefix("!").trim_prefix("/").text())
    lines = List.filled_by(rng.between(1, 10), _ => {
      start = ["a", "b", "!a", "!b", "**", "!**"][rng.below(6)]
      "{start}/{endings[rng.below(endings.size)]}"
    })

    patterns = Patterns.parse(lines.join("\n"))
    first = patterns.enter(patterns.top_scope(), "a") else continue
    second = patterns.enter(patterns.top_scope(), "b") else continue
    :only(names) = patterns.disputed(first, second) else continue
    for path in all_paths(3) {
      if names.has(path.cut('/').0) { continue }
      for is_folder in [false, true] {
        expect is_ignored(lines, "a/{path}", is_folder) == is_ignored(lines, "b/{path}", is_folder)
      }
    }
  }
}
