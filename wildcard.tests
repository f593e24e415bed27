import ./tests/patterns_in_words { is_well_formed, name_matches, symbols }

fn is_match(pattern: Str, name: Str) -> Bool {
  (Wildcard.parse(pattern) else panic("a good pattern")).matches(name)
}

test is_match {
  "*.js", ".js"       => true
  "*", ".git"         => true
  "*.js", "a.JS"      => false
  "a*a", "a"          => false
  "a***b", "ab"       => true
  "?", "🙂"           => true
  "??", "é"           => false
  "??", "e\u{301}"    => true
  "log[0-9_]", "log_" => true
  "log[0-9_]", "log-" => false
  "[α-ω]", "λ"        => true
  "[a-][-a]", "--"    => true
  "[a-c-e]", "d"      => false
  "[z-a]", "z"        => false
  "[*?]", "a"         => false
  `[a\-c]`, "b"       => false
  `[\[-\]]`, `\`      => true
  "[!a]", "🙂"        => true
  "[!z-a]", "z"       => true
  "[a!][a^]", "!^"    => true
  "[^!]", "!"         => false
  `\[*\?`, "[a?"      => true
  `\[*\?`, "[ab"      => false
  "*]^!", "a]^!"      => true
}

test "a set that's unclosed or empty, or holds a bare [, is refused" {
  bad = each("[", "[a", "*[a", "[a]b[", "[]", "[]a]", "[[]", "[[:digit:]]", "[!]", "[^]a]", "[A-[]")
  expect Wildcard.parse(bad) is none
}

// Every text of up to that many pieces.
fn all_texts(pieces: [Str], count: Int) -> List<Text> {
  if count == 0 { return [""] }
  [""] + all_texts(pieces, count - 1).flat_map(text => pieces.map(piece => "{piece}{text}"))
}

test "every short pattern matches the short names that the model says" {
  names = all_texts(["a", "b", "é"], 5)
  for text in all_texts(["a", "é", "*", "?", "[b-é]"], 5) {
    wildcard = Wildcard.parse(text) else panic("a good pattern")
    pattern = symbols(text.char_list())
    for name in names {
      expect wildcard.matches(name) == name_matches(pattern, name.char_list())
    }
  }
}

test "every short set is refused, or matches the characters, as the model says" {
  for inside in all_texts(["a", "é", "-", "!", "^", "[", "]", `\`], 5) {
    text = "[{inside}]"
    pattern = symbols(text.char_list())
    expect (Wildcard.parse(text) is not none) == is_well_formed(pattern)
    wildcard = Wildcard.parse(text) else continue
    for char in ` !-0[\]^abé🙂`.chars {
      expect wildcard.matches("{char}") == name_matches(pattern, [char])
    }
  }
}

test "many stars don't make a match hang" {
  expect not is_match("{"*a".repeat(1000)}*b*", "a".repeat(10_000))
  expect is_match("{"*".repeat(10_000)}?", "a".repeat(10_000))
}
