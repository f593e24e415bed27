// A slow model of the words under "Ignoring paths" in README.md. It tries every way to match.

fn set_has(members: [Char], char: Char) -> Bool {
  match members {
    [] => false
    [first, '-', last, ..] => first <= char <= last or set_has(members[3..], char)
    [only, ..] => char == only or set_has(members[1..], char)
  }
}

pub fn name_matches(pattern: [Char], name: [Char]) -> Bool {
  first = pattern.first() else return name.is_empty()
  if first == '*' and name_matches(pattern[1..], name) { return true }
  char = name.first() else return false
  match first {
    '*' => name_matches(pattern, name[1..])
    '[' => {
      end = pattern.find(']') else panic("the set is closed")
      set_has(pattern[1..end], char) and name_matches(pattern[end + 1..], name[1..])
    }
    else => (first == '?' or first == char) and name_matches(pattern[1..], name[1..])
  }
}
