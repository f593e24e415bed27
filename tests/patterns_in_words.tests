// A slow model of the words under "Ignoring paths" in README.md. It tries every way to match.
import random { Rng }

// A character that follows a backslash is `quoted`, and stands for itself. So a backslash is only
// `bare` if it ends the text.
pub type Symbol = bare(Char) | quoted(Char)

fn Symbol.char(self) -> Char {
  match self {
    :bare(char) | :quoted(char) => char
  }
}

pub fn symbols(chars: [Char]) -> List<Symbol> {
  match chars {
    [] => []
    ['\\', next, ..] => [Symbol.quoted(next)] + symbols(chars[2..])
    [first, ..] => [Symbol.bare(first)] + symbols(chars[1..])
  }
}

fn is_negated(set: [Symbol]) -> Bool { set is [:bare('!' | '^'), ..] }

fn set_has(members: [Symbol], char: Char) -> Bool {
  match members {
    [] => false
    [first, :bare('-'), last, ..] =>
      first.char() <= char <= last.char() or set_has(members[3..], char)
    [only, ..] => char == only.char() or set_has(members[1..], char)
  }
}

pub fn name_matches(pattern: [Symbol], name: [Char]) -> Bool {
  first = pattern.first() else return name.is_empty()
  if first == :bare('*') and name_matches(pattern[1..], name) { return true }
  char = name.first() else return false
  match first {
    :bare('*') => name_matches(pattern, name[1..])
    :bare('[') => {
      end = pattern.find(:bare(']')) else panic("the set is closed")
      set = pattern[1..end]
      fits = if is_negated(set) { not set_has(set[1..], char) } else { set_has(set, char) }
      fits and name_matches(pattern[end + 1..], name[1..])
    }
    else => (first == :bare('?') or first.char() == char) and name_matches(pattern[1..], name[1..])
  }
}

pub fn is_well_formed(pattern: [Symbol]) -> Bool {
  start = pattern.find(:bare('[')) else return not pattern.has(:bare('\\'))
  rest = pattern[start + 1..]
  set = rest[..rest.find(:bare(']')) else return false]
  set.size > Int(is_negated(set)) and not set.has(:bare('[')) and is_well_formed(rest[set.size..])
}

// What's left of a line once its ending is dropped, or none if it's skipped.
pub fn pattern_on(line: Str) -> Str? {
  var pattern = line.trim_suffix("\r")
  while symbols(pattern.char_list()).last() == :bare(' ') { pattern = pattern.trim_suffix(" ") }
  if pattern == "" or pattern.starts_with("#") { none } else { pattern }
}

pub fn is_bad(pattern: Str) -> Bool {
  pattern.trim_prefix("!").trim_prefix("/").trim_suffix("/").split('/').any(name => {
    name is "" | "." | ".." or not is_well_formed(symbols(name.char_list()))
  })
}

fn names_match(pattern: [Str], path: [Str]) -> Bool {
  first = pattern.first() else return path.is_empty()
  name = path.first() else return false
  if first == "**" {
    return pattern.size == 1 or names_match(pattern[1..], path) or names_match(pattern, path[1..])
  }

  name_matches(symbols(first.char_list()), name.char_list())
    and names_match(pattern[1..], path[1..])
}

fn path_matches(pattern: Str, path: [Str], is_folder: Bool) -> Bool {
  if pattern.ends_with("/") and not is_folder { return false }
  body = pattern.trim_suffix("/")
  if body.has('/') {
    return names_match(body.trim_prefix("/").split('/').list(), path)
  }

  name_matches(symbols(body.char_list()), path[path.size - 1].char_list())
}

// Each of the lines is a good pattern, with nothing to drop.
pub fn is_ignored(lines: [Text], path: Str, is_folder: Bool) -> Bool {
  names = path.split('/').list()
  for end in 1..=names.size {
    last = lines.last_where(line => {
      path_matches(line.trim_prefix("!"), names[..end], is_folder or end < names.size)
    })

    if last is some(line) and not line.starts_with("!") { return true }
  }

  false
}

// These tell the names in steps.tests apart in each way that they can be.
const wildcards: List<Text> = ["a", "a", "a-", "b", "b", "*", "**", "**", "?", "a*", "*[b-]"]

fn random_names(edit rng: Rng, count: Int) -> List<Text> {
  List.filled_by(count, _ => wildcards[rng.below(wildcards.size)])
}

// The patterns often end alike, so that different folders are often treated the same, or nearly so.
pub fn random_patterns(edit rng: Rng) -> List<Text> {
  endings = List.filled_by(3, _ => random_names(edit rng, rng.between(1, 2)))
  List.filled_by(rng.between(1, 6), _ => {
    names = random_names(edit rng, rng.below(3)) + endings[rng.below(endings.size)]
    start = ["", "", "/", "/", "!", "!/"][rng.below(6)]
    "{start}{names.join("/")}{if rng.chance(0.25) { "/" } else { "" }}"
  })
}
