// A pattern for one name, with `*`, `?` and sets. The library glob isn't used for this, since its
// gitignore rules match `?` to a byte and not to a code point.

// A set has the first and the last character of each of its ranges.
type Part = star | any_char | char(Char) | set(List<(Char, Char)>)

// The plain text at either end is kept apart, since it rules most names out at once.
pub type Wildcard { prefix: Text, middle: List<Part>, suffix: Text }

const opens_part = ascii_set("*?[")
const not_in_set = ascii_set("[!^")

// Returns none if a set is unclosed or empty, or holds `[`, `!` or `^`.
pub fn Wildcard.parse(text: Str) -> Wildcard? {
  start = text.find_in(opens_part) else return Wildcard { prefix: text, middle: [], suffix: "" }
  var end = text.size
  while text[end - 1] is not '*' | '?' | '[' | ']' { end -= 1 }
  Wildcard { prefix: text[..start], middle: try parse_parts(text[start..end]), suffix: text[end..] }
}

fn parse_parts(text: Str) -> List<Part>? {
  var parts = List<Part>(), rest = text
  while rest.next_char() is some(char) {
    match char {
      '*' => if parts.last() is not some(:star) { parts.push(:star) }
      '?' => parts.push(:any_char)
      '[' => {
        (members, after) = rest.cut(']')
        rest = try after
        parts.push(try parse_set(members))
      }
      else => parts.push(:char(char))
    }
  }

  parts
}

fn parse_set(members: Str) -> Part? {
  if members.is_empty() or members.find_in(not_in_set) is not none { return none }

  var ranges = List<(Char, Char)>(), rest = members
  while rest.next_char() is some(first) {
    var ahead = rest
    if ahead.next_char() == '-' and ahead.next_char() is some(last) {
      ranges.push((first, last))
      rest = ahead
    } else {
      ranges.push((first, first))
    }
  }

  :set(ranges)
}

// The one name that it matches, if it's just plain text.
pub fn Wildcard.only_name(self) -> Str? {
  if @middle.is_empty() { @prefix } else { none }
}

pub inline fn Wildcard.matches(self, name: Str) -> Bool {
  if @middle.is_empty() { return name == @prefix }
  name.strip_prefix(@prefix)?.strip_suffix(@suffix) is some(inner) and parts_match(@middle, inner)
}

// After a mismatch, only the latest star takes another character, since it can take whatever an
// earlier one could have. So the time is at worst the pattern's size times the text's.
fn parts_match(parts: [Part], text: Str) -> Bool {
  var at = 0, rest = text

  // The part after the latest star, and the text that this star hasn't taken.
  var after_star = 0, untaken = text
  while at < parts.size or not rest.is_empty() {
    decreases (untaken.size, parts.size - at)

    if parts.get(at) is some(:star) {
      at += 1
      if at == parts.size { return true }
      (after_star, untaken) = (at, rest)
      continue
    }

    char = rest.next_char() else return false
    if parts.get(at) is some(part) and part.accepts(char) {
      at += 1
    } else if after_star > 0 and untaken.next_char() is not none {
      (at, rest) = (after_star, untaken)
    } else {
      return false
    }
  }

  true
}

fn Part.accepts(self, char: Char) -> Bool {
  match self {
    :star | :any_char => true
    :char(wanted) => char == wanted
    :set(ranges) => ranges.any(((first, last)) => first <= char <= last)
  }
}
