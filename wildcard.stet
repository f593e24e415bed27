// A pattern for one name, with `*`, `?` and sets. The library glob isn't used for this, since its
// gitignore rules match `?` to a byte and not to a code point.

// A set has the first and the last character of each of its ranges.
type Ranges = List<(Char, Char)>

type Part = star | any_char | char(Char) | one_of(Ranges) | none_of(Ranges)

// The plain text at either end is kept apart, since it rules most names out at once.
pub type Wildcard { prefix: Text, middle: List<Part>, suffix: Text }

const special = ascii_set(`*?[\`)

// Returns none if a backslash has nothing to escape, or a set is unclosed, is empty or holds a `[`
// that isn't escaped.
pub fn Wildcard.parse(text: Str) -> Wildcard? {
  if text.find_in(special) is none { return Wildcard { prefix: text, middle: [], suffix: "" } }

  parts = try parse_parts(text)
  start = parts.find_where(part => part is not :char(_)) else parts.size
  var end = parts.size
  while end > start and parts[end - 1] is :char(_) { end -= 1 }
  Wildcard {
    prefix: spelled(parts[..start]),
    middle: parts[start..end],
    suffix: spelled(parts[end..]),
  }
}

fn spelled(parts: [Part]) -> Text {
  Text.from_chars(parts.filter_map(part => if part is :char(char) { char } else { none }))
}

fn parse_parts(text: Str) -> List<Part>? {
  var parts = List<Part>(), rest = text
  while rest.next_char() is some(char) {
    match char {
      '*' => if parts.last() is not some(:star) { parts.push(:star) }
      '?' => parts.push(:any_char)
      '[' => parts.push(try parse_set(edit rest))
      '\\' => parts.push(:char(try rest.next_char()))
      else => parts.push(:char(char))
    }
  }

  parts
}

// Reads from just after a `[` to just after its `]`.
fn parse_set(edit rest: Str) -> Part? {
  is_negated = rest.starts_with("!") or rest.starts_with("^")
  if is_negated { _ = rest.next_char() }

  var ranges = Ranges()
  while not rest.starts_with("]") {
    first = try parse_member(edit rest)
    if rest.strip_prefix("-") is some(after) and not after.starts_with("]") {
      rest = after
      ranges.push((first, try parse_member(edit rest)))
    } else {
      ranges.push((first, first))
    }
  }

  _ = rest.next_char()
  if ranges.is_empty() { return none }
  if is_negated { :none_of(ranges) } else { :one_of(ranges) }
}

fn parse_member(edit rest: Str) -> Char? {
  char = try rest.next_char()
  match char {
    '\\' => rest.next_char()
    '[' => none
    else => char
  }
}

// The one name that it matches, if it's just plain text.
pub fn Wildcard.only_name(self) -> Str? {
  if @middle.is_empty() { @prefix } else { none }
}

pub inline fn Wildcard.matches(self, name: Str) -> Bool {
  if @middle.is_empty() { return name == @prefix }
  name.strip_prefix(@prefix)?.strip_suffix(@suffix) is some(inner) and parts_match(@middle, inner)
}

// After a mismatch, only the latest star takes another character, since it can take whatever an
// earlier one could have. So the time is at worst the pattern's size times the text's.
fn parts_match(parts: [Part], text: Str) -> Bool {
  var at = 0, rest = text

  // The part after the latest star, and the text that this star hasn't taken.
  var after_star = 0, untaken = text
  while at < parts.size or not rest.is_empty() {
    decreases (untaken.size, parts.size - at)

    if parts.get(at) is some(:star) {
      at += 1
      if at == parts.size { return true }
      (after_star, untaken) = (at, rest)
      continue
    }

    char = rest.next_char() else return false
    if parts.get(at) is some(part) and part.accepts(char) {
      at += 1
    } else if after_star > 0 and untaken.next_char() is not none {
      (at, rest) = (after_star, untaken)
    } else {
      return false
    }
  }

  true
}

fn Part.accepts(self, char: Char) -> Bool {
  match self {
    :star | :any_char => true
    :char(wanted) => char == wanted
    :one_of(ranges) => ranges.any(((first, last)) => first <= char <= last)
    :none_of(ranges) => not ranges.any(((first, last)) => first <= char <= last)
  }
}
