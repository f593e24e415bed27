// Patterns that say which paths to ignore, by the rules under "Ignoring paths" in README.md.
//
// No whole path is ever matched. Each folder has a *scope*, which says how far into each pattern
// its path has got, and is all that's needed to judge the names in it.

part disputes

import ./paths { is_name }
import ./records { Kind }
import ./wildcard { Wildcard }

// The first line that isn't a good pattern, counted from 1.
pub data BadPattern { line: Size }

BadPattern is Shown {
  fn text(self) -> Text { "line {@line} isn't a valid pattern" }
}

// What a name that matches has to be. `on_the_way` is a folder that the pattern goes on into.
type Target = on_the_way | folder | anything

// One name of a pattern. If it `is_deep`, any number of folders may come before it.
type Step { wildcard: Wildcard, is_deep: Bool, target: Target, brings_back: Bool }

// A position in `Patterns.steps`.
type StepId = Size

// `steps` has each pattern's, in the order of the text. Those that are `everywhere` start a pattern
// and are deep, so they apply in all folders, and scopes leave them out. `tails` has each step's.
pub type Patterns {
  steps: List<Step> = [],
  everywhere: List<StepId> = [],
  top: Scope = Scope {},
  tails: List<Tail> = [],
}

// The steps that a name in some folder could match next, in order.
pub type Scope { next: List<StepId> = [] }

pub const no_patterns = Patterns {}

// Reads a text that has a pattern on each line.
pub fn Patterns.parse(text: Str) -> Patterns fails BadPattern {
  claim fails == any line in lines_of(text) { parse_line(line) is none }
  claim if fails BadPattern { line } {
    1 <= line <= lines_of(text).size and every index in 0..line {
      (parse_line(lines_of(text)[index]) is none) == (index == line - 1)
    }
  }

  claim never panics
  claim terminates

  var patterns = Patterns {}
  for index, line in lines_of(text) {
    steps = parse_line(line) else fail BadPattern { line: index + 1 }
    first = steps.first() else continue
    edit starts = if first.is_deep { patterns.everywhere } else { patterns.top.next }
    starts.push(patterns.steps.size)
    patterns.steps.append(steps)
  }

  patterns.tails = tails_of(patterns.steps)
  patterns
}

// Unlike `Str.lines`, this leaves every line its carriage return, so that the last is like the
// rest.
fn lines_of(text: Str) -> List<Str> { text.trim_prefix("\u{feff}").split('\n').list() }

// Drops the trailing spaces, apart from one that's escaped, as it is after an odd run of
// backslashes.
fn without_padding(line: Str) -> Str {
  trimmed = line.trim_end_chars(" ")
  backslashes = trimmed.size - trimmed.trim_end_chars(`\`).size
  line.first_bytes(trimmed.size + backslashes % 2)
}

// Returns none for a bad line, and no steps for one that's skipped.
fn parse_line(line: Str) -> List<Step>? {
  pattern = without_padding(line.trim_suffix("\r"))
  if pattern == "" or pattern.starts_with("#") { return [] }

  brings_back = pattern.starts_with("!")
  path = pattern.trim_prefix("!").trim_suffix("/")
  names = path.trim_prefix("/").split('/').list()
  if not names.all(is_name) { return none }

  ending: Target = if pattern.ends_with("/") { :folder } else { :anything }
  var steps = List<Step>(), is_deep = not path.has('/')
  for index, name in names {
    target: Target = if index == names.size - 1 { ending } else { :on_the_way }

    // A final `**` is a deep `*`, which is everything inside. Any other makes the next step deep.
    if name == "**" {
      is_deep = true
      if target == :on_the_way { continue }
    }

    steps.push(Step { wildcard: try Wildcard.parse(name), is_deep, target, brings_back })
    is_deep = false
  }

  steps
}

internal fn Patterns.is_empty(self) -> Bool { @steps.is_empty() }

// The scope of the watched folder.
internal fn Patterns.top_scope(self) -> Scope { @top }

// Whether a name is ignored, in a folder that isn't.
internal fn Patterns.ignores(self, scope: Scope, name: Str, kind: Kind) -> Bool {
  claim terminates

  last = max(@last_match(@everywhere, name, kind), @last_match(scope.next, name, kind))
  last != no_match and not @steps[last].brings_back
}

const no_match = -1

fn Patterns.last_match(self, ids: [StepId], name: Str, kind: Kind) -> Int {
  for id in reverse ids {
    if @steps[id].ends_at(name, kind) { return id }
  }

  no_match
}

inline fn Step.ends_at(self, name: Str, kind: Kind) -> Bool {
  (@target == :anything or (@target == :folder and kind == :folder)) and @wildcard.matches(name)
}

// Returns the scope of the folder with this name, or none if it's ignored.
internal fn Patterns.enter(self, scope: Scope, name: Str) -> Scope? {
  if @ignores(scope, name, :folder) { none } else { @inside(scope, name) }
}

// The same, for a folder that's known not to be ignored.
internal fn Patterns.inside(self, scope: Scope, name: Str) -> Scope {
  claim terminates

  var next = scope.next.filter(id => @steps[id].is_deep)
  for ids in [@everywhere[..], scope.next[..]] {
    for id in ids {
      step = @steps[id]
      if step.target == :on_the_way and step.wildcard.matches(name) { next.push(id + 1) }
    }
  }

  // A step can be reached in many ways, and keeping each would take exponential time.
  next.sort()
  next.dedup()
  Scope { next }
}
