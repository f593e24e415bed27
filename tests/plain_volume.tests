// Compares the volume with a plain Map from paths to what they hold.
import random
import whatchanged { Volume }
import ./steps { Step, perform, random_step }

type Held = file(Text) | folder
type Plain = Map<Text, Held>

fn is_within(path: Str, top: Str) -> Bool { path == top or path.starts_with("{top}/") }

fn has_parent(plain: Plain, path: Str) -> Bool {
  (parent, name) = path.cut_last('/')
  name is none or plain.get(parent) == :folder
}

fn has_children(plain: Plain, path: Str) -> Bool {
  plain.any((other, _) => other.starts_with("{path}/"))
}

// Returns the state after the step, or none if it should be refused.
fn after(plain: Plain, step: Step) -> Plain? {
  var next = copy plain
  match step {
    :write(path, contents) => {
      if not has_parent(plain, path) or plain.get(path) == :folder { return none }
      next[path] = :file(contents)
    }
    :make_folders(path) => for end in 1..=path.size {
      if end < path.size and path[end] != '/' { continue }
      if next.get_or_insert(path[..end], :folder) != :folder { return none }
    }
    :move(from, to) => {
      source = try plain.get(from)
      if from == to { return next }
      if not has_parent(plain, to) or is_within(to, from) or has_children(plain, to) { return none }
      if plain.get(to) is some(target) and (source is :folder) != (target is :folder) {
        return none
      }

      next.retain((path, _) => not is_within(path, from))
      for path, held in plain {
        if is_within(path, from) { next["{to}{path[from.size..]}"] = held }
      }
    }
    :remove(path) => {
      if has_children(plain, path) { return none }
      _ = try next.swap_remove(path)
    }
    :remove_all(path) => {
      if not plain.has(path) { return none }
      next.retain((other, _) => not is_within(other, path))
    }
  }

  next
}

test "the volume agrees with a plain Map of paths" (seed: Int) {
  var rng = random.new(seed), volume = Volume.new(64), plain = Plain()
  for _ in 0..60 {
    step = random_step(edit rng, plain.keys())
    expected = after(plain, step)
    expect perform(edit volume, step) == (expected is not none)
    if expected is some(next) { plain = next }

    expect volume.scan("").listing.keys() == plain.keys().sorted()
    for path, held in plain {
      match held {
        :file(contents) => expect volume.read(path) == contents.bytes
        :folder => expect volume.entry(path) == :folder
      }
    }
  }
}
