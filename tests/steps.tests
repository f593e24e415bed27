// Calls on a volume, as data that tests can make up.
import random { Rng }
import whatchanged { Refused, Volume }

pub type Step =
  | write(Text, Text)
  | make_folders(Text)
  | move(Text, Text)
  | remove(Text)
  | remove_all(Text)

// Returns false if the volume refused the step.
pub fn perform(edit volume: Volume, step: Step) -> Bool {
  {
    match step {
      :write(path, contents) => volume.write(path, contents)
      :make_folders(path) => volume.make_folders(path)
      :move(from, to) => volume.move(from, to)
      :remove(path) => volume.remove(path)
      :remove_all(path) => volume.remove_all(path)
    }

    true
  } catch Refused(_) {
    false
  }
}

// With so few names, steps often meet at one path. "a-" sorts between "a" and "a/b".
const names: List<Text> = ["a", "a-", "b"]

// Picks one of the paths that exist, or a name in one of them or in the root. Paths that were made
// up from nothing would mostly be refused.
pub fn random_path(edit rng: Rng, existing: [Text]) -> Text {
  name = names[rng.below(names.size)]
  if existing.is_empty() or rng.chance(0.25) { return name }
  path = existing[rng.below(existing.size)]
  if rng.chance(0.5) { path } else { "{path}/{name}" }
}

// A size for the change record. Small ones are as likely as large ones.
pub fn random_capacity(edit rng: Rng) -> Int { rng.between(1, 1 << rng.below(12)) }

pub fn random_step(edit rng: Rng, existing: [Text]) -> Step {
  path = random_path(edit rng, existing)
  match rng.below(16) {
    0..=3 => :write(path, "{rng.below(20)}")
    4..=6 => :make_folders(path)
    7..=13 => :move(rng.choice(existing) else path, path)
    14 => :remove(path)
    else => :remove_all(path)
  }
}
