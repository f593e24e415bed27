// Finds the untouched nodes that a folder's move has taken into or out of what patterns ignore.

import ./patterns { Patterns, Scope }
import ./records { Number }
import ./view { View }

// None of these nodes is beneath another.
pub data Crossings { hidden: List<Number> = [], revealed: List<Number> = [] }

// A folder that's listed both times, and its scope each time.
pub data Shift { folder: Number, before: Scope, after: Scope }

// `earlier` is the view from the cursor. A node that has records of its own is left to the fold,
// along with all that's beneath it.
pub fn beneath(earlier: View, ignoring: Patterns, take top: Shift) -> Crossings {
  tree = earlier.tree
  var found = Crossings {}, pending: List<Shift> = [top]
  while pending.pop() is some(Shift { folder, before, after }) {
    if before == after { continue }
    children = tree.children(folder) else continue
    for position in 0..children.size() {
      number = children.number_at(position)
      if not earlier.is_untouched(number) { continue }

      (name, kind) = (tree.name(number), tree.node(number).kind())
      match (ignoring.ignores(before, name, kind), ignoring.ignores(after, name, kind)) {
        (true, true) => {}
        (false, true) => found.hidden.push(number)
        (true, false) => found.revealed.push(number)
        (false, false) => if kind == :folder {
          pending.push(Shift {
            folder: number,
            before: ignoring.inside(before, name),
            after: ignoring.inside(after, name),
          })
        }
      }
    }
  }

  found
}
