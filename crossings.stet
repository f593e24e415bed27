// Finds the untouched nodes that a folder's move has taken into or out of what patterns ignore.

import ./patterns { Disputed, Patterns, Scope }
import ./records { Number }
import ./tree { Tree }
import ./view { View }

// None of these nodes is beneath another.
pub data Crossings { hidden: List<Number> = [], revealed: List<Number> = [] }

// A folder that's listed both times, and its scope each time.
pub data Shift { folder: Number, before: Scope, after: Scope }

// `earlier` is the view from the cursor. A node that has records of its own is left to the fold,
// along with all that's beneath it.
pub fn beneath(earlier: View, ignoring: Patterns, take top: Shift) -> Crossings {
  claim every number in result.hidden { earlier.has(number) }

  tree = earlier.tree
  var found = Crossings {}, pending: List<Shift> = [top]
  while pending.pop() is some(Shift { folder, before, after }) {
    for number in children_among(tree, folder, ignoring.disputed(before, after)) {
      if not earlier.is_untouched(number) { continue }

      (name, kind) = (tree.name(number), tree.node(number).kind())
      match (ignoring.ignores(before, name, kind), ignoring.ignores(after, name, kind)) {
        (true, true) => {}
        (false, true) => found.hidden.push(number)
        (true, false) => found.revealed.push(number)
        (false, false) => if kind == :folder {
          pending.push(Shift {
            folder: number,
            before: ignoring.inside(before, name),
            after: ignoring.inside(after, name),
          })
        }
      }
    }
  }

  found
}

fn children_among(tree: Tree, folder: Number, disputed: Disputed) -> List<Number> {
  children = tree.children(folder) else return []
  match disputed {
    :only(names) => names.keys().filter_map(name => tree.child(folder, name))
    :any_name => List.filled_by(children.size(), position => children.number_at(position))
  }
}
