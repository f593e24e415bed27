// What's beneath a folder, by path.

import sorted { SortedMap }
import ./patterns { Patterns, Scope }
import ./records { Number }
import ./tree { Node, Tree }
import ./walk { Line }

// What a listing knows of a file. The revision stands in for a time of modification: every write
// gives the file one that's higher than any before it on the volume, and a move keeps it.
pub data Stamp { size: Size, revision: Int }

pub type Entry = file(Stamp) | folder

// Its keys are paths from the listed folder, such as "lib/util.js". That folder itself isn't in it.
pub type Listing = SortedMap<Text, Entry>

pub inline fn stamp_of(file: Node) -> Stamp { Stamp { size: file.size(), revision: file.revision } }

pub inline fn entry_of(node: Node) -> Entry {
  if node.use == :file { :file(stamp_of(node)) } else { :folder }
}

// Lists all that's beneath a node and isn't ignored, which for a file is nothing.
pub fn beneath(tree: Tree, top: Number, ignoring: Patterns) -> Listing {
  // A line that opens a folder has its position in `folders`.
  var listing = Listing.new(), folders: List<(Number, Scope)> = [(top, ignoring.top_scope())]
  walk.in_order(
    0,
    (id, edit lines) => {
      (folder, scope) = copy folders[id]
      children = tree.children(folder) else return
      tree.prefetch_children(children)
      for position in 0..children.size() {
        child = children.number_at(position)
        name = tree.name(child)
        if tree.node(child).kind() == :folder {
          folders.push((child, ignoring.enter(scope, name) else continue))
          lines.push(Line { name, id: folders.size - 1, opens: true })
        } else if ignoring.ignores(scope, name, :file) {
          continue
        }

        lines.push(Line { name, id: child })
      }
    },
    (path, number) => { _ = listing.put(path, entry_of(tree.node(number))) },
  )

  listing
}
