// What's beneath a folder, by path.

import sorted { SortedMap }
import ./by_number { ByNumber }
import ./patterns { Patterns, Scope }
import ./records { Number }
import ./tree { Node, Tree }
import ./walk { Line }

// What a listing knows of a file. The revision stands in for a time of modification: every write
// gives the file one that's higher than any before it on the volume, and a move keeps it. Going
// back to an older image lets a revision be given again, so the XXH32 of the contents is there too.
pub data Stamp { size: Size, revision: Int, checksum: u32 }

pub type Entry = file(Stamp) | folder

// Its keys are paths from the listed folder, such as "lib/util.js". That folder itself isn't in it.
pub type Listing = SortedMap<Text, Entry>

pub inline fn stamp_of(file: Node) -> Stamp {
  Stamp { size: file.size(), revision: file.revision, checksum: file.checksum }
}

pub inline fn entry_of(node: Node) -> Entry {
  if node.use == :file { :file(stamp_of(node)) } else { :folder }
}

// Lists all that's beneath a node and isn't ignored, which for a file is nothing.
pub fn beneath(tree: Tree, top: Number, ignoring: Patterns) -> Listing {
  if ignoring.is_empty() { return chosen_beneath(tree, top, _ => true) }

  var scopes = ByNumber<Scope>.new()
  _ = scopes.add(top, ignoring.top_scope())
  chosen_beneath(tree, top, number => {
    (node, name) = (tree.node(number), tree.name(number))
    id = scopes.find(node.parent) else panic("a folder is chosen before what it holds")
    if node.kind() == :file { return not ignoring.ignores(scopes.at(id), name, :file) }

    scope = ignoring.enter(scopes.at(id), name) else return false
    _ = scopes.add(number, scope)
    true
  })
}

// A folder that isn't chosen isn't looked into.
inline fn chosen_beneath(tree: Tree, top: Number, choose: fn(Number) -> Bool) -> Listing {
  var listing = Listing.new()
  walk.in_order(
    top,
    (folder, edit lines) => {
      children = tree.children(folder) else return
      tree.prefetch_children(children)
      for position in 0..children.size() {
        child = children.number_at(position)
        if not choose(child) { continue }
        name = tree.name(child)
        lines.push(Line { name, id: child })
        if tree.node(child).kind() == :folder { lines.push(Line { name, id: child, opens: true }) }
      }
    },
    (path, number) => { _ = listing.put(path, entry_of(tree.node(number))) },
  )

  listing
}
