// The volume's file table, as it is now. It works by number, and records nothing.

import ./records { Kind, Number, root }

// A file's revision is the journal's position just after its last write, so no two files, and no
// two writes of one file, have the same one.
pub data File { contents: List<u8>, revision: Int }

pub type Body = file(File) | folder(Map<Text, Number>)

// The root is its own parent, and has an empty name.
pub data Node { parent: Number, name: Text, body: Body }

pub fn Node.kind(self) -> Kind {
  if @body is :file(_) { :file } else { :folder }
}

// `vacant` lists the rows that are none.
pub type Tree { nodes: List<Node?>, vacant: List<Number> = [] }

pub fn Tree.new() -> Tree {
  Tree { nodes: [Node { parent: root, name: "", body: :folder(Map()) }] }
}

// Builds a table from rows whose folders are all still empty. Returns none unless they make one
// tree, in which every node has a path.
pub fn Tree.restore(take rows: List<Node?>) -> Tree? {
  var tree = Tree { nodes: rows }
  top = try tree.get(root)
  if top.kind() != :folder or top.parent != root or top.name != "" { return none }

  for number in 1..tree.nodes.size {
    node = tree.get(number) else {
      tree.vacant.push(number)
      continue
    }

    (parent, name) = (node.parent, copy node.name)
    if not is_name(name) or (try tree.children(parent)).has(name) { return none }
    tree.link(number, parent, name)
  }

  // Folders that hold each other in a loop can't be reached from the root.
  if tree.subtree(root).size + tree.vacant.size != tree.nodes.size { return none }
  tree
}

fn is_name(name: Str) -> Bool { name is not "" | "." | ".." and not name.has('/') }

pub fn Tree.row_count(self) -> Size { @nodes.size }

pub fn Tree.get(self, number: Number) -> read Node? { try @nodes.get(number) }

pub fn Tree.node(self, number: Number) -> read Node {
  @get(number) else panic("the number is in use")
}

fn Tree.row(self, number: Number) -> edit Node { @nodes[number] else panic("the number is in use") }

// Returns none unless the number is a folder's.
pub fn Tree.children(self, number: Number) -> read Map<Text, Number>? {
  :folder(children) = (try @get(number)).body else return none
  children
}

pub fn Tree.child(self, parent: Number, name: Str) -> Number? {
  try (try @children(parent)).get(name)
}

// Whether the node is that folder, or anywhere beneath it.
pub fn Tree.is_within(self, number: Number, folder: Number) -> Bool {
  var at = number
  while at != folder and at != root { at = @node(at).parent }
  at == folder
}

// Returns the node and all that's beneath it, with each folder before what it holds.
pub fn Tree.subtree(self, top: Number) -> List<Number> {
  var found: List<Number> = [top], done = 0
  while done < found.size {
    if @children(found[done]) is some(children) {
      for name in children.keys().sorted() { found.push(children[name]) }
    }

    done += 1
  }

  found
}

pub fn Tree.add(edit self, parent: Number, name: Str, take body: Body) -> Number {
  number = @vacant.pop() else @add_row()
  @nodes[number] = Node { parent, name, body }
  @link(number, parent, name)
  number
}

fn Tree.add_row(edit self) -> Number {
  @nodes.push(none)
  @nodes.size - 1
}

pub fn Tree.set_file(edit self, number: Number, take file: File) { @row(number).body = :file(file) }

pub fn Tree.move(edit self, number: Number, parent: Number, name: Str) {
  var node = @detach(number)
  node.parent = parent
  node.name = name
  @nodes[number] = node
  @link(number, parent, name)
}

// Removes a file or an empty folder.
pub fn Tree.remove(edit self, number: Number) {
  _ = @detach(number)
  @vacant.push(number)
}

fn Tree.link(edit self, number: Number, parent: Number, name: Str) {
  :folder(children) = edit @row(parent).body else panic("a parent is a folder")
  children[name] = number
}

// Takes a node out of its row and out of its folder.
fn Tree.detach(edit self, number: Number) -> Node {
  node = @nodes[number].take() else panic("the number is in use")
  :folder(children) = edit @row(node.parent).body else panic("a parent is a folder")
  children.swap_remove(node.name)
  node
}
