// Lemmas that show that every node's parents lead to the root.

part of tree

// Whether a climb from any of these nodes stays among them, unless it comes to `exit`.
pub spec fn Tree.is_trap_but_for(self, nodes: [Number], exit: Number) -> Bool {
  every number in nodes {
    number != root and (number == exit or nodes.has(@row(number).parent))
  }
}

pub spec fn Tree.is_trap(self, nodes: [Number]) -> Bool { @is_trap_but_for(nodes, root) }

// Whether no folders hold each other.
pub spec fn Tree.is_rooted(self) -> Bool {
  opaque

  every nodes: List<Number> { nodes.is_empty() or not @is_trap(nodes) }
}

// Whether a climb from the node comes to the root without meeting the folder.
pub spec fn Tree.is_outside(self, number: Number, folder: Number) -> Bool {
  opaque

  every nodes: List<Number> { not (nodes.has(number) and @is_trap_but_for(nodes, folder)) }
}

pub spec fn Tree.keeps_parents_of(self, other: Tree) -> Bool {
  every number: Number {
    not @has(number) or @row(number).parent == other.row(number).parent
  }
}

pub proof fn stays_rooted(before: Tree, after: Tree) {
  require after.keeps_parents_of(before)

  claim if before.is_rooted() { after.is_rooted() }
}

pub proof fn stays_outside(before: Tree, after: Tree, number: Number, folder: Number) {
  require after.keeps_parents_of(before)

  claim if before.is_outside(number, folder) { after.is_outside(number, folder) }
}

proof fn folder_stays_rooted(before: Tree, after: Tree, moved: Number) {
  require before.is_rooted(), after.differs_only_at(before, moved)
  require before.is_outside(after.row(moved).parent, moved)

  claim after.is_rooted()

  // A new loop would have to go through the moved folder's new parent.
  prove every nodes: List<Number> {
    if after.is_trap(nodes) {
      before.is_trap_but_for(nodes, moved)
        and (nodes.has(after.row(moved).parent) or before.is_trap(nodes))
    }
  }
}

proof fn leaf_stays_rooted(before: Tree, after: Tree, leaf: Number) {
  require before.is_rooted(), after.differs_only_at(before, leaf)
  require every number: Number { after.row(number).parent != leaf }

  claim after.is_rooted()

  prove every nodes: List<Number> {
    if after.is_trap(nodes) { nodes.is_empty() }
  } by {
    others = nodes.filter(number => number != leaf)
    prove before.is_trap(others)
  }
}

pub proof fn parents_are_folders(tree: Tree) {
  require tree.is_sound()

  claim every number: Number { tree.is_folder(tree.row(number).parent) }
}
