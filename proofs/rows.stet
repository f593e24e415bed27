// The terms in which proofs speak of the file table. None of them says that the names in a folder
// differ, or that a search finds each one. Those rest on the folder's index, which is only tested.

part of tree

// All that a listing takes from one row.
pub spec data Row {
  use: Use,
  parent: Number,
  name: List<u8>,
  size: Int,
  revision: Int,
  checksum: u32,
}

pub spec fn Row.has_stamp_of(self, other: Row) -> Bool {
  @size == other.size and @revision == other.revision and @checksum == other.checksum
}

pub spec fn Tree.row(self, number: Number) -> Row {
  if @nodes.get(number) is some(node) and node.use != :vacant {
    Row {
      use: node.use,
      parent: node.parent,
      name: spelled(node.letters, node.name_size, @names_apart.get(number)),
      size: node.extent.size,
      revision: node.revision,
      checksum: node.checksum,
    }
  } else {
    Row { use: :vacant, parent: root, name: [], size: 0, revision: 0, checksum: 0 }
  }
}

spec fn spelled(letters: [Ascii; max_letters], size: u8, apart: Text?) -> [u8] {
  opaque

  if size <= max_letters { return letters[..size].as_str().bytes }
  if apart is some(name) { name.bytes } else { [] }
}

pub spec fn Tree.has(self, number: Number) -> Bool { @row(number).use != :vacant }

pub spec fn Tree.is_folder(self, number: Number) -> Bool { @row(number).use == :folder }

// Whether a node's row says that it's in the folder.
pub spec fn Tree.is_in(self, number: Number, folder: Number) -> Bool {
  number != root and @has(number) and @row(number).parent == folder
}

// How many times a number is among a folder's children.
pub spec fn Tree.listed(self, number: Number, folder: Number) -> Int {
  if @has_slot(folder) { @folders[@nodes[folder].extent.at].children.count(number) } else { 0 }
}

spec fn Tree.has_slot(self, number: Number) -> Bool {
  number < @nodes.size
    and @nodes[number].use == :folder
    and @nodes[number].extent.at < @folders.size
}

// Whether each folder has its own place in `folders`, and what's listed as vacant is so.
pub spec fn Tree.is_tidy(self) -> Bool {
  opaque

  (every number in @vacant { number < @nodes.size and @nodes[number].use == :vacant })
    and has_no_repeats(@vacant)
    and (every at in @vacant_folders { at < @folders.size and @folders[at].is_blank() })
    and has_no_repeats(@vacant_folders)
    and every number, node in @nodes {
      if node.use == :folder {
        node.extent.at < @folders.size
          and (every at in @vacant_folders { at != node.extent.at })
          and every position, other in @nodes {
            if other.use == :folder and position != number { other.extent.at != node.extent.at }
          }
      }
    }
}

spec fn Folder.is_blank(self) -> Bool {
  @children.size() == 0 and @changed_at == 0 and @placed_at == 0
}

spec fn has_no_repeats(items: [Size]) -> Bool {
  every later in 0..items.size {
    every at in 0..later { items[at] != items[later] }
  }
}

// Whether each folder's children are just the nodes whose rows say that they're in it.
pub spec fn Tree.is_sound(self) -> Bool {
  @is_tidy() and @is_folder(root) and @row(root).parent == root and every number: Number {
    every folder: Number { @listed(number, folder) == Int(@is_in(number, folder)) }
  }
}

pub spec fn Tree.has_rows_of(self, other: Tree) -> Bool {
  @row_count() >= other.row_count() and every number: Number { @row(number) == other.row(number) }
}

pub spec fn Tree.differs_only_at(self, other: Tree, changed: Number) -> Bool {
  @row_count() >= other.row_count()
    and every number: Number { number == changed or @row(number) == other.row(number) }
}

pub spec fn Tree.has_children_of(self, other: Tree) -> Bool {
  every number: Number {
    every folder: Number { @listed(number, folder) == other.listed(number, folder) }
  }
}

// Whether the only difference in the children is that `parent` has one more.
spec fn Tree.adds_child_to(self, other: Tree, child: Number, parent: Number) -> Bool {
  every number: Number {
    every folder: Number {
      @listed(number, folder)
        == other.listed(number, folder) + Int(number == child and folder == parent)
    }
  }
}

// Whether the top has gone, and nothing else has changed but what has gone along with its folder.
pub spec fn Tree.is_cut_from(self, other: Tree, top: Number) -> Bool {
  @row_count() >= other.row_count() and not @has(top) and every number: Number {
    @row(number) == other.row(number)
      or (not @has(number) and (number == top or not @has(other.row(number).parent)))
  }
}

// Whether the nodes below `end` are among their folders' children, and no others are.
spec fn Tree.is_linked_below(self, end: Int) -> Bool {
  every number: Number {
    every folder: Number {
      @listed(number, folder) == Int(number < end and @is_in(number, folder))
    }
  }
}

// Whether there are only rows so far, with no children and no marks.
spec fn Tree.is_loose(self) -> Bool {
  opaque

  @is_tidy() and @is_linked_below(0) and @is_unmarked()
}

// Whether the names lead down from the top to a node. Empty ones and "." are skipped.
pub spec fn Tree.leads(self, top: Number, names: [[u8]], number: Number) -> Bool {
  name = names.last() else return number == top
  above = names[..names.size - 1]
  if name == "" or name == "." { return @leads(top, above, number) }
  number != root
    and @has(number)
    and @row(number).name == name
    and @leads(top, above, @row(number).parent)
}

// Whether a path leads to the same folder in both trees, and all the paths beneath it do to the
// same nodes, with the same stamps.
pub spec fn Tree.lists_the_same(self, other: Tree, path: Str) -> Bool {
  any top: Number {
    @leads(root, path.parts('/'), top)
      and other.leads(root, path.parts('/'), top)
      and @is_same_beneath(other, top)
  }
}

pub spec fn Tree.is_same_beneath(self, other: Tree, top: Number) -> Bool {
  every names: List<List<u8>> {
    every number: Number {
      @leads(top, names, number) == other.leads(top, names, number)
        and (number == top or not @leads(top, names, number) or @row(number) == other.row(number))
    }
  }
}
