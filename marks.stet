// The marks on folders, by which a poll can tell that nothing has changed without folding records.

part of tree

// Notes that something in a folder has changed.
pub inline fn Tree.mark_changed(edit self, folder: Number, position: Int) {
  proved require @is_tidy()
  claim @is_tidy() and @has_rows_of(old self) and @has_children_of(old self)
  claim if (old self).is_rooted() { @is_rooted() }
  claim @adds_marks_to(old self, folder, position)

  var at = folder
  loop {
    invariant at == folder or (@is_folder(folder) and @changed_at(folder) == position)
    invariant every number: Number {
      @changed_at(number) == (old self).changed_at(number)
        or (@changed_at(number) == position
          and (@row(number).parent == at or @changed_at(@row(number).parent) == position))
    }

    @folder(at).changed_at = position
    if at == root { break }
    at = @nodes[at].parent
  }
}

// Notes that a folder has been made or moved.
pub fn Tree.mark_placed(edit self, folder: Number, position: Int) {
  proved require @is_tidy()
  claim @is_tidy() and @has_rows_of(old self) and @has_children_of(old self)
  claim if (old self).is_rooted() { @is_rooted() }
  claim every number: Number {
    @changed_at(number) == (old self).changed_at(number)
      and @placed_at(number)
        == if number == folder { position } else { (old self).placed_at(number) }
  }

  @folder(folder).placed_at = position
}

// Whether a path has led to the same folder ever since a position, and nothing beneath that has
// changed. The position can't be from before the volume was mounted.
pub fn Tree.is_quiet_since(self, path: Str, position: Int) -> Bool {
  proved require @is_sound()
  claim every earlier: Tree {
    if result and earlier.is_sound() and @marks_rise() and @marks_changes_from(earlier, position) {
      @lists_the_same(earlier, path)
    }
  }

  var at = root
  spec names = path.parts('/')
  spec var done = 0
  for piece in path.split('/') {
    invariant 0 <= done <= names.size and _rest.remaining() == names[done..]
    invariant every earlier: Tree {
      if @marks_changes_from(earlier, position) { earlier.leads(root, names[..done], at) }
    }

    spec done += 1
    if is_skipped(piece) { continue }
    at = @child(at, piece) else return false
    if @nodes[at].use != :folder or @folder(at).placed_at > position { return false }
  }

  if @folder(at).changed_at > position { return false }
  prove every earlier: Tree {
    if earlier.is_sound() and @marks_rise() and @marks_changes_from(earlier, position) {
      @is_same_beneath(earlier, at)
    }
  } by {
    quiet_is_unchanged(self, earlier, position, at)
  }

  true
}

pub spec fn Tree.changed_at(self, number: Number) -> Int {
  if @has_slot(number) { @folders[@nodes[number].extent.at].changed_at } else { 0 }
}

pub spec fn Tree.placed_at(self, number: Number) -> Int {
  if @has_slot(number) { @folders[@nodes[number].extent.at].placed_at } else { 0 }
}

pub spec fn Tree.is_unmarked(self) -> Bool {
  every number: Number { @changed_at(number) == 0 and @placed_at(number) == 0 }
}

// Whether a change beneath a folder also counts as one beneath its parent.
pub spec fn Tree.marks_rise(self) -> Bool {
  every number: Number {
    number == root or @changed_at(number) <= @changed_at(@row(number).parent)
  }
}

pub spec fn Tree.is_marked_up_to(self, end: Int) -> Bool {
  @marks_rise() and every number: Number {
    0 <= @changed_at(number) <= end and @placed_at(number) <= end
  }
}

// Whether each difference from an earlier tree has a mark that's later than `position`.
pub spec fn Tree.marks_changes_from(self, earlier: Tree, position: Int) -> Bool {
  every number: Number {
    (if @is_quiet(number, position) {
      earlier.is_folder(number) and @changed_at(number) == earlier.changed_at(number)
    })
      and (if @is_unmoved(number, position) {
        @row(number) == earlier.row(number) and @placed_at(number) == earlier.placed_at(number)
      })
      and (if @has(number) and @is_quiet(@row(number).parent, position) {
        @row(number) == earlier.row(number)
      })
      and (if earlier.has(number) and @is_quiet(earlier.row(number).parent, position) {
        @row(number) == earlier.row(number)
      })
  }
}

spec fn Tree.is_quiet(self, folder: Number, position: Int) -> Bool {
  @is_folder(folder) and @changed_at(folder) <= position
}

spec fn Tree.is_unmoved(self, folder: Number, position: Int) -> Bool {
  @is_folder(folder) and @placed_at(folder) <= position
}

pub spec fn Tree.has_marks_of(self, other: Tree) -> Bool {
  every number: Number {
    @changed_at(number) == other.changed_at(number)
      and @placed_at(number) == other.placed_at(number)
  }
}

// The same, for the folders that are left.
pub spec fn Tree.keeps_marks_of(self, other: Tree) -> Bool {
  every number: Number {
    if @has(number) {
      @changed_at(number) == other.changed_at(number)
        and @placed_at(number) == other.placed_at(number)
    }
  }
}

// Whether the folder is marked at `position`, and so is the parent of any whose mark is new.
pub spec fn Tree.adds_marks_to(self, other: Tree, folder: Number, position: Int) -> Bool {
  @is_folder(folder) and @changed_at(folder) == position and every number: Number {
    @placed_at(number) == other.placed_at(number)
      and (@changed_at(number) == other.changed_at(number)
        or (@changed_at(number) == position
          and (number == root or @changed_at(@row(number).parent) == position)))
  }
}
