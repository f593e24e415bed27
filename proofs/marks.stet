// Lemmas that follow marks up and down the tree.

part of tree

proof fn quiet_is_unchanged(tree: Tree, earlier: Tree, position: Int, top: Number) {
  require tree.is_sound(),
    earlier.is_sound(),
    tree.marks_rise(),
    tree.marks_changes_from(earlier, position)
  require tree.is_quiet(top, position)

  claim tree.is_same_beneath(earlier, top)

  prove every names: List<List<u8>> {
    every number: Number { is_quiet_at(tree, earlier, position, top, names, number) }
  } by {
    quiet_along(tree, earlier, position, top, names)
  }
}

spec fn is_quiet_at(
  tree: Tree,
  earlier: Tree,
  position: Int,
  top: Number,
  names: [[u8]],
  number: Number,
) -> Bool {
  tree.leads(top, names, number) == earlier.leads(top, names, number)
    and if tree.leads(top, names, number) and number != top {
      tree.row(number) == earlier.row(number) and tree.changed_at(number) <= position
    }
}

proof fn quiet_along(tree: Tree, earlier: Tree, position: Int, top: Number, names: [[u8]]) {
  require tree.is_sound(),
    earlier.is_sound(),
    tree.marks_rise(),
    tree.marks_changes_from(earlier, position)
  require tree.is_quiet(top, position)

  decreases names.size
  claim every number: Number { is_quiet_at(tree, earlier, position, top, names, number) }

  if names.size > 0 {
    quiet_along(tree, earlier, position, top, names[..names.size - 1])
  }
}

// Whether a node has just moved between these folders, and perhaps replaced another.
pub spec fn Tree.has_moved(
  self,
  earlier: Tree,
  moved: Number,
  source: Number,
  target: Number,
) -> Bool {
  earlier.row(moved).parent == source
    and @is_in(moved, target)
    and @keeps_marks_of(earlier)
    and @row(moved).use == earlier.row(moved).use
    and every number: Number {
      number == moved
        or @row(number) == earlier.row(number)
        or (not @has(number)
          and (earlier.is_in(number, target) or not @has(earlier.row(number).parent)))
    }
}

// Whether the tree has just gained these folders, each in the one before, with `top` above them
// all.
pub spec fn Tree.has_made(
  self,
  earlier: Tree,
  top: Number,
  made: [Number],
  start: Int,
  end: Int,
) -> Bool {
  (every at, number in made {
    not earlier.has(number)
      and @is_folder(number)
      and start < @placed_at(number) <= end
      and @is_in(number, if at == 0 { top } else { made[at - 1] })
  })
    and every number: Number {
      @changed_at(number) == earlier.changed_at(number)
        and (made.has(number)
          or (@row(number) == earlier.row(number)
            and @placed_at(number) == earlier.placed_at(number)))
    }
}

// Marking the last of some new folders marks them all, and the one above.
pub proof fn marks_reach(
  marked: Tree,
  tree: Tree,
  earlier: Tree,
  top: Number,
  made: [Number],
  start: Int,
  end: Int,
  from: Int,
) {
  require 0 <= from < made.size, 0 < end, tree.has_made(earlier, top, made, start, end)
  require marked.has_rows_of(tree), marked.adds_marks_to(tree, made[made.size - 1], end)

  decreases made.size - from
  claim every at in from..made.size {
    marked.changed_at(made[at]) == end and marked.changed_at(marked.row(made[at]).parent) == end
  }

  if from + 1 < made.size {
    marks_reach(marked, tree, earlier, top, made, start, end, from + 1)
  }
}
