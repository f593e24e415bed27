// Why the fold misses no file. It sees each node in a folder that it searches, and searches each
// folder that it sees.

part of fold

spec fn Fold.keeps(self, folder: Number) -> Bool {
  @before.view.outlasts(folder)
    and ((@before.top == folder and @after.top == folder)
      or (@before.covers(folder) and @after.covers(folder)))
}

spec fn Fold.searches(self, folder: Number) -> Bool { @keeps(folder) or @opened.has(folder) }

spec fn Fold.has_seen(self, number: Number) -> Bool {
  if @after.view.tree.is_folder(number) {
    @searches(number)
  } else {
    @arrivals.has(number) or @accounts_for(number)
  }
}

spec fn Fold.has_seen_all_of(self, other: Fold) -> Bool {
  every number: Number { @has_seen(number) or not other.has_seen(number) }
}

// Whether it has only seen more, and any folders that it has opened since are pending.
spec fn Fold.advances(self, other: Fold) -> Bool {
  @extends(other) and @has_seen_all_of(other) and every folder: Number {
    (@opened.has(folder) or not other.opened.has(folder))
      and (@is_pending(folder)
        or (not other.is_pending(folder) and @opened.has(folder) == other.opened.has(folder)))
  }
}

spec fn Fold.is_pending(self, folder: Number) -> Bool {
  any pair in @pending { pair.after == folder }
}

spec fn Fold.has_seen_matches(self) -> Bool {
  every number: Number {
    if @before.view.is_new_matched(number) { @has_seen(number) }
  }
}

spec fn Fold.has_seen_if_kept(self, number: Number) -> Bool {
  tree = @after.view.tree
  @has_seen(number) or not (tree.has(number) and @keeps(tree.row(number).parent))
}

spec fn Fold.has_seen_touched(self) -> Bool {
  every number: Number {
    @before.view.told.of(number) is :unmentioned or @has_seen_if_kept(number)
  }
}

spec fn Fold.has_seen_all_in(self, folder: Number) -> Bool {
  every number: Number {
    if @after.view.tree.is_in(number, folder) { @has_seen(number) }
  }
}

spec fn Fold.has_seen_opened(self) -> Bool {
  (if @after.top is some(top) { @searches(top) }) and every folder: Number {
    if @opened.has(folder) { @is_pending(folder) or @has_seen_all_in(folder) }
  }
}

proof fn all_are_seen(fold: Fold) {
  require fold.has_seen_touched(), fold.has_seen_opened(), fold.pending.is_empty()

  claim every number: Number {
    if fold.after.view.has(number) and fold.after.covers(number) { fold.has_seen(number) }
  } by {
    top = fold.after.top else records.root
    parent = fold.after.view.tree.row(number).parent
    prove every steps: view.Steps {
      if fold.after.view.told.reaches(fold.after.view.tree, parent, top, steps.count) {
        fold.has_seen(number)
      }
    } by {
      is_seen_at_depth(fold, top, number, steps.count)
    }
  }
}

proof fn is_seen_at_depth(fold: Fold, top: Number, number: Number, depth: Int) {
  require fold.has_seen_touched(), fold.has_seen_opened(), fold.pending.is_empty()
  require fold.after.top == top, number != records.root, fold.after.view.has(number)
  require fold.after.view.told.reaches(
    fold.after.view.tree,
    fold.after.view.tree.row(number).parent,
    top,
    depth,
  )

  decreases max(depth, 0)
  claim fold.has_seen(number)

  parent = fold.after.view.tree.row(number).parent
  tree.parents_are_folders(fold.after.view.tree)
  if parent != top { is_seen_at_depth(fold, top, parent, depth - 1) }
  view.climbs_a_step(fold.after.view, parent, top)
}
