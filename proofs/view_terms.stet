// The terms in which proofs speak of what a view shows.

part of view

// What the records said of each number.
pub spec data Told { pasts: SpecMap<Number, Past> }

pub spec fn Told.of(self, number: Number) -> Past { @pasts.get(number) else :unmentioned }

// Whether the view is of this tree.
pub spec fn View.shows(self, earlier: Tree) -> Bool { @told.is_true(earlier, @tree) }

pub spec fn Told.is_true(self, before: Tree, after: Tree) -> Bool {
  every number: Number { @of(number).is_true(before.row(number), after.row(number)) }
}

// Whether it's of some tree that a volume could have had, which only forged records prevent.
pub spec fn View.is_real(self) -> Bool { @told.is_real(@tree) }

pub spec fn Told.is_real(self, now: Tree) -> Bool {
  opaque

  any earlier: Tree { @is_true(earlier, now) and could_precede(earlier, now) }
}

pub spec fn could_precede(earlier: Tree, now: Tree) -> Bool {
  earlier.is_sound() and earlier.is_rooted() and earlier.row_count() <= now.row_count()
}

pub spec fn View.is_present(self) -> Bool {
  every number: Number { @told.of(number) is :unmentioned }
}

// Whether a node had the number.
pub spec fn View.has(self, number: Number) -> Bool {
  match @told.of(number) {
    :unmentioned => @tree.has(number)
    :alive(_) | :deleted(_, _) => true
    :absent | :impossible => false
  }
}

// Where the node was.
pub spec fn View.origin(self, number: Number) -> Origin { @told.origin(@tree, number) }

pub spec fn Told.origin(self, now: Tree, number: Number) -> Origin {
  match @of(number) {
    :alive(Life { origin: some(origin), .. }) | :deleted(_, origin) => origin
    else => past.origin_of(now.row(number))
  }
}

// Whether the node was that folder, or anywhere beneath it.
pub spec fn View.is_within(self, number: Number, top: Number) -> Bool {
  @told.is_within(@tree, number, top)
}

pub spec data Steps { count: Int }

pub spec fn Told.is_within(self, now: Tree, number: Number, top: Number) -> Bool {
  opaque

  any steps: Steps { @reaches(now, number, top, steps.count) }
}

pub spec fn Told.reaches(self, now: Tree, number: Number, top: Number, steps: Int) -> Bool {
  decreases max(steps, 0)

  number == top
    or (steps > 0 and number != root and @reaches(now, @origin(now, number).parent, top, steps - 1))
}

// Whether the node is still there.
pub spec fn View.outlasts(self, number: Number) -> Bool {
  @has(number) and @told.of(number) is not :deleted(_, _)
}

pub spec fn View.is_unwritten(self, number: Number) -> Bool {
  @outlasts(number) and @told.of(number) is not :alive(Life { was_written: true, .. })
}

pub spec fn View.is_new_matched(self, number: Number) -> Bool {
  opaque

  any id in 0..@fates.size() { @number(id) == number and @fates.at(id).new_is_matched }
}

pub spec fn View.has_matches_of(self, other: View) -> Bool {
  every number: Number {
    if @is_new_matched(number) { other.is_new_matched(number) }
  }
}

// Whether it's as `before` left it.
pub spec fn View.is_fresh(self) -> Bool {
  every number: Number {
    not @is_new_matched(number)
      and (@told.of(number) is :unmentioned
        or any id in 0..@touched_count { @number(id) == number })
  }
}

pub spec fn View.has_at(self, number: Number, parent: Number, name: Str) -> Bool {
  @has(number) and @origin(number) == Origin { parent, name: name.bytes }
}

pub spec fn View.has_id(self, id: Id) -> Bool { id < @fates.size() and @has(@number(id)) }

// Whether it shows the same, and has at most given out more ids.
pub spec fn View.extends(self, other: View) -> Bool {
  identical(@tree, other.tree)
    and identical(@told, other.told)
    and @touched_count == other.touched_count
    and @fates.size() >= other.fates.size()
    and every id in 0..other.fates.size() { @number(id) == other.number(id) }
}

// A view has just the nodes of the tree that it shows, each in its place.
//
// No proof calls this, but README.md rests on it. The fold's claims are about what its view has,
// and this is what makes them claims about the files that were there at the cursor.
pub proof fn has_what_it_shows(view: View, earlier: Tree) {
  require view.shows(earlier)

  claim every number: Number {
    if view.is_unwritten(number) {
      view.tree.row(number).use == earlier.row(number).use
        and view.tree.row(number).has_stamp_of(earlier.row(number))
    }
  }

  claim every number: Number {
    view.has(number) == earlier.has(number)
      and (not view.has(number) or view.origin(number) == past.origin_of(earlier.row(number)))
  }
}
