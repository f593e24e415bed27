// How a view's tables stand for what its records said.

part of view

spec fn Fate.past(self) -> Past {
  origin = Origin { parent: @origin.parent, name: @origin.name.bytes }
  match @state {
    :absent => :absent
    :deleted => :deleted(@kind, origin)
    :unwritten | :written => :alive(Life {
      kind: @kind,
      was_written: @state == :written,
      origin: if @has_left { some(origin) } else { none },
    })
  }
}

spec fn Fate.fits(self, told: Past, now: tree.Row) -> Bool {
  if told is :unmentioned {
    @state == :unwritten and not @has_left and past.is_of_kind(now, @kind)
  } else {
    told == @past()
      and (if @state == :absent { not @has_left })
      and (if @state == :deleted { @has_left })
  }
}

spec fn fates_are_told(fates: ByNumber<Fate>, told: Told, now: Tree) -> Bool {
  fates.is_valid()
    and (every id in 0..fates.size() {
      fates.at(id).fits(told.of(fates.number(id)), now.row(fates.number(id)))
    })
    and every number: Number { told.of(number) is :unmentioned or fates.has(number) }
}

spec fn View.is_all_told(self) -> Bool {
  every id in 0..@fates.size() {
    @told.of(@fates.number(id)) is not :unmentioned and not @fates.at(id).new_is_matched
  }
}

spec fn links_are_leavers(fates: ByNumber<Fate>, last_to_leave: ByNumber<Int>) -> Bool {
  (every id in 0..fates.size() { is_link(fates, fates.at(id).left_before) })
    and every folder in 0..last_to_leave.size() { is_link(fates, last_to_leave.at(folder)) }
}

spec fn is_link(fates: ByNumber<Fate>, id: Int) -> Bool {
  id < 0 or (id < fates.size() and fates.at(id).has_left)
}

// Whether this is what the earlier account becomes after the records.
spec fn Told.adds(self, earlier: Told, history: [Record]) -> Bool {
  every number: Number {
    earlier.of(number).then(Past.of(history, number)).allows(@of(number))
  }
}

proof fn one_more_is_told(told: Told, history: [Record], record: Record) {
  claim every number: Number {
    told.of(number).then(Past.of(history + [record], number))
      == told.of(number).then(Past.of(history, number)).then(Past.of_record(record, number))
  }
}

pub proof fn real_is_whole(view: View) {
  claim if view.is_real() { view.is_whole() }

  prove every earlier: Tree {
    if view.shows(earlier) and could_precede(earlier, view.tree) { view.is_whole() }
  }
}

pub spec fn View.is_whole(self) -> Bool {
  every number: Number {
    if @has(number) {
      number < @tree.row_count()
        and @has(@origin(number).parent)
        and (if @told.of(number) is :alive(life) { past.is_of_kind(@tree.row(number), life.kind) })
    }
  }
}

// Whether each node was in the next, and the last was in `end`.
pub spec fn View.is_climb(self, nodes: [Number], end: Number) -> Bool {
  every at, number in nodes {
    number != root
      and @has(number)
      and @origin(number).parent == if at + 1 < nodes.size { nodes[at + 1] } else { end }
  }
}

pub proof fn climbs_are_short(view: View, nodes: [Number], end: Number) {
  require view.is_real(), view.is_climb(nodes, end)

  decreases nodes.size
  claim nodes.size < view.tree.row_count()

  real_is_whole(view)
  if nodes.last() is some(last) { climbs_are_short(view, nodes[..nodes.size - 1], last) }
  prove every later in 0..nodes.size {
    every at in 0..later { nodes[at] != nodes[later] }
  } by {
    never_comes_back(view, nodes[at..later], nodes[later])
  }

  pigeonhole_in_range(nodes, number => number, 1, view.tree.row_count())
}

proof fn never_comes_back(view: View, nodes: [Number], end: Number) {
  require view.is_real(), view.is_climb(nodes, end), 0 < nodes.size <= view.tree.row_count()

  claim nodes[0] != end

  prove every earlier: Tree {
    if view.shows(earlier) and could_precede(earlier, view.tree) { nodes[0] != end }
  } by {
    prove if nodes[0] == end { earlier.is_trap(nodes) }
  }
}

pub proof fn climbs_a_step(view: View, number: Number, top: Number) {
  claim view.is_within(number, top)
    == (number == top or (number != root and view.is_within(view.origin(number).parent, top)))

  parent = view.origin(number).parent
  prove every steps: Steps {
    if number != root and view.told.reaches(view.tree, parent, top, steps.count) {
      view.is_within(number, top)
    }
  } by {
    reaching_is_within(view, number, top, max(steps.count, 0) + 1)
  }
}

proof fn reaching_is_within(view: View, number: Number, top: Number, count: Int) {
  claim if view.told.reaches(view.tree, number, top, count) { view.is_within(number, top) }
}
