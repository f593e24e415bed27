// How a view's tables stand for what its records said.

part of view

spec fn Fate.past(self) -> Past {
  origin = Origin { parent: @origin.parent, name: @origin.name.bytes }
  match @state {
    :absent => :absent
    :deleted => :deleted(@kind, origin)
    :unwritten | :written => :alive(Life {
      kind: @kind,
      was_written: @state == :written,
      origin: if @has_left { some(origin) } else { none },
    })
  }
}

spec fn Fate.fits(self, told: Past, now: tree.Row) -> Bool {
  if told is :unmentioned {
    @state == :unwritten and not @has_left and past.is_of_kind(now, @kind)
  } else {
    told == @past()
      and (if @state == :absent { not @has_left })
      and (if @state == :deleted { @has_left })
  }
}

spec fn fates_are_told(fates: ByNumber<Fate>, told: Told, now: Tree) -> Bool {
  fates.is_valid()
    and (every id in 0..fates.size() {
      fates.at(id).fits(told.of(fates.number(id)), now.row(fates.number(id)))
    })
    and every number: Number { told.of(number) is :unmentioned or fates.has(number) }
}

spec fn View.is_all_told(self) -> Bool {
  every id in 0..@fates.size() { @told.of(@fates.number(id)) is not :unmentioned }
}

spec fn links_are_leavers(fates: ByNumber<Fate>, last_to_leave: ByNumber<Int>) -> Bool {
  (every id in 0..fates.size() { is_link(fates, fates.at(id).left_before) })
    and every folder in 0..last_to_leave.size() { is_link(fates, last_to_leave.at(folder)) }
}

spec fn is_link(fates: ByNumber<Fate>, id: Int) -> Bool {
  id < 0 or (id < fates.size() and fates.at(id).has_left)
}

// Whether this is what the earlier account becomes after the records.
spec fn Told.adds(self, earlier: Told, history: [Record]) -> Bool {
  every number: Number {
    earlier.of(number).then(Past.of(history, number)).allows(@of(number))
  }
}

proof fn one_more_is_told(told: Told, history: [Record], record: Record) {
  claim every number: Number {
    told.of(number).then(Past.of(history + [record], number))
      == told.of(number).then(Past.of(history, number)).then(Past.of_record(record, number))
  } by {
    prove (history + [record])[..history.size] == history
    past.steps_regroup(told.of(number), Past.of(history, number), Past.of_record(record, number))
  }
}
