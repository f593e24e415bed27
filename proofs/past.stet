// What a run of records says of each number's past, and what it takes for that to be true.
// This file is only for proofs.

import ../journal { Journal }
import ../records { Kind, Number, Record }
import ../tree { Row, Tree }

pub spec data Origin { parent: Number, name: List<u8> }

// All but `unmentioned` are about the node that had the number before the records. `absent` means
// that none did, and `impossible` that a node was created while another still had its number.
pub spec type Past = unmentioned | absent | alive(Life) | deleted(Kind, Origin) | impossible

// `origin` is where it was, if it has been moved.
pub spec data Life { kind: Kind, was_written: Bool, origin: Origin? }

pub spec fn Past.of_record(record: Record, number: Number) -> Past {
  if record.number != number { return :unmentioned }
  (kind, parent) = (record.kind, record.parent)
  match record.event {
    :created(_) => :absent
    :written(_) => :alive(Life { kind, was_written: true, origin: none })
    :moved_from(name) =>
      :alive(Life { kind, was_written: false, origin: Origin { parent, name: name.bytes } })
    :moved_to(_) => :alive(Life { kind, was_written: false, origin: none })
    :deleted(name) => :deleted(kind, Origin { parent, name: name.bytes })
  }
}

pub spec fn Past.then(self, later: Past) -> Past {
  if self is :unmentioned { return later }
  :alive(life) = self else return self
  match later {
    :unmentioned => self
    :absent | :impossible => :impossible
    :alive(next) => :alive(Life {
      kind: life.kind,
      was_written: life.was_written or next.was_written,
      origin: life.origin else next.origin,
    })
    :deleted(_, origin) => :deleted(life.kind, life.origin else origin)
  }
}

pub spec fn Past.of(history: [Record], number: Number) -> Past {
  claim (result is :unmentioned) == every record in history { record.number != number }

  last = history.last() else return :unmentioned
  Past.of(history[..history.size - 1], number).then(Past.of_record(last, number))
}

pub spec fn Past.is_true(self, before: Row, after: Row) -> Bool {
  match self {
    :unmentioned => before == after
    :absent => before.use == :vacant
    :alive(life) => is_of_kind(before, life.kind)
      and after.use == before.use
      and (life.origin else origin_of(after)) == origin_of(before)
      and (life.was_written or after.has_stamp_of(before))
    :deleted(kind, origin) => is_of_kind(before, kind) and origin == origin_of(before)
    :impossible => false
  }
}

// Nothing is asked of code that's given an impossible history.
pub spec fn Past.allows(self, found: Past) -> Bool { self is :impossible or found == self }

pub spec fn Past.has_left(self) -> Bool {
  self is :deleted(_, _) or (self is :alive(life) and life.origin is not none)
}

pub spec fn origin_of(row: Row) -> Origin { Origin { parent: row.parent, name: row.name } }

pub spec fn is_of_kind(row: Row, kind: Kind) -> Bool {
  if kind == :file { row.use == :file } else { row.use == :folder }
}

// Whether the records are a true account of how one tree became the other.
pub spec fn tells(history: [Record], before: Tree, after: Tree) -> Bool {
  after.row_count() >= before.row_count()
    and Past.of(history, records.root) is :unmentioned
    and every number: Number {
      Past.of(history, number).is_true(before.row(number), after.row(number))
    }
}

// The same, for their bytes in two pieces.
pub spec fn pieces_tell(pieces: [[u8]], before: Tree, after: Tree) -> Bool {
  after.row_count() >= before.row_count() and any history: Halves {
    history.are_in(pieces) and every number: Number {
      history.past_after(2, number).is_true(before.row(number), after.row(number))
    }
  }
}

// Some records in a row. Unlike a List that code could hold, it can be of any length.
pub spec data Stretch { records: List<Record> }

// The records that a poll reads from the area, and from the batch.
pub spec data Halves { first: Stretch, second: Stretch }

pub spec fn Halves.are_in(self, pieces: [[u8]]) -> Bool {
  pieces.size == 2
    and is_piece_of(pieces[0], @first.records)
    and is_piece_of(pieces[1], @second.records)
}

pub spec fn Halves.half(self, at: Int) -> Stretch {
  if at == 0 { @first } else { @second }
}

pub spec fn Halves.past_after(self, count: Int, number: Number) -> Past {
  if count <= 0 { return :unmentioned }
  @past_after(count - 1, number).then(Past.of(@half(count - 1).records, number))
}

pub spec fn is_piece_of(bytes: [u8], history: [Record]) -> Bool {
  bytes == records.bytes_of(history) and every record in history { record.number != records.root }
}

// Whether the records are just the deletions of the nodes that have gone.
pub spec fn tells_of_deletions(history: [Record], before: Tree, after: Tree) -> Bool {
  every number: Number {
    if before.has(number) and not after.has(number) {
      Past.of(history, number) is :deleted(kind, origin)
        and is_of_kind(before.row(number), kind)
        and origin == origin_of(before.row(number))
    } else {
      Past.of(history, number) is :unmentioned
    }
  }
}

// Once a node's origin has been recorded, it can go anywhere.
pub proof fn move_is_told(
  history: [Record],
  longer: [Record],
  first: Tree,
  second: Tree,
  third: Tree,
  arrival: Record,
) {
  require tells(history, first, second), Past.of(history, arrival.number).has_left()
  require arrival.event is :moved_to(_), third.differs_only_at(second, arrival.number)
  require third.row(arrival.number) == Row {
    ..second.row(arrival.number),
    parent: arrival.parent,
    name: third.row(arrival.number).name,
  }

  require every number: Number {
    Past.of(longer, number) == Past.of(history, number).then(Past.of_record(arrival, number))
  }

  claim tells(longer, first, third)
}

pub proof fn halves_tell(history: [Record], cut: Int, pieces: [[u8]], before: Tree, after: Tree) {
  require tells(history, before, after), 0 <= cut <= history.size, pieces.size == 2
  require pieces[0] == records.bytes_of(history[..cut]),
    pieces[1] == records.bytes_of(history[cut..])

  claim pieces_tell(pieces, before, after)

  halves = Halves {
    first: Stretch { records: history[..cut] },
    second: Stretch { records: history[cut..] },
  }

  prove every number: Number { halves.past_after(2, number) == Past.of(history, number) } by {
    histories_join(history[..cut], history[cut..], number)
  }
}

pub proof fn journals_join(first: Journal, second: Journal, third: Journal) {
  require second.continues(first), third.continues(second)

  claim third.continues(first)
  claim every number: Number {
    Past.of(third.added_since(first), number)
      == Past.of(second.added_since(first), number).then(Past.of(third.added_since(second), number))
  } by {
    histories_join(second.added_since(first), third.added_since(second), number)
  }
}

pub proof fn histories_join(first: [Record], second: [Record], number: Number) {
  decreases second.size
  claim Past.of(first + second, number) == Past.of(first, number).then(Past.of(second, number))

  if second.last() is some(last) {
    most = second[..second.size - 1]
    histories_join(first, most, number)
  }
}
