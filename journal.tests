// Its record takes 4 bytes, and one for each byte of the name.
fn creation(name: Str) -> Record {
  Record { number: 1, parent: 0, kind: :file, event: :created(name) }
}

fn Journal.bytes_since(self, cursor: Cursor) -> List<u8> {
  recorded = @since(cursor)
  concat([recorded.older, recorded.newer, recorded.pending])
}

test "a cursor is good until the first byte after it is overwritten" {
  var journal = Journal.new(10)
  journal.append(creation("earlier"))
  cursor = journal.cursor()
  expect journal.bytes_since(cursor) == []

  journal.append(creation("a"))
  var overfull = copy journal
  journal.append(creation("b"))
  expect journal.bytes_since(cursor) == [0, 1, 0, 1, 'a', 0, 1, 0, 1, 'b']
  overfull.append(creation("bb"))
  expect overfull.since(cursor) fails :overwritten
}

test "a cursor isn't revived when the area comes around to the same bytes" {
  var journal = Journal.new(10)
  cursor = journal.cursor()
  for _ in 0..each(4, 6, 100) { journal.append(creation("a")) }
  expect journal.since(cursor) fails :overwritten
}

test "a record that's larger than the area only loses the cursors before it" {
  var journal = Journal.new(10)
  before = journal.cursor()
  journal.append(creation("a name that doesn't fit"))
  after = journal.cursor()
  journal.append(creation("a"))
  expect journal.since(before) fails :overwritten
  expect journal.bytes_since(after) == [0, 1, 0, 1, 'a']
}

test "a cursor from another history is refused, wherever it points" {
  var journal = Journal.new(100), other = Journal.new(100)
  journal.append(creation("a"))
  journal.append(creation("b"))
  other.append(creation(each("x", "xx", "xxxxxx", "xxxxxxx")))
  expect journal.since(other.cursor()) fails :unknown_cursor
}

test "a cursor is checked and followed whether its records are in the area or still pending" {
  var journal = Journal.new(3000), history = List<u8>(), cursors = List<Cursor>()
  for n in 0..each(50, 200, 700) {
    cursors.push(journal.cursor())
    journal.append(creation("{n}"))
    creation("{n}").encode(edit history)
  }

  expect journal.cursor() == Cursor { position: history.size, digest: crc.crc64(0, history) }
  for cursor in cursors {
    if history.size - cursor.position > 3000 {
      expect journal.since(cursor) fails :overwritten
    } else {
      expect journal.bytes_since(cursor) == history[cursor.position..]
      expect journal.since(Cursor { ..cursor, digest: cursor.digest ^ 1 }) fails :unknown_cursor
    }
  }
}

test "a new size keeps the records that fit, whether they're in the area or still pending" {
  var journal = Journal.new(each(10, 1000))
  first = journal.cursor()
  journal.append(creation("a"))
  second = journal.cursor()
  journal.append(creation("b"))

  capacity = each(4, 5, 9, 10, 11, 2000)
  journal.set_capacity(capacity)
  expect journal.bytes_since(journal.cursor()) == []
  history: List<u8> = [0, 1, 0, 1, 'a', 0, 1, 0, 1, 'b']
  for cursor in [first, second] {
    bytes = history[cursor.position..]
    if bytes.size > capacity {
      expect journal.since(cursor) fails :overwritten
    } else {
      expect journal.bytes_since(cursor) == bytes
    }
  }
}

test "a larger size doesn't revive a cursor, even one that only the batch had pushed out" {
  var journal = Journal.new(10)
  lost = journal.cursor()
  journal.append(creation("a"))
  journal.append(creation("b"))
  kept = journal.cursor()
  journal.append(creation("c"))
  expect journal.pending.size == 5

  journal.set_capacity(100)
  journal.set_capacity(each(100, 50, 200))
  expect journal.since(lost) fails :overwritten
  expect journal.bytes_since(kept) == [0, 1, 0, 1, 'c']
}

test "a cursor is read back from its text" (cursor: Cursor) {
  expect Cursor.parse("{cursor}") == cursor
}

test Cursor.parse {
  "12-00000000000000ff"                  => Cursor { position: 12, digest: 255 }
  ""                                     => none
  "12"                                   => none
  "12-00000000000000f"                   => none
  "12-00000000000000fg"                  => none
  "-00000000000000ff"                    => none
  "9223372036854775808-00000000000000ff" => none
}
