fn encoded(record: Record) -> List<u8> {
  var bytes = List<u8>()
  record.encode(edit bytes)
  bytes
}

fn first_in(bytes: [u8]) -> Record? {
  var input = cursor.new(bytes)
  decode(edit input)
}

test "a record's bytes are the ones that were worked by hand" {
  expect encoded(Record { number: 300, parent: 7, kind: :folder, event: :moved_from("ab") })
    == [5, 0xac, 0x02, 7, 2, 'a', 'b']
  expect encoded(Record { number: 1, parent: 0, kind: :file, event: :written(0x0403_0201) })
    == [2, 1, 0, 1, 2, 3, 4]
}

test "numbers are written as varints, on both sides of each change in size" {
  number = (1 << each(7, 14, 21, 28, 55)) - each(0, 1)
  parent = (1 << each(0, 7, 14, 21, 28)) - each(0, 1)
  var expected: List<u8> = [2]
  for n in [number, parent] { leb128.put(edit expected, u64(n)) }
  expected.put_le32(0)

  record = Record { number, parent, kind: :file, event: :written(0) }
  expect encoded(record) == expected
  expect first_in(expected) == record
}

test "records are read back in order" (written: List<Record>) {
  bytes = written.flat_map(record => encoded(record))
  var input = cursor.new(bytes)
  for record in written { expect decode(edit input) == record }
  expect input.is_at_end()
}

test "a record that's cut short isn't read" (record: Record) {
  bytes = encoded(record)
  for size in 0..bytes.size { expect first_in(bytes[..size]) is none }
}

test "an unknown event, or a name that isn't text, isn't read" {
  bytes: [u8; 5] = each([10, 1, 0, 1, 'a'], [0, 1, 0, 1, 0xff])
  expect first_in(bytes) is none
}
