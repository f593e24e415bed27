// The raw records of the journal, and their bytes:
//
//   1 byte    twice the event's code, plus 1 if it's about a folder
//   varint    the number of the file or folder
//   varint    the number of the folder that holds it
//   the rest  for a write, 4 bytes of checksum, and otherwise a name after a varint of its size
//
// No record holds a path, so moving a folder takes two records, however much is beneath it.

import cursor
import leb128

// A row of the volume's file table. Folders have numbers too, and a deleted one's is used again.
pub type Number = Size

pub const root: Number = 0

pub type Kind = file | folder

// A move is a `moved_from` with the old parent and name, and then a `moved_to` with the new ones.
// What it replaces is `deleted` between the two, which tells that from a removal and then a move.
// A write has the XXH32 of the new contents, so that different writes leave different records. A
// CRC-32 wouldn't do, since all the files that end in their own have the same one.
pub type Event = created(Str) | written(u32) | moved_from(Str) | moved_to(Str) | deleted(Str)

pub data Record { number: Number, parent: Number, kind: Kind, event: Event }

// The format that's described at the top.
pub spec fn Record.bytes(self) -> [u8] {
  opaque

  claim result.size > 0

  head_bytes(2 * code(@event) + (if @kind == :folder { 1 } else { 0 }), @number, @parent)
    + match @event {
      :written(checksum) => [
        u8.wrap(checksum),
        u8.wrap(checksum >> 8),
        u8.wrap(checksum >> 16),
        u8.wrap(checksum >> 24),
      ]
      :created(name) | :moved_from(name) | :moved_to(name) | :deleted(name) => sized_bytes(name)
    }
}

pub spec fn bytes_of(history: [Record]) -> [u8] { history.flat_map(record => record.bytes()) }

pub proof fn first_comes_first(history: [Record], at: Int) {
  claim if 0 <= at < history.size {
    bytes_of(history[at..]) == history[at].bytes() + bytes_of(history[at + 1..])
  }
}

pub spec fn head_bytes(tag: u8, first: Size, second: Size) -> [u8] {
  [tag] + leb128.encoding(first) + leb128.encoding(second)
}

pub spec fn sized_bytes(bytes: [u8]) -> [u8] { leb128.encoding(bytes.size) + bytes }

pub inline fn Record.encode(self, edit out: List<u8>) {
  claim out == old out + @bytes()

  put_head(edit out, 2 * code(@event) + u8(Int(@kind)), @number, @parent)
  match @event {
    :written(checksum) => out.put_le32(checksum)
    :created(name) | :moved_from(name) | :moved_to(name) | :deleted(name) =>
      put_sized(edit out, name)
  }
}

// A number whose varint has at most three bytes.
type Short = Int where 0 <= it < 1 << 21

// Appends a byte and two varints, as one word if they fit.
pub inline fn put_head(edit out: List<u8>, tag: u8, first: Size, second: Size) {
  claim out == old out + head_bytes(tag, first, second)

  if first >= 1 << 21 or second >= 1 << 21 {
    out.push(tag)
    leb128.put(edit out, u64(first))
    leb128.put(edit out, u64(second))
    return
  }

  (first_bytes, first_size) = short_varint(first)
  (second_bytes, second_size) = short_varint(second)
  start = out.size
  out.put_le64(u64(tag) | (first_bytes << 8) | (second_bytes << (8 + 8 * first_size)))
  out.truncate(start + 1 + first_size + second_size)
}

// Returns a varint's bytes, with the first one lowest, and how many they are.
inline fn short_varint(number: Short) -> (u64, Size) {
  claim 1 <= result.1 <= 3 and result.0 >> (8 * result.1) == 0
  claim leb128.encoding(number)
    == [u8.wrap(result.0), u8.wrap(result.0 >> 8), u8.wrap(result.0 >> 16)][..result.1]

  bits = u64(number)
  (has_second, has_third) = (bits >= 1 << 7, bits >= 1 << 14)
  digits = (bits & 0x7f) | ((bits & 0x3f80) << 1) | ((bits & 0x1f_c000) << 2)
  (digits | (u64(has_second) << 7) | (u64(has_third) << 15), 1 + Int(has_second) + Int(has_third))
}

// Appends bytes after a varint of their size.
pub inline fn put_sized(edit out: List<u8>, bytes: [u8]) {
  claim out == old out + sized_bytes(bytes)

  if bytes.size < 0x80 { out.push(u8(bytes.size)) } else { leb128.put(edit out, u64(bytes.size)) }
  out.extend(bytes)
}

table code(event: Event) -> u8 {
  :created(_)    => 0
  :written(_)    => 1
  :moved_from(_) => 2
  :moved_to(_)   => 3
  :deleted(_)    => 4
}

// Reads the next record, or returns none if the bytes aren't one. It's inline because a call for
// each record would add a third to the time that a poll takes to read them.
pub inline fn decode(edit input: cursor.Cursor) -> Record? {
  claim never panics
  claim if result is not none { input.rest.size < old input.rest.size }

  // It reads back whatever record was written.
  claim every record: Record {
    if record.bytes().is_prefix_of(old input.rest) {
      result == record and old input.rest == record.bytes() + input.rest
    }
  }

  {
    tag = input.u8()
    number = input.varint_size()
    parent = input.varint_size()
    event: Event = match tag / 2 {
      0 => :created(try input.length_prefixed().utf8())
      1 => :written(input.le32())
      2 => :moved_from(try input.length_prefixed().utf8())
      3 => :moved_to(try input.length_prefixed().utf8())
      4 => :deleted(try input.length_prefixed().utf8())
      else => return none
    }

    Record { number, parent, kind: if tag % 2 == 0 { :file } else { :folder }, event }
  } catch cursor.Error(_) {
    none
  }
}
