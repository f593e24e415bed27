// The raw records and their bytes.

import cursor
import leb128

// A row of the volume's file table. Folders have numbers too, and a deleted one's is used again.
pub type Number = Size

pub const root: Number = 0

pub type Kind = file | folder

// A move is a `moved_from` with the old parent and name, and then a `moved_to` with the new ones.
// What it replaces is `deleted` between the two, which tells that from a removal and then a move.
// A write has the XXH32 of the new contents, so that different writes leave different records.
pub type Event = created(Str) | written(u32) | moved_from(Str) | moved_to(Str) | deleted(Str)

pub data Record { number: Number, parent: Number, kind: Kind, event: Event }

pub fn Record.encode(self, edit out: List<u8>) {
  out.push(2 * code(@event) + u8(Int(@kind)))
  leb128.put(edit out, u64(@number))
  leb128.put(edit out, u64(@parent))
  match @event {
    :written(checksum) => out.put_le32(checksum)
    :created(name) | :moved_from(name) | :moved_to(name) | :deleted(name) => {
      cursor.put_length_prefixed(edit out, name)
    }
  }
}

table code(event: Event) -> u8 {
  :created(_)    => 0
  :written(_)    => 1
  :moved_from(_) => 2
  :moved_to(_)   => 3
  :deleted(_)    => 4
}

// Reads the next record, or returns none if the bytes aren't one.
pub fn decode(edit input: cursor.Cursor) -> Record? {
  {
    tag = input.u8()
    number = input.varint_size()
    parent = input.varint_size()
    event: Event = match tag / 2 {
      0 => :created(try input.length_prefixed().utf8())
      1 => :written(input.le32())
      2 => :moved_from(try input.length_prefixed().utf8())
      3 => :moved_to(try input.length_prefixed().utf8())
      4 => :deleted(try input.length_prefixed().utf8())
      else => return none
    }

    Record { number, parent, kind: if tag % 2 == 0 { :file } else { :folder }, event }
  } catch cursor.Error(_) {
    none
  }
}
