// The volume's change record, and the cursors that mark a moment in it.

import crc
import ./records { Record }
import ./ring { Capacity, Position, Ring }

// A moment in one volume's history.
//
// The digest is the CRC-64 of every record before the position. It tells this history from another
// that's just as long, as on a different volume, or on one that was restored from an older image.
pub type Cursor { pub readonly position: Position, digest: u64 }

pub Cursor is Equal

// Prints as the position, a hyphen and the digest, which is how to save one.
pub Cursor is Shown, FromText {
  fn text(self) -> Text { "{@position}-{@digest.hex(16)}" }

  fn read(text: Str) -> Cursor? { Cursor.parse(text) }
}

// Reads what a cursor printed.
pub fn Cursor.parse(text: Str) -> Cursor? {
  claim never panics

  (position, rest) = text.cut('-')
  digest = try rest
  if digest.size != 16 { return none }
  Cursor { position: try position.parse_digits(10), digest: try digest.parse_digits_u64(16) }
}

// Why the changes since a cursor can't be known. `damaged` means that the records match their
// digest and still make no sense, which takes a cursor or an image that was forged.
pub type Rescan = overwritten | unknown_cursor | damaged

Rescan is Shown {
  fn text(self) -> Text {
    match self {
      :overwritten => "the records since the cursor have been overwritten"
      :unknown_cursor => "the cursor isn't from this volume's history"
      :damaged => "the records since the cursor are damaged"
    }
  }
}

// Each record is encoded in `scratch`, so that appending one doesn't allocate.
pub type Journal { pub readonly ring: Ring, pub readonly digest: u64 = 0, scratch: List<u8> = [] }

pub fn Journal.new(capacity: Capacity) -> Journal {
  claim result.ring.capacity() == capacity

  Journal { ring: Ring.new(capacity) }
}

pub fn Journal.restore(take ring: Ring, digest: u64) -> Journal { Journal { ring, digest } }

pub fn Journal.cursor(self) -> Cursor { Cursor { position: @ring.end, digest: @digest } }

pub fn Journal.append(edit self, record: Record) {
  claim @ring.capacity() == (old @ring).capacity() and @ring.end > old @ring.end

  @scratch.clear()
  record.encode(edit @scratch)
  @ring.append(@scratch)
  @digest = crc.crc64(@digest, @scratch)
}

// Returns the bytes of the records that were appended after the cursor.
pub fn Journal.since(self, cursor: Cursor) -> List<u8> fails Rescan {
  claim (fails Rescan.overwritten) == (@ring.end - cursor.position > @ring.capacity())
  claim if succeeds { @ring.since(cursor.position) == result }

  if cursor.position > @ring.end { fail :unknown_cursor }
  bytes = @ring.since(cursor.position) else fail :overwritten
  if crc.crc64(cursor.digest, bytes) != @digest { fail :unknown_cursor }
  bytes
}
