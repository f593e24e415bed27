// The change record, as a list that drops bytes from its front to make room.

import crc
import whatchanged { Cursor, Rescan }
import ./records { Record }

// `reach` is how many bytes at the end of the area are records.
pub data Journal { area: List<u8>, reach: Int = 0, end: Int = 0, digest: u64 = 0 }

pub fn Journal.cursor(self) -> Cursor {
  Cursor.parse("{@end}-{@digest.hex(16)}") else panic("a cursor's text")
}

pub fn Journal.append(edit self, record: Record) {
  var bytes = List<u8>()
  record.encode(edit bytes)
  @area.extend(bytes)
  @area.remove_range(0, bytes.size)
  @reach = min(@reach + bytes.size, @area.size)
  @end += bytes.size
  @digest = crc.crc64(@digest, bytes)
}

pub fn Journal.set_capacity(edit self, capacity: Int) {
  @area = concat([List.filled(capacity, u8(0)), @area]).last_items(capacity)
  @reach = min(@reach, capacity)
}

pub fn Journal.since(self, cursor: Cursor) -> List<u8> fails Rescan {
  if cursor.position > @end { fail :unknown_cursor }
  if @end - cursor.position > @reach { fail :overwritten }
  bytes = @area.last_items(@end - cursor.position)
  digest = "{cursor}".last_bytes(16).parse_digits_u64(16) else panic("a cursor's text")
  if crc.crc64(digest, bytes) != @digest { fail :unknown_cursor }
  bytes
}
