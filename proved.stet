// Laws about several calls. This file is only here for its proofs.
import ./ring { Ring }

// A reader is never given bytes that have been overwritten, or that are out of order. It gets all
// that was appended since its position, or nothing if that's more than the area holds.
pub fn append_then_read(edit ring: Ring, pieces: [List<u8>]) -> Bool {
  claim result

  start = ring.end
  var appended = List<u8>()
  for piece in pieces {
    invariant ring.capacity() == (old ring).capacity() and ring.end == start + appended.size

    // The area is a window that slides over all that has ever been appended.
    invariant ring.in_order() == ((old ring).in_order() + appended)[appended.size..]

    ring.append(piece)
    appended.extend(piece)
  }

  if appended.size > ring.capacity() {
    ring.since(start) is none
  } else {
    ring.since(start) is some((older, newer)) and older + newer == appended
  }
}
