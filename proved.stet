// Laws about several calls. This file is only here for its proofs.
import ./journal { Journal }
import ./records { Record }
import ./ring { Ring }
import ./whatchanged { Capacity, Cursor, Refused, Volume }

// A reader is never given bytes that have been overwritten, or that are out of order. It gets all
// that was appended since its position, or nothing if that's more than the area holds.
pub fn append_then_read(edit ring: Ring, pieces: [List<u8>]) -> Bool {
  claim result

  start = ring.end
  var appended = List<u8>()
  for piece in pieces {
    invariant ring.capacity() == (old ring).capacity() and ring.end == start + appended.size

    // The area is a window that slides over all that has ever been appended.
    invariant ring.in_order() == ((old ring).in_order() + appended)[appended.size..]

    ring.append(piece)
    appended.extend(piece)
  }

  if appended.size > ring.capacity() {
    ring.since(start) is none
  } else {
    ring.since(start) is some((older, newer)) and older + newer == appended
  }
}

// The same holds through the journal's batch. A cursor gets just the records that came after it, or
// `:overwritten` if they're more than the area holds, and is never unknown.
pub fn record_then_read(edit log: Journal, added: [Record]) -> ProofOnly<Bool> {
  claim result

  cursor = log.cursor()
  for done, record in added {
    spec bytes = added[..done].flat_map(each => each.bytes())

    invariant log.end() == cursor.position + bytes.size and log.kept_from <= cursor.position
    invariant if bytes.size <= log.ring.capacity() {
      log.accepts(cursor) and log.after(cursor) == bytes
    }

    log.append(record)
  }

  spec all = added.flat_map(each => each.bytes())
  read = log.since(cursor) catch reason {
    return proof_only(reason == :overwritten and all.size > log.ring.capacity())
  }

  proof_only(read.older + read.newer + read.pending == all)
}

pub type Call =
  | write(Text, List<u8>)
  | make_folders(Text)
  | move(Text, Text)
  | remove(Text)
  | remove_all(Text)
  | set_capacity(Capacity)

// Whatever calls come before and after it, on a new volume or a mounted one, a cursor gets changes
// until it's overwritten. That's from the first moment when the record's size doesn't reach it.
pub fn call_then_poll(
  image: [u8],
  capacity: Capacity,
  before: [Call],
  after: [Call],
  folder: Str,
) -> Bool {
  claim result

  var volume = Volume.from_image(image) catch _ { Volume.new(capacity) }
  make_calls(edit volume, before)
  cursor = volume.cursor()
  spec earlier = volume
  var is_lost = false
  for call in after {
    invariant volume.comes_after(earlier) and is_lost == volume.has_overwritten(cursor)

    spec previous = volume
    make_call(edit volume, call) catch _ {}
    proof whatchanged.comes_after_both(earlier, previous, volume)
    if volume.cursor().position - cursor.position > volume.capacity() { is_lost = true }
  }

  // Its own claims say that it only fails for a ".." in the path.
  poll = volume.changes_since(cursor, folder) catch _ { return true }
  if is_lost { poll is :rescan(:overwritten) } else { poll is :changes(_, _) }
}

fn make_calls(edit volume: Volume, calls: [Call]) {
  proved require volume.is_marked()
  claim volume.comes_after(old volume)

  for call in calls {
    spec previous = volume
    make_call(edit volume, call) catch _ {}
    proof whatchanged.comes_after_both(old volume, previous, volume)
  }
}

fn make_call(edit volume: Volume, call: Call) fails Refused {
  claim if (old volume).is_marked() { volume.comes_after(old volume) }
  claim every cursor: Cursor {
    volume.has_overwritten(cursor)
      == ((old volume).has_overwritten(cursor)
        or volume.cursor().position - cursor.position > volume.capacity())
  }

  match call {
    :write(path, contents) => volume.write(path, contents)
    :make_folders(path) => volume.make_folders(path)
    :move(from, to) => volume.move(from, to)
    :remove(path) => volume.remove(path)
    :remove_all(path) => volume.remove_all(path)
    :set_capacity(capacity) => volume.set_capacity(capacity)
  }
}
