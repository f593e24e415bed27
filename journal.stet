// The volume's change record, and the cursors that mark a moment in it.

import crc
import ./proofs/digests { digest_in_pieces, digests_stay_apart }
import ./proofs/past { Past }
import ./records { Number, Record, bytes_of }
import ./ring { Capacity, Position, Ring }

// A moment in one volume's history.
//
// The digest is the CRC-64 of every record before the position. It tells this history from another
// that's just as long, as on a different volume, or on one that was restored from an older image.
pub type Cursor { pub readonly position: Position, digest: u64 }

pub Cursor is Equal

// Prints as the position, a hyphen and the digest, which is how to save one.
pub Cursor is Shown, FromText {
  fn text(self) -> Text { "{@position}-{@digest.hex(16)}" }

  fn read(text: Str) -> Cursor? { Cursor.parse(text) }
}

// Reads what a cursor printed.
pub fn Cursor.parse(text: Str) -> Cursor? {
  claim never panics

  (position, rest) = text.cut('-')
  digest = try rest
  if digest.size != 16 { return none }
  Cursor { position: try position.parse_digits(10), digest: try digest.parse_digits_u64(16) }
}

// Why the changes since a cursor can't be known. `damaged` means that the records match their
// digest and still make no sense, which takes a cursor or an image that was forged.
pub type Rescan = overwritten | unknown_cursor | damaged

Rescan is Shown {
  fn text(self) -> Text {
    match self {
      :overwritten => "the records since the cursor have been overwritten"
      :unknown_cursor => "the cursor isn't from this volume's history"
      :damaged => "the records since the cursor are damaged"
    }
  }
}

// The digest and the copy into the area cost far less for this many bytes at once than for each
// record by itself. It's no larger because each poll has to digest the batch, even an idle one.
const batch_size = 256

// The newest records wait in `pending` until there's a batch of them. They count against the area's
// capacity as if they were in it. `flushed_digest` covers all that came before them.
//
// What came before `kept_from` had been overwritten when the area last changed size. A larger area
// reaches back past that, but doesn't have those records.
pub type Journal {
  pub readonly ring: Ring,
  flushed_digest: u64 = 0,
  pub readonly pending: List<u8> = [],
  pub readonly kept_from: Position = 0,
  // For proofs, the records since it was made or restored: those that have reached the area, and
  // the rest.
  stored: ProofOnly<List<Record>> = proof_only([]),
  waiting: ProofOnly<List<Record>> = proof_only([]),
}
  claim @pending == bytes_of(@waiting) and @kept_from <= @ring.end

// The records since a cursor, in three pieces. A record may be split between the first two.
pub data Recorded { older: [u8], newer: [u8], pending: [u8] }

pub fn Journal.new(capacity: Capacity) -> Journal {
  claim result.ring.capacity() == capacity

  Journal { ring: Ring.new(capacity) }
}

pub fn Journal.restore(take ring: Ring, digest: u64, kept_from: Position) -> Journal {
  proved require kept_from <= ring.end

  Journal { ring, flushed_digest: digest, kept_from }
}

// As many of the newest bytes as the area holds, whether or not they have reached it.
pub spec fn Journal.newest(self) -> [u8] { (@ring.in_order() + @pending)[@pending.size..] }

// The digest of every record so far.
pub spec fn Journal.digest(self) -> u64 { crc.crc64_of(@flushed_digest, @pending) }

pub spec fn Journal.end(self) -> Int { @ring.end + @pending.size }

// The position of the first byte that hasn't been overwritten.
pub spec fn Journal.start(self) -> Int { max(@kept_from, @end() - @ring.capacity()) }

// The bytes from there on.
pub spec fn Journal.held(self) -> [u8] { @newest()[@ring.capacity() - (@end() - @start())..] }

pub spec fn Journal.has_size_of(self, earlier: Journal) -> Bool {
  @ring.capacity() == earlier.ring.capacity() and @kept_from == earlier.kept_from
}

// Whether this is what the earlier journal becomes when it's given these bytes.
pub spec fn Journal.follows(self, earlier: Journal, added: [u8]) -> Bool {
  @ring.capacity() == earlier.ring.capacity()
    and @end() == earlier.end() + added.size
    and @start() == max(earlier.start(), @end() - @ring.capacity())
    and @newest() == (earlier.newest() + added)[added.size..]
    and @digest() == crc.crc64_of(earlier.digest(), added)
}

// The same, if its size may also have changed. It has only lost the oldest bytes, and got none
// back.
pub spec fn Journal.carries_on(self, earlier: Journal, added: [u8]) -> Bool {
  @end() == earlier.end() + added.size
    and @start() >= earlier.start()
    and @held() == (earlier.held() + added)[@start() - earlier.start()..]
    and @digest() == crc.crc64_of(earlier.digest(), added)
}

pub spec fn Journal.history(self) -> [Record] { @stored + @waiting }

pub spec fn Journal.added_since(self, earlier: Journal) -> [Record] {
  @history()[min(earlier.history().size, @history().size)..]
}

// Whether this is what the earlier journal becomes when it's given some whole records, and
// perhaps new sizes.
pub spec fn Journal.continues(self, earlier: Journal) -> Bool {
  opaque

  claim if result { @history() == earlier.history() + @added_since(earlier) }
  claim if result { @end() >= earlier.end() }
  claim if identical(self, earlier) { result }

  earlier.history().is_prefix_of(@history())
    and @carries_on(earlier, bytes_of(@added_since(earlier)))
}

// Whether the bytes since a cursor are all there, and lead from its digest to the present one.
pub spec fn Journal.accepts(self, cursor: Cursor) -> Bool {
  @start() <= cursor.position <= @end() and crc.crc64_of(cursor.digest, @after(cursor)) == @digest()
}

pub spec fn Journal.after(self, cursor: Cursor) -> [u8] {
  @newest()[max(0, @ring.capacity() - max(0, @end() - cursor.position))..]
}

pub spec fn Journal.is_at(self, cursor: Cursor) -> Bool {
  cursor.position == @end() and cursor.digest == @digest()
}

pub fn Journal.position(self) -> Position { @ring.end + @pending.size }

// The earliest position whose records haven't been overwritten.
pub fn Journal.oldest(self) -> Position { max(@kept_from, @position() - @ring.capacity()) }

// Whether the area has grown, and still reaches back to records that had been overwritten by then.
pub fn Journal.has_gap(self) -> Bool { @kept_from > max(0, @position() - @ring.capacity()) }

pub fn Journal.whole_digest(self) -> u64 { crc.crc64(@flushed_digest, @pending) }

pub fn Journal.cursor(self) -> Cursor {
  claim @is_at(result)

  Cursor { position: @position(), digest: @whole_digest() }
}

pub inline fn Journal.append(edit self, record: Record) {
  claim @has_size_of(old self) and @position() > (old self).position()
  claim @pending.size < min(batch_size, @ring.capacity())

  // It adds the record's bytes, and only drops as many of the oldest.
  claim @follows(old self, record.bytes())
  claim @history() == (old self).history() + [record]
  claim @continues(old self)
  claim every earlier: Journal {
    if (old self).continues(earlier) {
      @continues(earlier) and @adds_to_past(earlier, old self, record)
    }
  }

  record.encode(edit @pending)
  @waiting = proof_only(@waiting + [record])
  proof digest_in_pieces(@flushed_digest, old @pending, record.bytes())
  if @pending.size >= min(batch_size, @ring.capacity()) { @flush() }
  prove @added_since(old self) == [record] and @follows(old self, record.bytes())
  prove @continues(old self)
  prove every earlier: Journal {
    if (old self).continues(earlier) {
      @continues(earlier) and @adds_to_past(earlier, old self, record)
    }
  } by {
    past.journals_join(earlier, old self, self)
  }
}

pub spec fn Journal.adds_to_past(self, start: Journal, previous: Journal, record: Record) -> Bool {
  every number: Number {
    Past.of(@added_since(start), number)
      == Past.of(previous.added_since(start), number).then(Past.of_record(record, number))
  }
}

fn Journal.flush(edit self) {
  claim @has_size_of(old self) and @position() == (old self).position()

  // The area gets the batch, and drops just as many of its oldest bytes.
  claim @ring.in_order() == ((old @ring).in_order() + old @pending)[(old @pending).size..]
  claim @pending.is_empty()
    and @digest() == (old self).digest()
    and @history() == (old self).history()

  @ring.append(@pending)
  @flushed_digest = @whole_digest()

  // A name can be of any size, and the room that a long one took mustn't be kept.
  if @pending.size > 2 * batch_size { @pending = [] } else { @pending.clear() }
  (@stored, @waiting) = (proof_only(@stored + @waiting), proof_only([]))
}

// Gives the area a new size, and keeps as many of the newest records as fit.
pub fn Journal.set_capacity(edit self, capacity: Capacity) {
  claim @ring.capacity() == capacity
    and @end() == (old self).end()
    and @digest() == (old self).digest()
  claim if capacity == (old @ring).capacity() { identical(self, old self) }

  // It only loses what the new size doesn't reach, and gets nothing back.
  claim @start() == max((old self).start(), @end() - capacity)
  claim @continues(old self) and @added_since(old self) == []

  if capacity == @ring.capacity() { return }

  // The batch may be more than the new area holds.
  @flush()
  @kept_from = @oldest()
  @ring.set_capacity(capacity)
}

// The last piece of a cursor's records starts where one of them does.
pub proof fn pieces_are_whole(
  earlier: Journal,
  later: Journal,
  cursor: Cursor,
  front: [u8],
  back: [u8],
) {
  require later.continues(earlier), earlier.is_at(cursor), later.accepts(cursor)
  require front + back == later.after(cursor),
    back.size == min(later.pending.size, later.end() - cursor.position)

  claim front == bytes_of(later.added_since(earlier)[..later.stored_since(earlier)])
  claim back == bytes_of(later.added_since(earlier)[later.stored_since(earlier)..])

  (added, count) = (later.added_since(earlier), later.stored_since(earlier))
  prove front + back == bytes_of(added)
}

pub spec fn Journal.stored_since(self, earlier: Journal) -> Int {
  max(0, @added_since(earlier).size - @waiting.size)
}

// A cursor that's accepted stays so until it's overwritten.
pub proof fn stays_accepted(earlier: Journal, later: Journal, added: [u8], cursor: Cursor) {
  require later.carries_on(earlier, added), earlier.accepts(cursor)
  require cursor.position >= later.start()

  claim later.accepts(cursor) and later.after(cursor) == earlier.after(cursor) + added
}

// Returns as many of the newest bytes as the area holds.
pub fn Journal.area(self) -> Recorded {
  claim result.older + result.newer + result.pending == @newest()

  (older, newer) = @ring.last(@ring.capacity() - @pending.size)
  Recorded { older, newer, pending: @pending }
}

// Returns the bytes of the records that were appended after the cursor.
pub fn Journal.since(self, cursor: Cursor) -> Recorded fails Rescan {
  claim (fails Rescan.overwritten) == (cursor.position < @start())
  claim succeeds == @accepts(cursor)
  claim never fails Rescan.damaged
  claim if succeeds {
    result.older + result.newer + result.pending == @after(cursor)
      and result.pending.size == min(@pending.size, @end() - cursor.position)
  }

  if cursor.position > @position() { fail :unknown_cursor }
  if cursor.position < @oldest() { fail :overwritten }

  // The same bytes never take two digests to one. So the cursor leads to the present digest exactly
  // when it agrees with the one at the start of the batch.
  if cursor.position >= @ring.end {
    seen = cursor.position - @ring.end
    proof {
      // The present digest is the one at the cursor, carried through the rest of the batch.
      digest_in_pieces(@flushed_digest, @pending[..seen], @pending[seen..])
      digests_stay_apart(
        crc.crc64_of(@flushed_digest, @pending[..seen]),
        cursor.digest,
        @pending[seen..],
      )
    }

    if crc.crc64(@flushed_digest, @pending[..seen]) != cursor.digest { fail :unknown_cursor }
    return Recorded { older: @pending[..0], newer: @pending[..0], pending: @pending[seen..] }
  }

  // The test against `oldest` has ruled out a cursor that the area doesn't reach.
  prove @ring.end - cursor.position <= @ring.capacity()
  (older, newer) = @ring.since(cursor.position) else panic("the area reaches the cursor")
  proof {
    digests_stay_apart(crc.crc64_of(cursor.digest, older + newer), @flushed_digest, @pending)
  }

  if crc.crc64(crc.crc64(cursor.digest, older), newer) != @flushed_digest { fail :unknown_cursor }
  Recorded { older, newer, pending: @pending }
}
