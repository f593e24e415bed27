// A circular area of bytes, in which each new byte overwrites the oldest one.

// How many bytes a ring had been given at some moment. It only grows, so unlike an offset in the
// area, it's never used twice.
pub type Position = Int where it >= 0

pub type Capacity = Size where it >= 1

// The next byte goes at `head`, which is also where the oldest one is.
pub type Ring { area: List<u8>, head: Size, pub readonly end: Position } where head < area.size

pub fn Ring.new(capacity: Capacity) -> Ring {
  claim result.capacity() == capacity and result.end == 0

  Ring { area: List.filled(capacity, u8(0)), head: 0, end: 0 }
}

// Takes up an area that's in order, from its oldest byte.
pub fn Ring.restore(take area: List<u8>, end: Position) -> Ring {
  require area.size >= 1

  claim result.in_order() == old area and result.end == end

  Ring { area, head: 0, end }
}

pub fn Ring.capacity(self) -> Size { @area.size }

// All of the area, from its oldest byte to its newest.
pub spec fn Ring.in_order(self) -> [u8] { @area[@head..] + @area[..@head] }

pub fn Ring.append(edit self, bytes: [u8]) {
  claim @capacity() == (old self).capacity() and @end == old @end + bytes.size
  claim @in_order() == ((old self).in_order() + bytes)[bytes.size..]

  // Of more bytes than the area holds, the first would only be overwritten by the last.
  kept = bytes.last_items(@area.size)
  room = @area.size - @head
  if kept.size < room {
    @area[@head..@head + kept.size].copy_from(kept)
    @head += kept.size
  } else {
    @area[@head..].copy_from(kept[..room])
    @area[..kept.size - room].copy_from(kept[room..])
    @head = kept.size - room
  }

  @end += bytes.size
}

// Keeps as many of the newest bytes as fit. Any room that's left counts as older, and holds zeros.
pub fn Ring.set_capacity(edit self, capacity: Capacity) {
  spec kept = min(capacity, (old self).capacity())

  claim @capacity() == capacity and @end == old @end
  claim @in_order()[capacity - kept..] == (old self).in_order()[(old self).capacity() - kept..]

  (older, newer) = @last(min(capacity, @capacity()))
  var resized = Ring.new(capacity)
  resized.append(older)
  resized.append(newer)
  resized.end = @end
  self = resized
}

// Returns the newest bytes, in two pieces. The first is empty unless they wrap around the end.
pub fn Ring.last(self, size: Size) -> ([u8], [u8]) {
  require size <= @capacity()

  claim result.0 + result.1 == @in_order()[@capacity() - size..]

  if size <= @head { return (@area[..0], @area[@head - size..@head]) }
  (@area[@area.size - (size - @head)..], @area[..@head])
}

// Returns the bytes that were appended after `start`, or none if they're more than the area holds.
pub fn Ring.since(self, start: Position) -> ([u8], [u8])? {
  require start <= @end

  claim (result is none) == (@end - start > @capacity())
  claim if result is some((older, newer)) {
    older + newer == @in_order()[@capacity() - (@end - start)..]
  }

  if @end - start > @area.size { none } else { @last(@end - start) }
}
