// A map from nodes' numbers, for one poll. Nothing is removed, so an entry's position is its id.
//
// Numbers that are close get buckets that are close. A burst of changes mostly has runs of numbers,
// so unlike a Map, this is read in order when it's too large for the cache.

import ./records { Number }

pub type Id = Size

const no_entry = -1

// Up to this many entries need no buckets.
const few = 8

// `next` is the entry before it in its bucket.
type Entry<T> { number: Number, next: Int, value: T }

// There are 2 ** `bits` buckets, if there are any.
pub type ByNumber<T> { entries: List<Entry<T>> = [], buckets: List<Int> = [], bits: Bits = 0 }

type Bits = Int where 0 <= it < 63

// `expected` is only a guess at how many entries there will be.
pub fn ByNumber.new(expected: Size = 0) -> ByNumber<T> {
  var map = ByNumber<T> {}
  if expected > few { map.spread(expected) }
  map
}

pub fn ByNumber.size(self) -> Size { @entries.size }

pub inline fn ByNumber.number(self, id: Id) -> Number { @entries[id].number }

pub inline fn ByNumber.at(self, id: Id) -> edit T { @entries[id].value }

// The high bits shift the bucket, so that numbers at a fixed stride don't share one.
inline fn ByNumber.bucket(self, number: Number) -> Size {
  Int((u64(number) +% u64(number >> @bits) *% 0x9e37_79b1) & u64(@buckets.size - 1))
}

pub inline fn ByNumber.find(self, number: Number) -> Id? {
  if @buckets.is_empty() {
    return @entries.find_last_where(entry => entry.number == number)
  }

  var id = @buckets[@bucket(number)]
  while id >= 0 {
    if @entries[id].number == number { return id }
    id = @entries[id].next
  }

  none
}

// The number mustn't have an entry yet.
pub inline fn ByNumber.add(edit self, number: Number, take value: T) -> Id {
  if @entries.size >= max(few, @buckets.size) { @spread(4 * @entries.size) }
  if @entries.is_empty() { @entries.reserve(few) }
  id = @entries.size
  next = if @buckets.is_empty() { no_entry } else { replace(edit @buckets[@bucket(number)], id) }
  @entries.push(Entry { number, next, value })
  id
}

fn ByNumber.spread(edit self, count: Size) {
  @bits = u64(count - 1).bit_width()
  @buckets = List.filled(1 << @bits, no_entry)
  @entries.reserve(count - @entries.size)
  for id in 0..@entries.size {
    @entries[id].next = replace(edit @buckets[@bucket(@entries[id].number)], id)
  }
}
