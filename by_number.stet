// A map from nodes' numbers, for one poll. Nothing is removed, so an entry's position is its id.
//
// Numbers that are close get buckets that are close. A burst of changes mostly has runs of numbers,
// so unlike a Map, this is read in order when it's too large for the cache.

import ./records { Number }

pub type Id = Size

const no_entry = -1

// Up to this many entries need no buckets.
const few = 8

// `next` is the entry before it in its bucket.
type Entry<T> { number: Number, next: Int, value: T }

// A large tree has enough numbers to fill any one bucket, so a bucket takes no more than this.
const bucket_size = 8

// There are 2 ** `bits` buckets, if there are any. `spilled` has the entries whose bucket was full.
pub type ByNumber<T> {
  entries: List<Entry<T>> = [],
  buckets: List<Int> = [],
  bits: Bits = 0,
  spilled: Map<Number, Id>? = none,
}

type Bits = Int where 0 <= it < 63

// `expected` is only a guess at how many entries there will be.
pub fn ByNumber.new(expected: Size = 0) -> ByNumber<T> {
  var map = ByNumber<T> {}
  if expected > few { map.spread(expected) }
  map
}

pub fn ByNumber.size(self) -> Size { @entries.size }

pub inline fn ByNumber.number(self, id: Id) -> Number { @entries[id].number }

pub inline fn ByNumber.at(self, id: Id) -> edit T { @entries[id].value }

// The high bits shift the bucket, so that numbers at a fixed stride don't share one.
inline fn ByNumber.bucket(self, number: Number) -> Size {
  Int((u64(number) +% u64(number >> @bits) *% 0x9e37_79b1) & u64(@buckets.size - 1))
}

pub inline fn ByNumber.find(self, number: Number) -> Id? {
  if @buckets.is_empty() {
    return @entries.find_last_where(entry => entry.number == number)
  }

  var id = @buckets[@bucket(number)]
  while id >= 0 {
    if @entries[id].number == number { return id }
    id = @entries[id].next
  }

  try (try @spilled).get(number)
}

// The number mustn't have an entry yet.
pub inline fn ByNumber.add(edit self, number: Number, take value: T) -> Id {
  if @entries.size >= max(few, @buckets.size) { @spread(4 * @entries.size) }
  if @entries.is_empty() { @entries.reserve(few) }
  id = @entries.size
  @entries.push(Entry { number, next: no_entry, value })
  if not @buckets.is_empty() { @link(id) }
  id
}

inline fn ByNumber.link(edit self, id: Id) {
  bucket = @bucket(@entries[id].number)
  var other = @buckets[bucket]
  for _ in 0..bucket_size {
    if other < 0 {
      @entries[id].next = replace(edit @buckets[bucket], id)
      return
    }

    other = @entries[other].next
  }

  @spill(id)
}

fn ByNumber.spill(edit self, id: Id) {
  var spilled = @spilled.take() else Map<Number, Id>()
  spilled[@entries[id].number] = id
  @spilled = spilled
}

fn ByNumber.spread(edit self, count: Size) {
  @bits = u64(count - 1).bit_width()
  @buckets = List.filled(1 << @bits, no_entry)
  @entries.reserve(count - @entries.size)
  @spilled = none
  for id in 0..@entries.size { @link(id) }
}
