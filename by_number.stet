// A map from nodes' numbers, for one poll. Nothing is removed, so an entry's position is its id.
//
// Numbers that are close get buckets that are close. A burst of changes mostly has runs of numbers,
// so unlike a Map, this is read in order when it's too large for the cache.

import ./records { Number }

pub type Id = Size

const no_entry = -1

// Up to this many entries need no buckets.
const few = 8

// `next` is the entry before it in its bucket.
type Entry<T> { number: Number, next: Int, value: T }

// A large tree has enough numbers to fill any one bucket, so a bucket takes no more than this.
const bucket_size = 8

// There are 2 ** `bits` buckets, if there are any. `spilled` has the entries whose bucket was full.
pub type ByNumber<T> {
  entries: List<Entry<T>> = [],
  buckets: List<Int> = [],
  bits: Bits = 0,
  spilled: Map<Number, Id>? = none,
}

type Bits = Int where 0 <= it < 63

// `expected` is only a guess at how many entries there will be.
pub fn ByNumber.new(expected: Size = 0) -> ByNumber<T> {
  claim result.is_valid() and result.size() == 0

  var map = ByNumber<T> {}
  if expected > few { map.spread(expected) }
  map
}

pub fn ByNumber.size(self) -> Size { @entries.size }

pub inline fn ByNumber.number(self, id: Id) -> Number { @entries[id].number }

pub inline fn ByNumber.at(self, id: Id) -> edit T { @entries[id].value }

inline fn ByNumber.bucket(self, number: Number) -> Size { bucket_of(number, @bits, @buckets.size) }

// The high bits shift the bucket, so that numbers at a fixed stride don't share one.
inline fn bucket_of(number: Number, bits: Bits, count: Size) -> Size {
  Int((u64(number) +% u64(number >> bits) *% 0x9e37_79b1) & u64(count - 1))
}

pub inline fn ByNumber.find(self, number: Number) -> Id? {
  claim if result is some(found) and @spills_truly() {
    found < @size() and @number(found) == number
  }

  claim if result is none and @is_valid() { not @has(number) }

  if @buckets.is_empty() {
    return @entries.find_last_where(entry => entry.number == number)
  }

  var id = @buckets[@bucket(number)]
  while id >= 0 {
    invariant if @is_valid() {
      every other in 0..@size() {
        if @number(other) == number and @home(other) >= 0 {
          other <= id < @size() and @home(id) == @home(other)
        }
      }
    }

    if @entries[id].number == number { return id }
    id = @entries[id].next
  }

  try (try @spilled).get(number)
}

// The number mustn't have an entry yet.
pub inline fn ByNumber.add(edit self, number: Number, take value: T) -> Id {
  claim if (old self).spills_truly() { @spills_truly() }
  claim result == (old self).size() and @size() == result + 1 and @extends(old self)
  claim @number(result) == number and identical(@at(result), old value)
  claim if (old self).is_valid() and not (old self).has(number) { @is_valid() }

  if @entries.size >= max(few, @buckets.size) { @spread(4 * @entries.size) }
  if @entries.is_empty() { @entries.reserve(few) }
  id = @entries.size
  @entries.push(Entry { number, next: no_entry, value })
  if not @buckets.is_empty() { @link(id) }
  id
}

inline fn ByNumber.link(edit self, id: Id) {
  claim if (old self).spills_truly() { @spills_truly() }
  claim @size() == (old self).size() and @extends(old self) and @buckets.size == old @buckets.size
  claim if (old self).has_no_repeats() and (old self).is_linked_below(id) {
    @is_linked_below(id + 1)
  }

  bucket = @bucket(@entries[id].number)
  var other = @buckets[bucket]
  for _ in 0..bucket_size {
    if other < 0 {
      @entries[id].next = replace(edit @buckets[bucket], id)
      return
    }

    other = @entries[other].next
  }

  @spill(id)
}

fn ByNumber.spill(edit self, id: Id) {
  var spilled = @spilled.take() else Map<Number, Id>()
  spilled[@entries[id].number] = id
  @spilled = spilled
}

fn ByNumber.spread(edit self, count: Size) {
  claim @spills_truly()
  claim @size() == (old self).size() and @extends(old self) and @buckets.size > 0
  claim if (old self).has_no_repeats() { @is_linked_below(@size()) }

  @bits = u64(count - 1).bit_width()
  @buckets = List.filled(1 << @bits, no_entry)
  @entries.reserve(count - @entries.size)
  @spilled = none
  for id in 0..@entries.size { @link(id) }
}

pub spec fn ByNumber.has(self, number: Number) -> Bool {
  any id in 0..@size() { @number(id) == number }
}

// Whether it begins with the other's entries.
pub spec fn ByNumber.extends(self, other: ByNumber<T>) -> Bool {
  @size() >= other.size() and every id in 0..other.size() {
    @number(id) == other.number(id) and identical(@at(id), other.at(id))
  }
}

pub spec fn ByNumber.is_valid(self) -> Bool {
  @has_no_repeats() and @spills_truly() and (@buckets.is_empty() or @is_linked_below(@size()))
}

// This much holds even if a number is added twice.
pub spec fn ByNumber.spills_truly(self) -> Bool {
  every number: Number {
    if @spilled?.get(number) is some(id) { id < @size() and @number(id) == number }
  }
}

spec fn ByNumber.has_no_repeats(self) -> Bool {
  every later in 0..@size() {
    every id in 0..later { @number(id) != @number(later) }
  }
}

// Whether each entry below `end` is spilled, or is in its bucket's chain, from the last to the
// first.
spec fn ByNumber.is_linked_below(self, end: Int) -> Bool {
  opaque

  end <= @size()
    and (every bucket, last in @buckets { @is_last_in(bucket, last, end) })
    and (every id in 0..end {
      @home(id) < 0 or @is_last_in(@home(id), @entries[id].next, id)
    })
    and every number: Number {
      if @spilled?.get(number) is some(id) { id < end and @number(id) == number }
    }
}

spec fn ByNumber.is_last_in(self, bucket: Int, last: Int, end: Int) -> Bool {
  last < end
    and (last < 0 or @home(last) == bucket)
    and every id in 0..end { id <= last or @home(id) != bucket }
}

// An entry's bucket, unless it's spilled.
spec fn ByNumber.home(self, id: Int) -> Int {
  entry = @entries.get(id) else return no_entry
  number = entry.number
  if @buckets.is_empty() or @spilled?.get(number) is not none {
    no_entry
  } else {
    bucket_of(number, @bits, @buckets.size)
  }
}
