// A hash table of positions in some list, which its owner keeps. It holds no keys: a search offers
// each position whose hash looks right, and the caller says whether that's the one.

// A slot has the top 24 bits of a hash above a position, which no list in memory can outgrow.
const position_bits = 40
const position_mask: u64 = (1 << position_bits) - 1
const vacant = u64.max_value()

pub type Position = Size where it < position_mask

// At most half of the slots are in use. A slot goes in the first free place from its home, which is
// never more than `reach` places on.
pub type Index { slots: List<u64> = [], count: Size = 0, reach: Size = 0 }

// Chance seldom takes a slot this far from its home, even among a million.
const max_reach = 64

pub fn Index.new() -> Index { Index {} }

pub inline fn slot_of(hash: u64, position: Position) -> u64 {
  (hash & ~position_mask) | u64(position)
}

pub inline fn position_in(slot: u64) -> Size { Int(slot & position_mask) }

pub inline fn has_hash(slot: u64, hash: u64) -> Bool { slot ^ hash <= position_mask }

pub inline fn mix(bits: u64) -> u64 {
  odd: u64 = 0x9e37_79b9_7f4a_7c15
  (bits *% odd) ^ bits.mul_high(odd)
}

pub inline fn hash_of(name: [u8]) -> u64 {
  var hash = u64(name.size) *% 0xd6e8_feb8_6659_fd93
  if name.size < 8 { return mix(hash ^ name.load_le64_padded()) }
  for at in 0..name.size - 8 by 8 { hash = mix(hash ^ name.load_le64(at)) }
  mix(hash ^ name.load_le64(name.size - 8))
}

inline fn Index.home(self, hash: u64) -> Size {
  Int((hash & ~position_mask).mul_high(u64(@slots.size)))
}

inline fn Index.after(self, at: Size) -> Size {
  if at + 1 == @slots.size { 0 } else { at + 1 }
}

// The hash has no seed, so keys can be chosen to share a part of the table. It then still gives the
// right answers, but ever more slowly, and its owner should use something else.
pub fn Index.is_crowded(self) -> Bool { @reach > max_reach }

pub inline fn Index.find(self, hash: u64, is_it: fn(Size) -> Bool) -> Size? {
  if @count == 0 { return none }
  var at = @home(hash)
  for _ in 0..=@reach {
    if @slots[at] == vacant { break }
    if has_hash(@slots[at], hash) and is_it(position_in(@slots[at])) {
      return position_in(@slots[at])
    }

    at = @after(at)
  }

  none
}

// Makes room for this many in all.
pub fn Index.reserve(edit self, count: Size) {
  if 2 * count <= @slots.size { return }
  for slot in replace(edit @slots, List.filled(2 * count, vacant)) {
    if slot != vacant { @place(slot) }
  }
}

pub inline fn Index.add(edit self, hash: u64, position: Position) {
  if 2 * @count == @slots.size { @reserve(max(2 * @count, 8)) }
  @place(slot_of(hash, position))
  @count += 1
}

inline fn Index.place(edit self, slot: u64) {
  var at = @home(slot), steps = 0
  while @slots[at] != vacant { (at, steps) = (@after(at), steps + 1) }
  @slots[at] = slot
  @reach = max(@reach, steps)
}

inline fn Index.locate(self, slot: u64) -> Size {
  var at = @home(slot)
  while @slots[at] != slot {
    if @slots[at] == vacant { panic("the position was added with this hash") }
    at = @after(at)
  }

  at
}

// Notes that an item has moved in the list.
pub fn Index.renumber(edit self, hash: u64, from: Position, to: Position) {
  @slots[@locate(slot_of(hash, from))] = slot_of(hash, to)
}

pub fn Index.remove(edit self, hash: u64, position: Position) {
  var gap = @locate(slot_of(hash, position))
  var at = @after(gap), steps = 0

  // A later slot fills the gap, unless its home is between the two.
  while @slots[at] != vacant {
    home = @home(@slots[at])
    is_between = if gap < at { gap < home <= at } else { gap < home or home <= at }
    if not is_between {
      @slots[gap] = @slots[at]
      gap = at
    }

    (at, steps) = (@after(at), steps + 1)
  }

  @slots[gap] = vacant
  @count -= 1

  // A long run makes removals slow, even if each of its slots is at home.
  @reach = max(@reach, steps)
}
