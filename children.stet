// The numbers of the nodes in one folder, found by the hashes of their names.

import ./index { Index, has_hash, position_in, slot_of }
import ./records { Number }

// Up to this many, it's quicker to look at each than to keep an index.
const few = 32

// Each entry is a number beneath part of a hash. They're in the order they came, except that the
// last one fills the gap when another goes. That order decides which numbers are used again first,
// so it shows in later cursors and revisions.
pub type Children { entries: List<u64> = [], index: Index = Index.new() }

pub fn Children.new() -> Children { Children {} }

pub fn Children.size(self) -> Size { @entries.size }

pub inline fn Children.number_at(self, position: Size) -> Number { position_in(@entries[position]) }

// Returns the position of the child that has this hash and is accepted.
pub inline fn Children.find(self, hash: u64, is_it: fn(Number) -> Bool) -> Size? {
  if not @index.is_empty() {
    return @index.find(hash, position => is_it(@number_at(position)))
  }

  for position, entry in @entries {
    if has_hash(entry, hash) and is_it(position_in(entry)) { return position }
  }

  none
}

// Makes room for this many in all.
pub fn Children.reserve(edit self, count: Size) {
  @entries.reserve_exact(count - @entries.size)
  if count > few { @index.reserve(count) }
}

pub inline fn Children.add(edit self, hash: u64, number: Number) {
  if @entries.is_empty() { @entries.reserve(8) }
  @entries.push(slot_of(hash, number))
  if not @index.is_empty() {
    @index.add(hash, @entries.size - 1)
  } else if @entries.size > few {
    @build_index()
  }
}

fn Children.build_index(edit self) {
  @index.reserve(2 * few)
  for position, entry in @entries { @index.add(entry, position) }
}

pub fn Children.remove(edit self, hash: u64, number: Number) {
  position = @find(hash, other => other == number) else panic("the number is a child's")
  last = @entries.size - 1
  if not @index.is_empty() {
    @index.remove(hash, position)
    if position != last { @index.renumber(@entries[last], last, position) }
  }

  @entries.swap_remove(position)
}
