// The numbers of the nodes in one folder, found by the hashes of their names.

import ./index { Index, has_hash, hash_of, position_in, slot_of }
import ./records { Number }

// Up to this many, it's quicker to look at each than to keep an index.
const few = 32

// How a name is found. `names` takes over for good once an index is crowded. A Set is slower, but
// its hash has a secret seed, so no choice of names can crowd it. It's in the order of the entries.
type Lookup = scan | hashes(Index) | names(Set<Text>)

// Each entry is a number beneath part of a hash. They're in the order they came, except that the
// last one fills the gap when another goes. A save or a mount changes that order, so no answer
// may depend on it.
pub type Children { entries: List<u64> = [], lookup: Lookup = :scan }

pub fn Children.new() -> Children { Children {} }

pub fn Children.size(self) -> Size { @entries.size }

pub inline fn Children.number_at(self, position: Size) -> Number { position_in(@entries[position]) }

// How many times a number is among them.
pub spec fn Children.count(self, number: Number) -> Int {
  opaque

  claim 0 <= result <= @size()
  claim (result > 0) == any position in 0..@size() { @number_at(position) == number }

  @entries.count(entry => position_in(entry) == number)
}

// Returns the position of the child that may have this name and is accepted.
pub inline fn Children.find(self, name: Str, is_it: fn(Number) -> Bool) -> Size? {
  hash = hash_of(name)
  match @lookup {
    :scan => @entries.find_where(entry => has_hash(entry, hash) and is_it(position_in(entry)))
    :hashes(index) => index.find(hash, position => is_it(@number_at(position)))
    :names(names) => {
      position = try names.position(name)
      if is_it(@number_at(position)) { position } else { none }
    }
  }
}

// Makes room for this many in all.
pub fn Children.reserve(edit self, count: Size) {
  claim every number: Number { @count(number) == (old self).count(number) }
  claim @size() == (old self).size()

  @entries.reserve_exact(count - @entries.size)
  if count > few and @lookup is :scan { @build_index(count) }
}

// The children don't have the names, so this or `remove` may leave some `unnamed`.
pub inline fn Children.add(edit self, hash: u64, number: Number) {
  claim every other: Number {
    @count(other) == (old self).count(other) + Int(other == number)
  }

  if @entries.is_empty() { @entries.reserve(8) }
  @entries.push(slot_of(hash, number))
  if edit @lookup is :hashes(index) {
    index.add(hash, @entries.size - 1)
    if index.is_crowded() { @lookup = :names(Set()) }
  } else if @entries.size > few and @lookup is :scan {
    @build_index(2 * few)
  }
}

fn Children.build_index(edit self, room: Size) {
  var index = Index.new()
  index.reserve(room)
  for position, entry in @entries { index.add(entry, position) }
  @lookup = :hashes(index)
}

pub fn Children.remove(edit self, position: Size) {
  claim position < (old self).size()
  claim every number: Number {
    @count(number) == (old self).count(number) - Int(number == (old self).number_at(position))
  }

  last = @entries.size - 1
  if edit @lookup is :hashes(index) {
    index.remove(@entries[position], position)
    if position != last { index.renumber(@entries[last], last, position) }
    if index.is_crowded() { @lookup = :names(Set()) }
  } else if edit @lookup is :names(names) {
    names.swap_remove(copy names.key_at(position))
  }

  @entries.swap_remove(position)
}

// Returns the next child whose name has to be given to `add_name` before any other call.
pub inline fn Children.unnamed(self) -> Number? {
  :names(names) = @lookup else return none
  if names.size < @entries.size { @number_at(names.size) } else { none }
}

pub fn Children.add_name(edit self, take name: Text) {
  claim every number: Number { @count(number) == (old self).count(number) }

  :names(names) = edit @lookup else panic("a child is unnamed")
  if not names.put(name) { panic("no two children have one name") }
}
