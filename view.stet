// The tree as it was at some moment, without a copy of it.
//
// A view keeps what the records since then say of each number that they mention, and reads every
// other number from the file table. A number in a view means the node that had it at that moment.

import ./journal { Rescan }
import ./records { Kind, Number, Record, root }
import ./tree { Tree }

pub data Place { parent: Number, name: Str }

// What has become of a node. `origin` is where it was, if it has since been moved or deleted.
type Fate { kind: Kind, state: State, origin: Place? = none }

// `absent` is for a number that wasn't in use.
type State = absent | unwritten | written | deleted

// `departed` finds the nodes that have an origin, by its parent and then by its name.
pub type View {
  pub readonly tree: read Tree,
  fates: Map<Number, Fate> = Map(),
  departed: Map<Number, Map<Str, Number>> = Map(),
}

pub fn View.present(tree: Tree) -> View { View { tree } }

// Returns the view from just before the records in `bytes`, which have to run up to the present.
pub fn View.before(tree: Tree, bytes: [u8]) -> View fails Rescan {
  var view = View { tree }, at: Size = 0
  while at < bytes.size {
    record = records.decode(bytes, edit at) else fail :damaged
    if record.number == root { fail :damaged }
    view.note(record)
  }

  view
}

fn View.note(edit self, record: Record) {
  from record

  first_state: State = if record.event is :created(_) { :absent } else { :unwritten }
  edit fate = @fates.get_or_insert(record.number, Fate { kind: record.kind, state: first_state })

  // Any further record is about a newer node that was given the same number.
  if fate.state is :absent | :deleted { return }

  match record.event {
    :created(_) | :moved_to(_) => {}
    :written(_) => fate.state = :written
    :moved_from(name) | :deleted(name) => {
      if record.event is :deleted(_) { fate.state = :deleted }
      if fate.origin is none {
        fate.origin = Place { parent: record.parent, name }
        @departed.get_or_insert(record.parent, Map())[name] = record.number
      }
    }
  }
}

// The numbers that the records mention.
pub fn View.touched(self) -> List<Number> { @fates.keys() }

fn View.state(self, number: Number) -> State {
  @fates.get(number)?.state else if @tree.get(number) is none { :absent } else { :unwritten }
}

pub fn View.has(self, number: Number) -> Bool { @state(number) != :absent }

// Whether the number means the same node now as it did then.
pub fn View.survives(self, number: Number) -> Bool { @state(number) is :unwritten | :written }

pub fn View.survives_unwritten(self, number: Number) -> Bool { @state(number) == :unwritten }

pub fn View.kind(self, number: Number) -> Kind {
  @fates.get(number)?.kind else @tree.node(number).kind()
}

pub fn View.place(self, number: Number) -> Place fails Rescan {
  if @fates.get(number)?.origin is some(origin) { return origin }
  node = @tree.get(number) else fail :damaged
  Place { parent: node.parent, name: @tree.name(number) }
}

pub fn View.child(self, parent: Number, name: Str) -> Number? {
  if @departed.get(parent)?.get(name) is some(number) { return number }
  number = try @tree.child(parent, name)
  if @has_stayed(number) { number } else { none }
}

pub fn View.children(self, parent: Number) -> List<Number> {
  var found = @departed.get(parent)?.values() else []
  if @tree.children(parent) is some(children) {
    for position in 0..children.size() {
      number = children.number_at(position)
      if @has_stayed(number) { found.push(number) }
    }
  }

  found
}

// Whether a node of the present was already in its present place.
fn View.has_stayed(self, number: Number) -> Bool {
  fate = @fates.get(number) else return true
  fate.state != :absent and fate.origin is none
}

// Returns the folder that had this path, if one did.
pub fn View.folder_at(self, names: [Str]) -> Number? {
  var at = root
  for name in names { at = try @child(at, name) }
  if @kind(at) == :folder { at } else { none }
}
