// The tree as it was at some moment, without a copy of it.
//
// A view keeps what the records since then say of each number that they mention, and reads every
// other number from the file table. A number in a view means the node that had it at that moment.

import cursor
import ./by_number { ByNumber, Id }
import ./journal { Rescan }
import ./records { Kind, Number, Record, root }
import ./tree { Tree }

pub data Place { parent: Number, name: Str }

// `absent` is for a number that wasn't in use.
pub type State = absent | unwritten | written | deleted

const no_id = -1

// What has become of a node.
pub type Fate {
  // Where it was, if it `has_left`, by being moved or deleted.
  origin: Place = Place { parent: root, name: "" },
  // Links the nodes that have left one folder.
  left_before: Int = no_id,
  pub readonly has_left: Bool = false,
  pub readonly kind: Kind,
  pub readonly state: State,
  // These are the fold's, to say that the old node, or the one that has its number now, has a
  // match.
  pub old_is_matched: Bool = false,
  pub new_is_matched: Bool = false,
}

pub type View {
  pub readonly tree: read Tree,
  fates: ByNumber<Fate>,
  // For each folder, the id of the last node that left it.
  last_to_leave: ByNumber<Int> = ByNumber.new(),
  // The numbers that the records mention have the ids below this.
  pub readonly touched_count: Size = 0,
  pub readonly has_moves: Bool = false,
}

pub fn View.present(tree: Tree) -> View { View { tree, fates: ByNumber.new() } }

// A file that's replaced takes about this many bytes of records.
const bytes_per_number = 48

// Returns the view from just before the records in `pieces`, which have to run up to the present.
pub fn View.before(tree: Tree, pieces: [[u8]]) -> View fails Rescan {
  expected = pieces.sum(bytes => bytes.size) / bytes_per_number
  var view = View { tree, fates: ByNumber.new(expected) }
  var superseded = root
  for bytes in pieces {
    var input = cursor.new(bytes)
    while not input.is_at_end() {
      record = records.decode(edit input) else fail :damaged
      if record.number == root { fail :damaged }
      if record.event is :moved_from(_) { view.has_moves = true }

      // A new node's records tend to come together, and only its first can matter.
      if record.number != superseded {
        view.note(record)
        if record.event is :created(_) { superseded = record.number }
      }
    }
  }

  view.touched_count = view.fates.size()
  view
}

inline fn View.note(edit self, record: Record) {
  from record

  Record { number, parent, kind, event } = record
  id = @fates.find(number) else @fates.add(number, Fate {
    kind,
    state: if event is :created(_) { :absent } else { :unwritten },
  })

  edit fate = @fates.at(id)

  // Any further record is about a newer node that was given the same number.
  if fate.state is :absent | :deleted { return }

  match event {
    :created(_) | :moved_to(_) => {}
    :written(_) => fate.state = :written
    :moved_from(name) | :deleted(name) => {
      if event is :deleted(_) { fate.state = :deleted }
      if fate.has_left { return }
      folder = @last_to_leave.find(parent) else @last_to_leave.add(parent, no_id)
      fate.has_left = true
      fate.origin = Place { parent, name }
      fate.left_before = replace(edit @last_to_leave.at(folder), id)
    }
  }
}

pub inline fn View.number(self, id: Id) -> Number { @fates.number(id) }

pub inline fn View.fate(self, id: Id) -> edit Fate { @fates.at(id) }

// A number that no record mentions is given an id here. It has to be in use.
pub inline fn View.id(edit self, number: Number) -> Id {
  @fates.find(number)
    else @fates.add(number, Fate { kind: @tree.node(number).kind(), state: :unwritten })
}

pub inline fn View.state(self, number: Number) -> State {
  if @fates.find(number) is some(id) { return @fates.at(id).state }
  if @tree.get(number) is none { :absent } else { :unwritten }
}

// Whether the number means the same node now as it did then.
pub inline fn View.survives(self, number: Number) -> Bool {
  @state(number) is :unwritten | :written
}

pub inline fn View.place(self, number: Number) -> Place fails Rescan {
  if @fates.find(number) is some(id) { @place_by_id(id) } else { @present_place(number) }
}

pub inline fn View.place_by_id(self, id: Id) -> Place fails Rescan {
  if @fates.at(id).has_left { @fates.at(id).origin } else { @present_place(@number(id)) }
}

inline fn View.present_place(self, number: Number) -> Place fails Rescan {
  node = @tree.get(number) else fail :damaged
  Place { parent: node.parent, name: @tree.name(number) }
}

// Adds the ids of the nodes that a folder held.
pub fn View.list_children(edit self, parent: Number, edit ids: List<Id>) {
  var id = @last_id_to_leave(parent)
  while id >= 0 {
    ids.push(id)
    id = @fates.at(id).left_before
  }

  if not @survives(parent) { return }
  children = @tree.children(parent) else return
  for position in 0..children.size() {
    number = children.number_at(position)
    if @has_stayed(number) { ids.push(@id(number)) }
  }
}

fn View.last_id_to_leave(self, parent: Number) -> Int {
  if @last_to_leave.find(parent) is some(folder) { @last_to_leave.at(folder) } else { no_id }
}

// Whether a node of the present was already in its present place.
fn View.has_stayed(self, number: Number) -> Bool {
  fate = @fates.at(@fates.find(number) else return true)
  fate.state != :absent and not fate.has_left
}

// Returns the folder that had this path, if one did.
pub fn View.folder_at(self, path: Str) -> Number? {
  var at = root
  for name in path.split('/') {
    if name != "" and name != "." { at = try @folder_in(at, name) }
  }

  at
}

fn View.folder_in(self, parent: Number, name: Str) -> Number? {
  if @tree.child(parent, name) is some(number) and @has_stayed(number) {
    return if @tree.node(number).kind() == :folder { number } else { none }
  }

  var id = @last_id_to_leave(parent)
  while id >= 0 {
    fate = @fates.at(id)
    if fate.kind == :folder and fate.origin.name == name { return @number(id) }
    id = fate.left_before
  }

  none
}
