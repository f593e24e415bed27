// The tree as it was at some moment, without a copy of it.
//
// A view keeps what the records since then say of each number that they mention, and reads every
// other number from the file table. A number in a view means the node that had it at that moment.

part proofs/view, proofs/view_terms

import cursor
import ./by_number { ByNumber, Id }
import ./journal { Rescan }
import ./paths { is_skipped }
import ./proofs/past { Halves, Life, Origin, Past, Stretch }
import ./records { Kind, Number, Record, bytes_of, root }
import ./tree { Tree }

pub data Place { parent: Number, name: Str }

// `absent` is for a number that wasn't in use.
pub type State = absent | unwritten | written | deleted

const no_id = -1

// What has become of a node.
pub type Fate {
  // Where it was, if it `has_left`, by being moved or deleted.
  origin: Place = Place { parent: root, name: "" },
  // Links the nodes that have left one folder.
  left_before: Int = no_id,
  pub readonly has_left: Bool = false,
  pub readonly kind: Kind,
  pub readonly state: State,
  // These are the fold's, to say that the old node, or the one that has its number now, has a
  // match.
  pub readonly old_is_matched: Bool = false,
  pub readonly new_is_matched: Bool = false,
}

pub type View {
  pub readonly tree: read Tree,
  fates: ByNumber<Fate>,
  // For each folder, the id of the last node that left it.
  last_to_leave: ByNumber<Int> = ByNumber.new(),
  // The numbers that the records mention have the ids below this.
  pub readonly touched_count: Size = 0,
  pub readonly has_moves: Bool = false,
  // For proofs, what the records said. Unlike `fates`, it doesn't change once they've been read.
  pub readonly told: ProofOnly<Told> = proof_only(Told { pasts: SpecMap<Number, Past>() }),
}
  claim @tree.is_sound() and @told.of(root) is :unmentioned
  claim fates_are_told(@fates, @told, @tree) and @touched_count <= @fates.size()
  claim links_are_leavers(@fates, @last_to_leave)

pub fn View.present(tree: Tree) -> View {
  proved require tree.is_sound()
  claim if tree.is_rooted() { result.is_real() }
  claim identical(result.tree, tree) and result.is_present()

  View { tree, fates: ByNumber.new() }
}

// A file that's replaced takes about this many bytes of records.
const bytes_per_number = 48

// Returns the view from just before the records in `pieces`, which have to run up to the present.
pub fn View.before(tree: Tree, pieces: [[u8]]) -> View fails Rescan {
  proved require tree.is_sound()
  claim if succeeds { result.is_fresh() }
  claim if succeeds { identical(result.tree, tree) }
  claim every earlier: Tree {
    if past.pieces_tell(pieces, earlier, tree) { succeeds and result.shows(earlier) }
  }

  expected = pieces.sum(bytes => bytes.size) / bytes_per_number
  var view = View { tree, fates: ByNumber.new(expected) }
  for done, bytes in pieces {
    invariant identical(view.tree, tree) and view.is_all_told()
    invariant every history: Halves {
      if history.are_in(pieces) {
        every number: Number {
          history.past_after(done, number).allows(view.told.of(number))
        }
      }
    }

    prove every history: Halves {
      if history.are_in(pieces) { past.is_piece_of(bytes, history.half(done).records) }
    }

    spec so_far = view.told
    view.read(bytes)
    prove every history: Halves {
      if history.are_in(pieces) { view.told.adds(so_far, history.half(done).records) }
    }
  }

  view.touched_count = view.fates.size()
  view
}

inline fn View.read(edit self, bytes: [u8]) fails Rescan {
  from bytes

  proved require @is_all_told()
  claim identical(@tree, old @tree) and @is_all_told()
  claim every stretch: Stretch {
    if past.is_piece_of(bytes, stretch.records) {
      succeeds and @told.adds(old @told, stretch.records)
    }
  }

  var input = cursor.new(bytes), superseded = root
  spec var seen = List<Record>()
  while not input.is_at_end() {
    invariant identical(@tree, old @tree) and @is_all_told() and @told.adds(old @told, seen)
    invariant superseded == root
      or (old @told).of(superseded).then(Past.of(seen, superseded)) is not :unmentioned | :alive(_)
    invariant every stretch: Stretch {
      if past.is_piece_of(bytes, stretch.records) {
        seen.is_prefix_of(stretch.records) and input.rest == bytes_of(stretch.records[seen.size..])
      }
    }

    prove every stretch: Stretch {
      if past.is_piece_of(bytes, stretch.records) {
        seen.size < stretch.records.size
          and input.rest
            == stretch.records[seen.size].bytes() + bytes_of(stretch.records[seen.size + 1..])
      }
    } by {
      records.first_comes_first(stretch.records, seen.size)
    }

    record = records.decode(edit input) else fail :damaged
    if record.number == root { fail :damaged }
    if record.event is :moved_from(_) { @has_moves = true }

    // A new node's records tend to come together, and only its first can matter.
    if record.number != superseded {
      @note(record)
      if record.event is :created(_) { superseded = record.number }
    }

    proof one_more_is_told(old @told, seen, record)
    spec seen += [record]
  }

  prove every stretch: Stretch {
    if past.is_piece_of(bytes, stretch.records) { seen == stretch.records }
  }
}

inline fn View.note(edit self, record: Record) {
  from record

  proved require record.number != root
  proved require @is_all_told()
  claim identical(@tree, old @tree) and @is_all_told()
  claim every other: Number {
    (old @told).of(other).then(Past.of_record(record, other)).allows(@told.of(other))
  }

  Record { number, parent, kind, event } = record
  id = @fates.find(number) else @fates.add(number, Fate {
    kind,
    state: if event is :created(_) { :absent } else { :unwritten },
  })

  edit fate = @fates.at(id)

  match event {
    // Any further record is about a newer node that was given the same number.
    _ if fate.state is :absent | :deleted => {}
    :created(_) | :moved_to(_) => {}
    :written(_) => fate.state = :written
    :moved_from(name) | :deleted(name) => {
      if event is :deleted(_) { fate.state = :deleted }
      if not fate.has_left {
        folder = @last_to_leave.find(parent) else @last_to_leave.add(parent, no_id)
        fate.has_left = true
        fate.origin = Place { parent, name }
        fate.left_before = replace(edit @last_to_leave.at(folder), id)
      }
    }
  }

  @told = proof_only(Told { pasts: @told.pasts.with_entry(number, @fates.at(id).past()) })
}

pub inline fn View.number(self, id: Id) -> Number { @fates.number(id) }

pub inline fn View.fate(self, id: Id) -> read Fate {
  claim (result.state == :unwritten) == @is_unwritten(@number(id))
  claim if @is_real() and @outlasts(@number(id)) {
    past.is_of_kind(@tree.row(@number(id)), result.kind)
  }

  claim (result.state != :absent) == @has_id(id)

  @fates.at(id)
}

pub inline fn View.match_old(edit self, id: Id) {
  claim @has_matches_of(old self)
  claim @extends(old self)

  @fates.at(id).old_is_matched = true
}

pub inline fn View.match_new(edit self, id: Id) {
  claim every number: Number {
    if @is_new_matched(number) { number == @number(id) or (old self).is_new_matched(number) }
  }

  claim @extends(old self)

  @fates.at(id).new_is_matched = true
}

// A number that no record mentions is given an id here. It has to be in use.
pub inline fn View.id(edit self, number: Number) -> Id {
  claim @has_matches_of(old self)
  claim @extends(old self) and result < @fates.size() and @number(result) == number

  @fates.find(number)
    else @fates.add(number, Fate { kind: @tree.node(number).kind(), state: :unwritten })
}

pub inline fn View.state(self, number: Number) -> State {
  claim (result != :absent) == @has(number)
  claim (result is :unwritten | :written) == @outlasts(number)
  claim (result == :unwritten) == @is_unwritten(number)

  if @fates.find(number) is some(id) { return @fates.at(id).state }
  if @tree.get(number) is none { :absent } else { :unwritten }
}

// Whether the number means the same node now as it did then.
pub inline fn View.survives(self, number: Number) -> Bool {
  claim result == @outlasts(number)
  claim if result { @has(number) and (@tree.has(number) or not @is_real()) }

  @state(number) is :unwritten | :written
}

// Whether no record mentions a node of the present.
pub fn View.is_untouched(self, number: Number) -> Bool {
  claim if result { @has(number) }

  @state(number) == :unwritten and @has_stayed(number)
}

pub inline fn View.place(self, number: Number) -> Place fails Rescan {
  claim if @is_real() and @has(number) { succeeds and @has(result.parent) }
  claim if succeeds and @has(number) { @has_at(number, result.parent, result.name) }

  if @fates.find(number) is some(id) { @place_by_id(id) } else { @present_place(number) }
}

pub inline fn View.place_by_id(self, id: Id) -> Place fails Rescan {
  claim if @is_real() and @has_id(id) { succeeds and @has(result.parent) }
  claim if succeeds and @has_id(id) { @has_at(@number(id), result.parent, result.name) }

  proof real_is_whole(self)
  if @fates.at(id).has_left { @fates.at(id).origin } else { @present_place(@number(id)) }
}

inline fn View.present_place(self, number: Number) -> Place fails Rescan {
  node = @tree.get(number) else fail :damaged
  Place { parent: node.parent, name: @tree.name(number) }
}

// Adds the ids of the nodes that a folder held.
pub fn View.list_children(edit self, parent: Number, edit ids: List<Id>) {
  proved require ids.is_empty()
  claim @extends(old self) and every listed in ids { @has_id(listed) }

  var id = @last_id_to_leave(parent)
  while id >= 0 {
    invariant is_link(@fates, id) and every listed in ids { @has_id(listed) }

    ids.push(id)
    id = @fates.at(id).left_before
  }

  if not @survives(parent) { return }
  children = @tree.children(parent) else return
  for position in 0..children.size() {
    invariant @extends(old self) and every listed in ids { @has_id(listed) }

    number = children.number_at(position)
    prove @tree.listed(number, parent) > 0
    if @has_stayed(number) { ids.push(@id(number)) }
  }
}

fn View.last_id_to_leave(self, parent: Number) -> Int {
  claim is_link(@fates, result)

  if @last_to_leave.find(parent) is some(folder) { @last_to_leave.at(folder) } else { no_id }
}

// Whether a node of the present was already in its present place.
fn View.has_stayed(self, number: Number) -> Bool {
  claim if result and @tree.has(number) { @has(number) }

  fate = @fates.at(@fates.find(number) else return true)
  fate.state != :absent and not fate.has_left
}

// Returns the folder that had this path, if one did.
pub fn View.folder_at(self, path: Str) -> Number? {
  var at = root
  for piece in path.split('/') {
    if not is_skipped(piece) { at = try @folder_in(at, piece) }
  }

  at
}

fn View.folder_in(self, parent: Number, name: Str) -> Number? {
  if @tree.child(parent, name) is some(number) and @has_stayed(number) {
    return if @tree.node(number).kind() == :folder { number } else { none }
  }

  var id = @last_id_to_leave(parent)
  while id >= 0 {
    fate = @fates.at(id)
    if fate.kind == :folder and fate.origin.name == name { return @number(id) }
    id = fate.left_before
  }

  none
}
