// Folds the records since a cursor into the net changes beneath a folder.
//
// It matches the nodes that were beneath the folder with those that are now. An old node with no
// match was deleted, a new one was created, and a pair may have been moved or edited. Any matching
// gives changes that are exact, so the rules only decide how well they read:
//
// 1. A folder that's beneath the watched one both times matches itself. We call it *kept*. Whatever
//    it holds that no record mentions is unchanged, and is never looked at.
// 2. Any other node matches the one of its kind that had its name in the matching folder. That's
//    what makes a save through a temporary file an edit, whichever steps the editor took.
// 3. A file that's still unmatched, both times, matches itself, and so was moved. A file is still
//    itself after a save, though it has another number, as saves.stet works out.

import ./by_number { Id }
import ./change { Change }
import ./journal { Rescan }
import ./listing { entry_of, stamp_of }
import ./past
import ./records { Number }
import ./region { Region, Wanted }
import ./saves { Saves }
import ./tree { Tree, lookahead }
import ./view { View }

// A folder that isn't kept, whose children all have to be looked at, and its match if it has one.
data Pair { before: Number?, after: Number? }

type Fold {
  before: Region,
  after: Region,
  // The last answer of `is_kept`, since the next question is mostly about the same folder.
  last_kept: (Number, Bool)? = none,
  pending: List<Pair> = [],
  // Old nodes that were deleted, unless they turn out to be matched.
  departures: List<Id> = [],
  // New files that rule 2 found no match for.
  arrivals: List<Number> = [],
  // Each has the old path and the new one.
  moved: List<(Text, Text)> = [],
  created: List<Wanted> = [],
  edited: List<Wanted> = [],
}
  claim identical(@before.view.tree, @after.view.tree) and @after.view.is_present()
  claim if @last_kept is some((folder, true)) { @before.view.has(folder) }
  // Only what was there at the cursor can be deleted, and only what's there now created or edited.
  claim every id in @departures { @before.view.has_id(id) }
  claim every number in @arrivals { @after.view.has(number) }
  claim every node in @created { node.is_in(@after.view) }
  claim every node in @edited { node.is_in(@after.view) }

spec fn Fold.is_real(self) -> Bool { @before.view.is_real() and @after.view.is_real() }

spec fn Fold.extends(self, other: Fold) -> Bool {
  @before.view.extends(other.before.view) and identical(@after.view, other.after.view)
}

// Each of the `pieces` holds whole records.
pub fn net_changes(tree: Tree, pieces: [[u8]], folder: Str) -> List<Change> fails Rescan {
  proved require tree.is_sound()
  claim every earlier: Tree {
    if tree.is_rooted()
        and view.could_precede(earlier, tree)
        and past.pieces_tell(pieces, earlier, tree) {
      succeeds
    }
  }

  var fold = Fold {
    before: Region.new(View.before(tree, pieces), folder),
    after: Region.new(View.present(tree), folder),
  }

  fold.visit_touched()
  fold.visit_pairs()
  fold.settle_arrivals(pieces)
  fold.changes()
}

// Visits the nodes in kept folders that the records mention. The old ones go first, to take their
// matches.
fn Fold.visit_touched(edit self) {
  claim @extends(old self) and (succeeds or not @is_real())

  tree = @after.view.tree
  for id in 0..@before.view.touched_count {
    invariant @extends(old self)

    @prefetch_beyond(id)
    if @before.view.fate(id).state == :absent { continue }
    place = @before.view.place_by_id(id)
    if not @is_kept(place.parent) { continue }

    var successor: Number? = @before.view.number(id)
    if @before.view.fate(id).has_left
        and not tree.is_at(@before.view.number(id), place.parent, place.name) {
      successor = tree.child(place.parent, place.name)
    }

    if @visit_old(id, successor) is some(number) { @before.view.match_new(@before.view.id(number)) }
  }

  for id in 0..@before.view.touched_count {
    invariant @extends(old self)

    @prefetch_beyond(id)
    if @before.view.fate(id).new_is_matched { continue }
    number = @before.view.number(id)
    if tree.get(number) is some(node) and @is_kept(node.parent) { @visit_unmatched(number) }
  }
}

inline fn Fold.prefetch_beyond(self, id: Id) {
  later = id + lookahead
  if later < @before.view.touched_count { @after.view.tree.prefetch(@before.view.number(later)) }
}

// Visits the nodes in all the other folders, except those that one deletion covers.
fn Fold.visit_pairs(edit self) {
  claim @extends(old self) and (succeeds or not @is_real())

  if not (@before.top is some(top) and @is_kept(top)) {
    @pending.push(Pair { before: @before.top, after: @after.top })
  }

  tree = @after.view.tree
  var olds = List<Id>(), is_matched = List<Bool>()
  while @pending.pop() is some(pair) {
    invariant @extends(old self)

    olds.clear()
    if pair.before is some(folder) { @before.view.list_children(folder, edit olds) }
    children = pair.after.map(
      folder => tree.children(folder) else panic("a pair is of folders")
    ) else {
      @departures.extend(olds)
      continue
    }

    tree.prefetch_children(children)
    is_matched.clear()
    is_matched.grow_to(children.size(), false)
    for id in olds {
      invariant @extends(old self) and every other in olds { @before.view.has_id(other) }

      if tree.position(children, @before.view.place_by_id(id).name) is some(position) {
        if @visit_old(id, children.number_at(position)) is not none { is_matched[position] = true }
      } else {
        _ = @visit_old(id, none)
      }
    }

    for position, has_match in is_matched {
      if not has_match { @visit_unmatched(children.number_at(position)) }
    }
  }
}

// Whether a folder's number is the same folder both times, and is watched both times.
inline fn Fold.is_kept(edit self, folder: Number) -> Bool {
  claim @extends(old self) and (succeeds or not @is_real())
  claim if succeeds and result { @before.view.has(folder) }

  if @last_kept is some((number, answer)) and number == folder { return answer }
  answer = @before.view.survives(folder) and @stays_watched(folder)
  @last_kept = (folder, answer)
  answer
}

fn Fold.stays_watched(edit self, folder: Number) -> Bool {
  (@before.top == folder and @after.top == folder) or (@before.has(folder) and @after.has(folder))
}

// `successor` is what has the old node's name now, in the match of its folder. It's returned if
// the two are a match.
inline fn Fold.visit_old(edit self, id: Id, successor: Number?) -> Number? {
  proved require @before.view.has_id(id)
  claim @extends(old self) and (succeeds or not @is_real())

  tree = @after.view.tree
  (number, kind) = (@before.view.number(id), @before.view.fate(id).kind)
  if kind == :folder and @is_kept(number) {
    return if successor == number { number } else { none }
  }

  if successor is some(next)
      and tree.node(next).kind() == kind
      and (kind == :file or not @is_kept(next)) {
    @before.view.match_old(id)
    if kind == :folder {
      @pending.push(Pair { before: number, after: next })
    } else if next != number or @before.view.fate(id).state != :unwritten {
      @edited.push(wanted(tree, next))
    }

    return next
  }

  @departures.push(id)
  none
}

// Visits a new node that hasn't been matched by its name.
fn Fold.visit_unmatched(edit self, number: Number) {
  claim @extends(old self) and (succeeds or not @is_real())

  if @after.view.tree.node(number).kind() == :file {
    @arrivals.push(number)
  } else if @is_kept(number) {
    @report_moved(number, number)
  } else {
    @created.push(wanted(@after.view.tree, number))
    @pending.push(Pair { before: none, after: number })
  }
}

fn Fold.settle_arrivals(edit self, pieces: [[u8]]) {
  claim @extends(old self)
  claim every history: past.Halves {
    if @is_real() and history.are_in(pieces) { succeeds }
  }

  if @arrivals.is_empty() { return }

  // Following saves takes another pass, and can only pair a new file with one that seems deleted.
  // If nothing has moved, a save is at the saved file's path, where rule 2 has found it.
  may_pair = @before.view.has_moves
    and not @departures.is_empty()
    and @arrivals.any(number => not @before.view.survives(number))
  saves: Saves? = if may_pair { Saves.follow(pieces, @before.view.touched_count) } else { none }

  for number in @arrivals.take() {
    invariant @extends(old self)

    previous = if @before.view.survives(number) { number } else { saves?.original_of(number) }
    if previous is some(original)
        and @before.view.state(original) != :absent
        and @before.has(original)
        and @take_as_match(original) {
      @report_moved(original, number)
      if @before.view.state(number) != :unwritten { @edited.push(wanted(@after.view.tree, number)) }
    } else {
      @created.push(wanted(@after.view.tree, number))
    }
  }
}

// Returns false if the old node has a match already.
fn Fold.take_as_match(edit self, original: Number) -> Bool {
  claim @extends(old self)

  id = @before.view.id(original)
  if @before.view.fate(id).old_is_matched { return false }
  @before.view.match_old(id)
  true
}

fn Fold.report_moved(edit self, original: Number, number: Number) {
  // Only what's there both times can have moved.
  proved require @before.view.has(original) and @after.view.has(number)
  claim @extends(old self) and (succeeds or not @is_real())

  origin = @before.view.place(original)
  from = @before.path(Wanted { number: original, parent: origin.parent, name: origin.name })
  @moved.push((from, @after.path(wanted(@after.view.tree, number))))
}

inline fn wanted(tree: Tree, number: Number) -> Wanted {
  Wanted { number, parent: tree.node(number).parent, name: tree.name(number) }
}

// Lists the deletions, moves, creations and edits, each in the order of their paths.
fn Fold.changes(edit self) -> List<Change> {
  claim @extends(old self) and (succeeds or not @is_real())

  var deleted = List<Wanted>(), changes = List<Change>()
  for id in @departures {
    invariant every node in deleted { node.is_in(@before.view) }

    if @before.view.fate(id).old_is_matched { continue }
    place = @before.view.place_by_id(id)
    deleted.push(Wanted { number: @before.view.number(id), parent: place.parent, name: place.name })
  }

  count = deleted.size + @moved.size + @created.size + @edited.size
  if count == 0 { return changes }
  changes.reserve_exact(count)

  tree = @after.view.tree
  @before.each_path(deleted, (path, _) => changes.push(:deleted(path)))
  @moved.sort_by(paths => paths.0[..])
  for (from, to) in @moved.take() { changes.push(:moved(from, to)) }
  @after.each_path(
    @created,
    (path, number) => changes.push(:created(path, entry_of(tree.node(number)))),
  )
  @after.each_path(
    @edited,
    (path, number) => changes.push(:edited(path, stamp_of(tree.node(number)))),
  )
  changes
}
