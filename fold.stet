// Folds the records since a cursor into the net changes beneath a folder.
//
// It matches the nodes that were beneath the folder with those that are now. An old node with no
// match was deleted, a new one was created, and a pair may have been moved or edited. Any matching
// gives changes that are exact, so the rules only decide how well they read:
//
// 1. A folder that's beneath the watched one both times matches itself. We call it *kept*. Whatever
//    it holds that no record mentions is unchanged, and is never looked at.
// 2. Any other node matches the one of its kind that had its name in the matching folder. That's
//    what makes a save through a temporary file an edit, whichever steps the editor took.
// 3. A file that's still unmatched, both times, matches itself, and so was moved. A file is still
//    itself after a save, though it has another number, as saves.stet works out.
//
// A node that's ignored counts as not being beneath the folder. So if a kept folder has a new path,
// what it holds can come or go with no record, and crossings.stet looks for that.

part proofs/fold

import ./by_number { Id }
import ./change { Change }
import ./crossings { Shift }
import ./journal { Rescan }
import ./listing { entry_of, stamp_of }
import ./patterns { Patterns, no_patterns }
import ./proofs/past
import ./records { Number }
import ./region { Region, PlacedNode }
import ./saves { Saves }
import ./tree { Tree, lookahead }
import ./view { Place, View }

// A folder that isn't kept, whose children all have to be looked at, and its match if it has one.
data Pair { before: Number?, after: Number? }

type Fold {
  before: Region,
  after: Region,
  // The last answer of `is_kept`, since the next question is mostly about the same folder.
  last_kept: (Number, Bool)? = none,
  pending: List<Pair> = [],
  // Old nodes that were deleted, unless they turn out to be matched.
  departures: List<Id> = [],
  // New files that rule 2 found no match for.
  arrivals: List<Number> = [],
  // Each has the old path and the new one.
  moved: List<(Text, Text)> = [],
  created: List<PlacedNode> = [],
  edited: List<PlacedNode> = [],
  // For proofs, the new side of each pair there has been.
  opened: ProofOnly<List<Number?>> = proof_only([]),
}
  claim identical(@before.view.tree, @after.view.tree) and @after.view.is_present()
  claim if @before.view.is_real() and @after.view.is_real() {
    @before.knows_rightly() and @after.knows_rightly()
  }
  claim if @last_kept is some((folder, answer)) {
    (@before.view.outlasts(folder) or not answer) and (answer == @keeps(folder) or not @sees_all())
  }
  // Only what was there at the cursor can be deleted, and only what's there now created or edited.
  claim every id in @departures { @before.view.has_id(id) }
  claim every number in @arrivals { @after.view.has(number) }
  claim every node in @created { node.is_in(@after.view) }
  claim every node in @edited { node.is_in(@after.view) }

spec fn Fold.is_real(self) -> Bool { @before.view.is_real() and @after.view.is_real() }

// That no file is missed is only proved where there are no patterns.
spec fn Fold.sees_all(self) -> Bool {
  @is_real() and @before.ignoring.is_empty() and @after.ignoring.is_empty()
}

spec fn Fold.extends(self, other: Fold) -> Bool {
  @before.view.extends(other.before.view)
    and identical(@after.view, other.after.view)
    and @before.top == other.before.top
    and @after.top == other.after.top
    and identical(@before.ignoring, other.before.ignoring)
    and identical(@after.ignoring, other.after.ignoring)
}

// Whether a file is the one that had its number, with the same stamp, or else will be reported.
spec fn Fold.accounts_for(self, file: Number) -> Bool {
  @before.view.is_unwritten(file)
    or (any node in @created { node.number == file })
    or any node in @edited { node.number == file }
}

// Each of the `pieces` holds whole records.
pub fn net_changes(
  tree: Tree,
  pieces: [[u8]],
  folder: Str,
  ignoring: Patterns = no_patterns,
) -> List<Change> fails Rescan {
  proved require tree.is_sound()
  claim every earlier: Tree {
    if tree.is_rooted()
        and view.could_precede(earlier, tree)
        and past.pieces_tell(pieces, earlier, tree) {
      succeeds
    }
  }

  // There's no way around `Fold.changes`, and so around what it requires.
  claim if succeeds { last Fold.changes returned listed and listed == result }
  claim before Region.new(_, watched, given) { watched == folder and identical(given, ignoring) }

  var fold = Fold {
    before: Region.new(View.before(tree, pieces), folder, ignoring),
    after: Region.new(View.present(tree), folder, ignoring),
  }

  fold.visit_touched()
  fold.visit_pairs()
  proof if fold.sees_all() { all_are_seen(fold) }
  fold.settle_arrivals(pieces)
  fold.changes()
}

// Visits the nodes in kept folders that the records mention. The old ones go first, to take their
// matches.
fn Fold.visit_touched(edit self) {
  proved require @before.view.is_fresh()
  claim if @sees_all() { @has_seen_touched() }
  claim @advances(old self) and (succeeds or not @is_real())

  tree = @after.view.tree
  for id in 0..@before.view.touched_count {
    invariant @advances(old self)
    invariant if @sees_all() { @has_seen_matches() }

    @prefetch_beyond(id)
    if @before.view.fate(id).state == :absent { continue }
    place = @before.view.place_by_id(id)
    if not @is_kept(place.parent) { continue }

    var successor: Number? = @before.view.number(id)
    if @before.view.fate(id).has_left
        and not tree.is_at(@before.view.number(id), place.parent, place.name) {
      successor = tree.child(place.parent, place.name)
    }

    if @visit_old(id, successor) is some(number) { @before.view.match_new(@before.view.id(number)) }
  }

  for id in 0..@before.view.touched_count {
    invariant @advances(old self)
    invariant if @sees_all() {
      @has_seen_matches() and every done in 0..id { @has_seen_if_kept(@before.view.number(done)) }
    }

    @prefetch_beyond(id)
    if @before.view.fate(id).new_is_matched { continue }
    number = @before.view.number(id)
    if tree.get(number) is some(node) and @is_kept(node.parent) { @visit_unmatched(number) }
  }
}

inline fn Fold.prefetch_beyond(self, id: Id) {
  later = id + lookahead
  if later < @before.view.touched_count { @after.view.tree.prefetch(@before.view.number(later)) }
}

// Visits the nodes in all the other folders, except those that one deletion covers.
fn Fold.visit_pairs(edit self) {
  proved require every folder: Number {
    if @opened.has(folder) { @is_pending(folder) }
  }

  claim @extends(old self) and (succeeds or not @is_real())
  claim if @sees_all() {
    @pending.is_empty() and @has_seen_opened() and @has_seen_all_of(old self)
  }

  if not (@before.top is some(top) and @after.top == top and @is_kept(top)) {
    @open(Pair { before: @before.top, after: @after.top })
  }

  var olds = List<Id>(), is_matched = List<Bool>()
  while @pending.pop() is some(pair) {
    invariant if @sees_all() { @has_seen_opened() }

    olds.clear()
    if pair.before is some(folder) { @before.view.list_children(folder, edit olds) }
    if pair.after is some(folder) {
      @visit_children(olds, folder, edit is_matched)
    } else {
      for id in olds { _ = @visit_old(id, none) }
    }
  }
}

inline fn Fold.open(edit self, pair: Pair) {
  claim @advances(old self)
    and @opened.has(pair.after)
    and identical(@before.view, old @before.view)

  @pending.push(pair)
  @opened = proof_only(@opened + [pair.after])
}

// Matches what an old folder held with what's in a new one. `is_matched` is only room to work in.
inline fn Fold.visit_children(edit self, olds: [Id], folder: Number, edit is_matched: List<Bool>) {
  proved require every id in olds { @before.view.has_id(id) }
  claim @advances(old self) and (succeeds or not @is_real())
  claim if @sees_all() { @has_seen_all_in(folder) }

  tree = @after.view.tree
  children = tree.children(folder) else panic("a pair is of folders")
  tree.prefetch_children(children)
  is_matched.clear()
  is_matched.grow_to(children.size(), false)
  for id in olds {
    invariant if @sees_all() {
      every at, has_match in is_matched {
        if has_match { @has_seen(children.number_at(at)) }
      }
    }

    if tree.position(children, @before.view.place_by_id(id).name) is some(position) {
      if @visit_old(id, children.number_at(position)) is not none { is_matched[position] = true }
    } else {
      _ = @visit_old(id, none)
    }
  }

  for position, has_match in is_matched {
    invariant if @sees_all() {
      every at in 0..is_matched.size {
        if at < position or is_matched[at] { @has_seen(children.number_at(at)) }
      }
    }

    if not has_match { @visit_unmatched(children.number_at(position)) }
  }

  prove every number: Number {
    if tree.is_in(number, folder) {
      tree.listed(number, folder) > 0 and children.count(number) > 0
    }
  }
}

// Whether a folder's number is the same folder both times, and is watched both times.
inline fn Fold.is_kept(edit self, folder: Number) -> Bool {
  claim identical(@before.view, old @before.view)
  claim if @sees_all() { succeeds and result == @keeps(folder) }
  claim @advances(old self) and (succeeds or not @is_real())
  claim if succeeds and result { @before.view.outlasts(folder) }

  if @last_kept is some((number, answer)) and number == folder { return answer }
  answer = @before.view.survives(folder) and @stays_watched(folder)
  @last_kept = (folder, answer)
  answer
}

fn Fold.stays_watched(edit self, folder: Number) -> Bool {
  proved require if @is_real() { @before.view.has(folder) and @after.view.has(folder) }
  claim @advances(old self) and identical(@before.view, old @before.view)
  claim succeeds or not @is_real()
  claim if @sees_all() and @before.view.outlasts(folder) { succeeds and result == @keeps(folder) }

  if @before.top == folder and @after.top == folder { return true }
  @before.has(folder)
    and @after.has(folder)
    and not @before.ignores(folder, :folder)
    and not @after.ignores(folder, :folder)
}

// `successor` is what has the old node's name now, in the match of its folder. It's returned if
// the two are a match.
inline fn Fold.visit_old(edit self, id: Id, successor: Number?) -> Number? {
  proved require @before.view.has_id(id)
  claim @before.view.has_matches_of(old @before.view)
  claim if succeeds and result is some(matched) {
    successor == matched and (@has_seen(matched) or not @sees_all())
  }

  claim @advances(old self) and (succeeds or not @is_real())

  tree = @after.view.tree
  (number, kind) = (@before.view.number(id), @before.view.fate(id).kind)
  if @before.ignores(number, kind) { return none }
  if kind == :folder and @is_kept(number) {
    if successor != number { return none }
    @visit_crossings(number)
    return number
  }

  if successor is some(next)
      and tree.node(next).kind() == kind
      and not @after.ignores(next, kind)
      and (kind == :file or not @is_kept(next)) {
    @before.view.match_old(id)
    if kind == :folder {
      @open(Pair { before: number, after: next })
    } else if next != number or @before.view.fate(id).state != :unwritten {
      @edited.push(placed_now(tree, next))
    }

    return next
  }

  @departures.push(id)
  none
}

// Visits a new node that hasn't been matched by its name.
fn Fold.visit_unmatched(edit self, number: Number) {
  claim @before.view.has_matches_of(old @before.view) and (@has_seen(number) or not @sees_all())
  claim @advances(old self) and (succeeds or not @is_real())

  kind = @after.view.tree.node(number).kind()
  if @after.ignores(number, kind) { return }
  if kind == :folder and @is_kept(number) {
    @report_moved(number, number)
    @visit_crossings(number)
  } else {
    @visit_arrival(number)
  }
}

// Visits an unmatched new node that's listed, and isn't a kept folder.
inline fn Fold.visit_arrival(edit self, number: Number) {
  claim identical(@before.view, old @before.view) and @has_seen(number) and @advances(old self)

  if @after.view.tree.node(number).kind() == :file {
    @arrivals.push(number)
  } else {
    @created.push(placed_now(@after.view.tree, number))
    @open(Pair { before: none, after: number })
  }
}

// Visits what's untouched beneath a kept folder, and is ignored at only one of its two paths.
fn Fold.visit_crossings(edit self, folder: Number) {
  proved require if @is_real() { @before.view.has(folder) and @after.view.has(folder) }
  claim @before.view.has_matches_of(old @before.view)
  claim @advances(old self) and (succeeds or not @is_real())

  if @after.ignoring.is_empty() { return }

  shift = Shift {
    folder,
    before: @before.scope(folder) else panic("a kept folder wasn't ignored"),
    after: @after.scope(folder) else panic("a kept folder isn't ignored"),
  }

  found = crossings.beneath(@before.view, @after.ignoring, shift)
  for number in found.hidden { @departures.push(@before.view.id(number)) }
  for number in found.revealed { @visit_arrival(number) }
}

fn Fold.settle_arrivals(edit self, pieces: [[u8]]) {
  claim if succeeds {
    every file: Number {
      if (old self).accounts_for(file) or (old @arrivals).has(file) { @accounts_for(file) }
    }
  }

  claim @extends(old self)
  claim every history: past.Halves {
    if @is_real() and history.are_in(pieces) { succeeds }
  }

  if @arrivals.is_empty() { return }

  // Following saves takes another pass, and can only pair a new file with one that seems deleted.
  // If nothing has moved, a save is at the saved file's path, where rule 2 has found it.
  may_pair = @before.view.has_moves
    and not @departures.is_empty()
    and @arrivals.any(number => not @before.view.survives(number))
  saves: Saves? = if may_pair { Saves.follow(pieces, @before.view.touched_count) } else { none }

  for done, number in @arrivals.take() {
    invariant @extends(old self)
    invariant every file: Number {
      if (old self).accounts_for(file) or (old @arrivals)[..done].has(file) { @accounts_for(file) }
    }

    // Nothing is proved of the saves, so an original that they give is checked to have been there.
    previous = if @before.view.survives(number) { number } else { saves?.original_of(number) }
    if previous is some(original)
        and @before.view.state(original) != :absent
        and @before.has(original)
        and not @before.ignores(original, :file)
        and @take_as_match(original) {
      @report_moved(original, number)
      if @before.view.state(number) != :unwritten {
        @edited.push(placed_now(@after.view.tree, number))
      }
    } else {
      @created.push(placed_now(@after.view.tree, number))
    }
  }
}

// Returns false if the old node has a match already.
fn Fold.take_as_match(edit self, original: Number) -> Bool {
  claim @advances(old self)

  id = @before.view.id(original)
  if @before.view.fate(id).old_is_matched { return false }
  @before.view.match_old(id)
  true
}

fn Fold.report_moved(edit self, original: Number, number: Number) {
  // Only what's there both times can have moved.
  proved require @before.view.has(original) and @after.view.has(number)

  claim identical(@before.view, old @before.view)
  claim @advances(old self) and (succeeds or not @is_real())

  from = @before.path(PlacedNode { number: original, place: @before.view.place(original) })
  @moved.push((from, @after.path(placed_now(@after.view.tree, number))))
}

inline fn placed_now(tree: Tree, number: Number) -> PlacedNode {
  PlacedNode { number, place: Place { parent: tree.node(number).parent, name: tree.name(number) } }
}

// Lists the deletions, moves, creations and edits, each in the order of their paths.
fn Fold.changes(edit self) -> List<Change> {
  // No file beneath the watched folder that's new, or has been written, is left out.
  proved require if @sees_all() {
    every file: Number {
      if @after.view.tree.row(file).use == :file and @after.covers(file) { @accounts_for(file) }
    }
  }

  claim @extends(old self) and (succeeds or not @is_real())

  var deleted = List<PlacedNode>(), changes = List<Change>()
  for id in @departures {
    if @before.view.fate(id).old_is_matched { continue }
    place = @before.view.place_by_id(id)
    deleted.push(PlacedNode { number: @before.view.number(id), place })
  }

  count = deleted.size + @moved.size + @created.size + @edited.size
  if count == 0 { return changes }
  changes.reserve_exact(count)

  tree = @after.view.tree
  @before.each_path(deleted, (path, _) => changes.push(:deleted(path)))
  @moved.sort_by(paths => paths.0[..])
  for (from, to) in @moved.take() { changes.push(:moved(from, to)) }
  @after.each_path(
    @created,
    (path, number) => changes.push(:created(path, entry_of(tree.node(number)))),
  )
  @after.each_path(
    @edited,
    (path, number) => changes.push(:edited(path, stamp_of(tree.node(number)))),
  )
  changes
}
