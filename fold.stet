// Folds the records since a cursor into the net changes beneath a folder.
//
// It matches the nodes that were beneath the folder with those that are now. An old node with no
// match was deleted, a new one was created, and a pair may have been moved or edited. Any matching
// gives changes that are exact, so the rules only decide how well they read:
//
// 1. A folder that's beneath the watched one both times matches itself. We call it *kept*. Whatever
//    it holds that no record mentions is unchanged, and is never looked at.
// 2. Any other node matches the one of its kind that had its name in the matching folder. That's
//    what makes a save through a temporary file an edit, whichever steps the editor took.
// 3. A file that's still unmatched, both times, matches itself, and so was moved. A file is still
//    itself after a save, though it has another number, as saves.stet works out.

import ./change { Change, order }
import ./journal { Rescan }
import ./listing { entry_of }
import ./records { Number }
import ./region { Region }
import ./saves { Saves }
import ./tree { Tree }
import ./view { View }

// A folder that isn't kept, whose children all have to be looked at, and its match if it has one.
data Pair { before: Number?, after: Number? }

type Fold {
  before: Region,
  after: Region,
  pending: List<Pair> = [],
  // Old nodes that have been visited through their match.
  matched: Set<Number> = Set(),
  // Old nodes that were deleted, unless they turn out to be matched.
  departures: List<Number> = [],
  // New files that rule 2 found no match for.
  arrivals: List<Number> = [],
  changes: List<Change> = [],
}

pub fn net_changes(tree: Tree, records: [u8], folder: [Str]) -> List<Change> fails Rescan {
  var fold = Fold {
    before: Region.new(View.before(tree, records), folder),
    after: Region.new(View.present(tree), folder),
  }

  fold.visit_touched()
  fold.visit_pairs()
  fold.settle_arrivals(records)
  fold.settle_departures()
  fold.changes.sort_by(order)
  take fold.changes
}

// Visits the nodes in kept folders that the records mention.
fn Fold.visit_touched(edit self) {
  for number in @before.view.touched() {
    if @before.view.has(number) {
      parent = @before.view.place(number).parent
      if @is_kept(parent) { @departures.push(number) }
    }

    if @after.view.has(number) {
      parent = @after.view.place(number).parent
      if @is_kept(parent) { @visit_new(number, parent) }
    }
  }
}

// Visits the nodes in all the other folders, except those that one deletion covers.
fn Fold.visit_pairs(edit self) {
  if not (@before.top is some(top) and @is_kept(top)) {
    @pending.push(Pair { before: @before.top, after: @after.top })
  }

  while @pending.pop() is some(pair) {
    if pair.before is some(folder) { @departures.append(@before.view.children(folder)) }
    if pair.after is some(folder) {
      for number in @after.view.children(folder) { @visit_new(number, pair.before) }
    }
  }
}

// Whether a folder's number is the same folder both times, and is watched both times.
fn Fold.is_kept(edit self, folder: Number) -> Bool {
  if not @before.view.survives(folder) { return false }
  (@before.top == folder and @after.top == folder) or (@before.has(folder) and @after.has(folder))
}

// `old_parent` is the match of the folder that the node is in.
fn Fold.visit_new(edit self, number: Number, old_parent: Number?) {
  previous = @predecessor(number, old_parent)
  match @after.view.kind(number) {
    :file => @visit_new_file(number, previous)
    :folder => @visit_new_folder(number, previous)
  }
}

// Returns the old node of the same kind that had a new node's name, if there was one.
fn Fold.predecessor(self, number: Number, old_parent: Number?) -> Number? {
  previous = try @before.view.child(try old_parent, @after.view.place(number).name)
  if @before.view.kind(previous) == @after.view.kind(number) { previous } else { none }
}

fn Fold.visit_new_file(edit self, number: Number, previous: Number?) {
  replaced = previous else return @arrivals.push(number)
  @matched.add(replaced)
  if replaced != number or not @before.view.survives_unwritten(number) { @report_edited(number) }
}

fn Fold.visit_new_folder(edit self, number: Number, previous: Number?) {
  if @is_kept(number) {
    @matched.add(number)
    if previous != number { @report_moved(number, number) }
  } else if previous is some(replaced) and not @is_kept(replaced) {
    @matched.add(replaced)
    @pending.push(Pair { before: replaced, after: number })
  } else {
    @report_created(number)
    @pending.push(Pair { before: none, after: number })
  }
}

fn Fold.settle_arrivals(edit self, records: [u8]) {
  // Following saves takes another pass, and can only pair a new file with one that seems deleted.
  may_pair = @arrivals.any(number => not @before.view.survives(number))
    and @departures.any(number => not @matched.has(number))
  saves = Saves.follow(
    if may_pair { [records] } else { [] },
    if may_pair { @before.view.touched().size } else { 0 },
  )

  for number in @arrivals.take() {
    previous = if @before.view.survives(number) { number } else { saves.original_of(number) }
    if previous is some(original) and @before.has(original) and not @matched.has(original) {
      @matched.add(original)
      @report_moved(original, number)
      if not @before.view.survives_unwritten(number) { @report_edited(number) }
    } else {
      @report_created(number)
    }
  }
}

fn Fold.settle_departures(edit self) {
  for number in @departures {
    if not @matched.has(number) { @changes.push(:deleted(@before.path(number))) }
  }
}

fn Fold.report_moved(edit self, original: Number, number: Number) {
  @changes.push(:moved(@before.path(original), @after.path(number)))
}

fn Fold.report_created(edit self, number: Number) {
  @changes.push(:created(@after.path(number), entry_of(@after.view.tree.node(number))))
}

fn Fold.report_edited(edit self, number: Number) {
  :file(stamp) = entry_of(@after.view.tree.node(number)) else panic("only a file is edited")
  @changes.push(:edited(@after.path(number), stamp))
}
