// Net changes, and how a list of them turns an old listing into a new one.
//
// The changes in a list happen all at once, since no order would do for two folders that swapped
// names. Each path that's deleted or moved from is an old one, and each other path is a new one.

import sorted
import ./listing { Entry, Listing, Stamp }

// `deleted` and `moved` cover all that was beneath a folder, apart from what has a `deleted` or a
// `moved` of its own. `created` covers one path. A file that was moved and written has two changes.
pub type Change = deleted(Text) | moved(Text, Text) | created(Text, Entry) | edited(Text, Stamp)

Change is Shown {
  fn text(self) -> Text {
    match self {
      :deleted(path) => "deleted {path}"
      :moved(from, to) => "moved {from} -> {to}"
      :created(path, :folder) => "created {path}/"
      :created(path, :file(_)) => "created {path}"
      :edited(path, _) => "edited {path}"
    }
  }
}

// A poll's changes are sorted by this.
pub fn order(change: Change) -> (Int, Str) {
  match change {
    :deleted(path) => (0, path)
    :moved(from, _) => (1, from)
    :created(path, _) => (2, path)
    :edited(path, _) => (3, path)
  }
}

// The changes were for some other listing, as was noticed at this path.
pub data Mismatch { path: Text }

Mismatch is Shown {
  fn text(self) -> Text { "the changes don't fit the listing at {@path}" }
}

// What each path held before it was changed, in the order of the changes.
type Undo = List<(Text, Entry?)>

pub fn apply(edit listing: Listing, changes: [Change]) fails Mismatch {
  var undo = Undo()
  apply_noting(edit listing, changes, edit undo) catch mismatch {
    while undo.pop() is some((path, before)) {
      _ = if before is some(entry) { listing.put(path, entry) } else { listing.remove(path) }
    }

    fail mismatch
  }
}

fn apply_noting(edit listing: Listing, changes: [Change], edit undo: Undo) fails Mismatch {
  // Each has an old path and, unless it was deleted, a new one.
  var departures = List<(Str, Str?)>(), arrivals = List<(Text, Entry)>()
  for change in changes {
    match change {
      :deleted(path) => departures.push((path, none))
      :moved(from, to) => departures.push((from, to))
      :created(path, entry) => arrivals.push((path, entry))
      :edited(_, _) => {}
    }
  }

  // A path sorts after its folder's, so going backward takes it out before that folder goes.
  departures.sort_by(departure => departure.0)
  for (from, destination) in reverse departures {
    for path in paths_within(listing, from) {
      entry = listing.remove(path) else fail Mismatch { path }
      if destination is some(to) { arrivals.push(("{to}{path[from.size..]}", entry)) }
      undo.push((path, entry))
    }
  }

  for (path, entry) in take arrivals {
    if listing.has(path) { fail Mismatch { path } }
    _ = listing.put(path, entry)
    undo.push((path, none))
  }

  for change in changes {
    :edited(path, stamp) = change else continue
    some(:file(before)) = listing.get(path) else fail Mismatch { path }
    undo.push((path, :file(before)))
    _ = listing.put(path, :file(stamp))
  }
}

// Returns `top`, and each path that's listed beneath it.
fn paths_within(listing: Listing, top: Str) -> List<Text> {
  var paths = sorted.with_prefix(listing.iter(), "{top}/").map((path, _) => copy path)
  paths.push(top)
  paths
}
