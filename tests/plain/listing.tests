// Makes listings, and applies changes to them, a path at a time.

import sorted
import whatchanged { Change, Entry, Listing, Mismatch, Stamp }
import xxh
import ./records { Number }
import ./tree { Node, Tree }

pub fn entry_of(node: Node) -> Entry {
  match node.body {
    :file(file) => :file(Stamp {
      size: file.contents.size,
      revision: file.revision,
      checksum: xxh.xxh32(file.contents),
    })
    :folder(_) => :folder
  }
}

// Lists all that's beneath a node, which for a file is nothing.
pub fn beneath(tree: Tree, top: Number) -> Listing {
  var listing = Listing.new(), pending: List<(Number, Text)> = [(top, "")]
  while pending.pop() is some((folder, prefix)) {
    children = tree.children(folder) else continue
    for name, child in children {
      entry = entry_of(tree.node(child))
      if entry is :folder { pending.push((child, "{prefix}{name}/")) }
      _ = listing.put("{prefix}{name}", entry)
    }
  }

  listing
}

// What each path held before it was changed, in the order of the changes.
type Undo = List<(Text, Entry?)>

pub fn apply(edit listing: Listing, changes: [Change]) fails Mismatch {
  var undo = Undo()
  apply_noting(edit listing, changes, edit undo) catch mismatch {
    while undo.pop() is some((path, before)) {
      _ = if before is some(entry) { listing.put(path, entry) } else { listing.remove(path) }
    }

    fail mismatch
  }
}

fn apply_noting(edit listing: Listing, changes: [Change], edit undo: Undo) fails Mismatch {
  // Each has an old path and, unless it was deleted, a new one.
  var departures = List<(Str, Str?)>(), arrivals = List<(Text, Entry)>()
  for change in changes {
    match change {
      :deleted(path) => departures.push((path, none))
      :moved(from, to) => departures.push((from, to))
      :created(path, entry) => arrivals.push((path, entry))
      :edited(_, _) => {}
    }
  }

  // A path sorts after its folder's, so going backward takes it out before that folder goes.
  departures.sort_by(departure => departure.0)
  for (from, destination) in reverse departures {
    for path in paths_within(listing, from) {
      entry = listing.remove(path) else fail Mismatch { path }
      if destination is some(to) { arrivals.push(("{to}{path[from.size..]}", entry)) }
      undo.push((path, entry))
    }
  }

  for (path, entry) in arrivals {
    if listing.has(path) { fail Mismatch { path } }
    _ = listing.put(path, entry)
    undo.push((path, none))
  }

  for change in changes {
    :edited(path, stamp) = change else continue
    some(:file(before)) = listing.get(path) else fail Mismatch { path }
    undo.push((path, :file(before)))
    _ = listing.put(path, :file(stamp))
  }

  for (path, _) in arrivals {
    (folder, name) = path.cut_last('/')
    if name is not none and listing.get(folder) != :folder { fail Mismatch { path } }
  }
}

// Returns `top`, and each path that's listed beneath it.
fn paths_within(listing: Listing, top: Str) -> List<Text> {
  var paths = sorted.with_prefix(listing.iter(), "{top}/").map((path, _) => copy path)
  paths.push(top)
  paths
}
