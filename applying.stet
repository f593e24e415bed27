// Turns an old listing into a new one, by a list of changes.
//
// The changes happen all at once, so all that leaves is taken out before anything is put in. Edits
// come last. If a change doesn't fit, the ones that were made before it are undone.

part applying/edits, applying/merge, applying/undo, proofs/applying

import sorted
import ./change { Change }
import ./listing { Entry, Listing, Stamp }
import ./proofs/listings { end_is_split_off, gap_is_empty, is_in, is_beneath, range_is_removed }

// The changes were for some other listing, as was noticed at this path.
pub data Mismatch { path: Text }

Mismatch is Shown {
  fn text(self) -> Text { "the changes don't fit the listing at {@path}" }
}

// A path that has been taken out of the listing. `to` is what its first `from_size` bytes become.
data Departure { path: Text, from_size: Size, to: Str?, entry: Entry }

// A path that's to be put in. It's `to` and then `rest`.
data Arrival { to: Str, rest: Str, entry: Entry }

// Removing or splitting off a range takes a little time for every few hundred paths in the whole
// listing. So it only pays if the listing has at most about this many for each one that changes.
const range_call_ratio = 4096

pub fn apply(edit listing: Listing, changes: [Change]) fails Mismatch {
  claim if fails and (old listing).is_valid() { lists_the_same(listing, old listing) }
  claim if has_no_orphans(old listing) and has_no_edits(changes) { has_no_orphans(listing) }

  match changes {
    [] => {}
    [:edited(path, stamp)] => if not set_stamp(edit listing, path, stamp) { fail Mismatch { path } }
    else => apply_all(edit listing, changes)
  }
}

fn apply_all(edit listing: Listing, changes: [Change]) fails Mismatch {
  claim if fails and (old listing).is_valid() { lists_the_same(listing, old listing) }
  claim if has_no_orphans(old listing) and has_no_edits(changes) { has_no_orphans(listing) }

  // With edits, that's proved until they're made. SortedMap doesn't say what `update_range` does.
  claim before make_edits(ready, _) {
    if has_no_orphans(old listing) { has_no_orphans(ready) }
  }

  // Each has an old path and, unless it was deleted, a new one.
  var leaving = List<(Str, Str?)>(), arrivals = List<Arrival>(), edits = List<Edit>()
  for index, change in changes {
    invariant if has_no_edits(changes) { edits.is_empty() }

    match change {
      :deleted(path) => leaving.push((path, none))
      :moved(from, to) => leaving.push((from, to))
      :created(path, entry) => arrivals.push(Arrival { to: path, rest: "", entry })
      :edited(path, stamp) => {
        if edits.is_empty() { edits.reserve(changes.size - index) }
        edits.push(Edit { path, stamp })
      }
    }
  }

  // A path sorts after its folder's, so going backward takes it out before that folder goes.
  leaving.sort_by(pair => pair.0)
  var departures = List<Departure>()
  for (from, to) in reverse leaving {
    invariant if (old listing).is_valid() { lacks_only(listing, old listing, departures) }
    invariant if has_no_orphans(old listing) { has_no_orphans(listing) }

    if not take_out(edit listing, from, to, edit departures) {
      put_back(edit listing, departures)
      fail Mismatch { path: from }
    }
  }

  for departure in departures {
    if departure.to is some(to) {
      arrivals.push(Arrival {
        to,
        rest: departure.path[departure.from_size..],
        entry: departure.entry,
      })
    }
  }

  arrived = put_in(edit listing, arrivals)
  if first_misfit(listing, arrivals, arrived, edit edits) is some(path) {
    take_back(edit listing, arrivals[..arrived])
    put_back(edit listing, departures)
    fail Mismatch { path }
  }

  // Edits can't be undone, so none is made until all the changes are known to fit.
  make_edits(edit listing, edits)
}

// Returns the path of an arrival that couldn't be put in, or else of an edit that has no file, or
// else of an arrival that has no folder. If there's none, the edits are ready to be made.
inline fn first_misfit(
  listing: Listing,
  arrivals: [Arrival],
  arrived: Size,
  edit edits: [Edit],
) -> Text? {
  if arrived < arrivals.size { return arrivals[arrived].path() }
  if find_edits(listing, edit edits) is some(at) { return edits[at].path }
  first_orphan(listing, arrivals)
}

// Takes out a path and all that's listed beneath it. Returns false if the path itself isn't there.
fn take_out(edit listing: Listing, from: Str, to: Str?, edit departures: List<Departure>) -> Bool {
  from to

  claim every original: Listing {
    if lacks_only(old listing, original, old departures) {
      lacks_only(listing, original, departures)
    }
  }

  claim if has_no_orphans(old listing) { has_no_orphans(listing) }

  entry = listing.remove(from) else return false
  take_beneath(edit listing, from, to, edit departures)
  departures.push(Departure { path: from, from_size: from.size, to, entry })
  true
}

fn take_beneath(edit listing: Listing, from: Str, to: Str?, edit departures: List<Departure>) {
  from to

  claim (old departures).is_prefix_of(departures)
  claim if (old listing).is_valid() {
    lacks_only(listing, old listing, departures[old departures.size..])
  }

  claim if (old listing).is_valid() {
    every path: Text {
      listing.value_of(path)
        == if is_beneath(path, from) { none } else { (old listing).value_of(path) }
    }
  }

  // '0' is the byte after '/'.
  (low, high, start) = ("{from}/", "{from}0", departures.size)
  later = listing.iter().at_least(low)
  for held in later {
    spec count = departures.size - start

    invariant if listing.is_valid() {
      _rest.is_valid()
        and not _rest.is_reversed()
        and count <= later.entries().size
        and identical(_rest.entries(), later.entries()[count..])
        and (every at in start..departures.size {
          listing.value_of(departures[at].path) == departures[at].entry
        })
        and every at in 0..count { later.entries()[at].key == departures[start + at].path }
    }

    invariant if listing.is_valid() {
      every at in start..departures.size { low <= departures[at].path < high }
    }

    if held.key >= high { break }
    departures.push(Departure { path: held.key, from_size: from.size, to, entry: held.value })
  }

  spec gone = departures[start..]

  prove if listing.is_valid() {
    every at, entry in later.entries() {
      if entry.key < high { at < gone.size and gone[at].path == entry.key }
    }
  }

  if (departures.size - start) * range_call_ratio > listing.size {
    listing.remove_range(low, high)
    proof if (old listing).is_valid() { range_is_removed(old listing, listing, low, high) }
  } else {
    for left, departure in reverse departures[start..] {
      invariant if (old listing).is_valid() {
        listing.is_valid() and every path: Text {
          listing.value_of(path)
            == if any at in left..gone.size { gone[at].path == path } {
              none
            } else {
              (old listing).value_of(path)
            }
        }
      }

      _ = listing.remove(departure.path)
    }
  }

  prove every path: Text { is_beneath(path, from) == (low <= path < high) } by {
    listings.range_is_beneath(path, from, low, high)
  }
}

fn Arrival.path(self) -> Text {
  claim @is_at(result)

  "{@to}{@rest}"
}

// Returns how many were put in before one whose path was taken.
fn put_in(edit listing: Listing, arrivals: [Arrival]) -> Size {
  claim result <= arrivals.size
  claim if (old listing).is_valid() { gained_only(listing, old listing, arrivals[..result]) }

  merged = merge_in(edit listing, arrivals)
  for index in merged..arrivals.size {
    invariant if (old listing).is_valid() { gained_only(listing, old listing, arrivals[..index]) }

    if listing.put(arrivals[index].path(), arrivals[index].entry) is some(held) {
      _ = listing.put(arrivals[index].path(), held)
      return index
    }
  }

  arrivals.size
}

// Returns the first path that has arrived in a folder which isn't listed as one.
fn first_orphan(listing: Listing, arrivals: [Arrival]) -> Text? {
  claim if result is none and listing.is_valid() {
    every path: Text {
      if any arrival in arrivals { arrival.is_at(path) } { has_folder_of(listing, path) }
    }
  }

  // Arrivals come in runs that share a folder, which is looked up once.
  var known: Text? = none
  for arrival in arrivals {
    invariant if listing.is_valid() and known is some(folder) {
      listing.value_of(folder) == :folder
    }

    path = arrival.path()
    folder = path[..path.bytes.find_last('/') else continue]
    if known == folder { continue }
    if listing.get(folder) != :folder { return path }
    known = folder
  }

  none
}
