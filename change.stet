// Net changes, and how a list of them turns an old listing into a new one.
//
// The changes in a list happen all at once, since no order would do for two folders that swapped
// names. Each path that's deleted or moved from is an old one, and each other path is a new one.

import ./listing { Entry, Listing, Stamp }

// `deleted` and `moved` cover all that was beneath a folder, apart from what has a `deleted` or a
// `moved` of its own. `created` covers one path. A file that was moved and written has two changes.
pub type Change = deleted(Text) | moved(Text, Text) | created(Text, Entry) | edited(Text, Stamp)

Change is Shown {
  fn text(self) -> Text {
    match self {
      :deleted(path) => "deleted {path}"
      :moved(from, to) => "moved {from} -> {to}"
      :created(path, :folder) => "created {path}/"
      :created(path, :file(_)) => "created {path}"
      :edited(path, _) => "edited {path}"
    }
  }
}

// The changes were for some other listing, as was noticed at this path.
pub data Mismatch { path: Text }

Mismatch is Shown {
  fn text(self) -> Text { "the changes don't fit the listing at {@path}" }
}

// A path that has been taken out of the listing. It's `from` and then `rest`.
data Departure { from: Str, to: Str?, rest: Text, entry: Entry }

// A path that's to be put in. It's `to` and then `rest`.
data Arrival { to: Str, rest: Str, entry: Entry }

// Once an edit is made, it holds the stamp that it replaced.
data Edit { path: Str, stamp: Stamp }

pub fn apply(edit listing: Listing, changes: [Change]) fails Mismatch {
  match changes {
    [] => {}
    [:edited(path, stamp)] => _ = swap_stamp(edit listing, path, stamp) else fail Mismatch { path }
    else => apply_all(edit listing, changes)
  }
}

fn apply_all(edit listing: Listing, changes: [Change]) fails Mismatch {
  // Each has an old path and, unless it was deleted, a new one.
  var leaving = List<(Str, Str?)>(), arrivals = List<Arrival>(), edits = List<Edit>()
  for index, change in changes {
    match change {
      :deleted(path) => leaving.push((path, none))
      :moved(from, to) => leaving.push((from, to))
      :created(path, entry) => arrivals.push(Arrival { to: path, rest: "", entry })
      :edited(path, stamp) => {
        if edits.is_empty() { edits.reserve(changes.size - index) }
        edits.push(Edit { path, stamp })
      }
    }
  }

  // A path sorts after its folder's, so going backward takes it out before that folder goes.
  leaving.sort_by(pair => pair.0)
  var departures = List<Departure>()
  for (from, to) in reverse leaving {
    if not take_out(edit listing, from, to, edit departures) {
      put_back(edit listing, departures)
      fail Mismatch { path: from }
    }
  }

  for departure in departures {
    if departure.to is some(to) {
      arrivals.push(Arrival { to, rest: departure.rest, entry: departure.entry })
    }
  }

  arrived = put_in(edit listing, arrivals)
  edited = if arrived == arrivals.size { make_edits(edit listing, edit edits) } else { 0 }
  if arrived == arrivals.size and edited == edits.size { return }

  for undone in reverse edits[..edited] { _ = swap_stamp(edit listing, undone.path, undone.stamp) }
  for arrival in arrivals[..arrived] { _ = listing.remove(arrival.path()) }
  put_back(edit listing, departures)
  if arrived < arrivals.size { fail Mismatch { path: arrivals[arrived].path() } }
  fail Mismatch { path: edits[edited].path }
}

// Takes out a path and all that's listed beneath it. Returns false if the path itself isn't there.
fn take_out(edit listing: Listing, from: Str, to: Str?, edit departures: List<Departure>) -> Bool {
  from from, to

  entry = listing.remove(from) else return false

  // '0' is the byte after '/'.
  (low, start) = ("{from}/", departures.size)
  for (path, held) in listing.iter().at_least(low).pairs() {
    if not path.starts_with(low) { break }
    departures.push(Departure { from, to, rest: path[from.size..], entry: held })
  }

  // Removing a range takes a little time for every few hundred paths in the whole listing.
  if (departures.size - start) * 4096 > listing.size {
    listing.remove_range(low, "{from}0")
  } else {
    for departure in reverse departures[start..] { _ = listing.remove("{from}{departure.rest}") }
  }

  departures.push(Departure { from, to, rest: "", entry })
  true
}

fn put_back(edit listing: Listing, departures: [Departure]) {
  for departure in departures {
    _ = listing.put("{departure.from}{departure.rest}", departure.entry)
  }
}

fn Arrival.path(self) -> Text { "{@to}{@rest}" }

// Returns how many were put in before one whose path was taken.
fn put_in(edit listing: Listing, arrivals: [Arrival]) -> Size {
  merged = merge_in(edit listing, arrivals)
  for index in merged..arrivals.size {
    if listing.put(arrivals[index].path(), arrivals[index].entry) is some(held) {
      _ = listing.put(arrivals[index].path(), held)
      return index
    }
  }

  arrivals.size
}

// Adding to a listing's end is several times as fast as adding to its middle. So if a long run of
// arrivals is in order, and few paths come after its first, this writes the end again. It returns
// how many it put in.
fn merge_in(edit listing: Listing, arrivals: [Arrival]) -> Size {
  var count = 0
  while count < arrivals.size and arrivals[count].rest == "" {
    if count > 0 and arrivals[count - 1].to >= arrivals[count].to { break }
    count += 1
  }

  if count < 256 or listing.size > 4096 * count { return 0 }
  if listing.iter().at_least(arrivals[0].to).count() > 2 * count { return 0 }

  later = listing.split_off(arrivals[0].to)
  var done = 0
  for (path, entry) in later.pairs() {
    while done < count and arrivals[done].to <= path {
      if arrivals[done].to == path {
        count = done
      } else {
        _ = listing.put(arrivals[done].to, arrivals[done].entry)
        done += 1
      }
    }

    _ = listing.put(path, entry)
  }

  done
}

// Gives a file a stamp, and returns the one that it had, or none if no file is listed there.
fn swap_stamp(edit listing: Listing, path: Str, stamp: Stamp) -> Stamp? {
  :file(listed) = edit (try listing.get(path)) else return none
  replace(edit listed, stamp)
}

// Returns how many were made before one that has no file.
fn make_edits(edit listing: Listing, edit edits: [Edit]) -> Size {
  var done = 0
  while done < edits.size {
    swept = if edits.size - done > 2 { sweep(edit listing, edit edits[done..]) } else { 0 }
    if swept == 0 {
      edits[done].stamp = swap_stamp(edit listing, edits[done].path, edits[done].stamp) else break
    }

    done += max(swept, 1)
  }

  done
}

// Passing over this many paths takes about as long as searching for one.
const widest_gap = 32

type GapTooWide {}

// A poll's edits are in the listing's order, so this walks the listing from the first one's path,
// and makes them for as long as the next is near. It returns how many it made.
fn sweep(edit listing: Listing, edit edits: [Edit]) -> Size {
  (first, last) = (edits[0].path, edits[edits.size - 1].path)
  var done = 0, gap = 0
  listing.update_range(first, last, (path, edit entry) => {
    if path == edits[done].path and edit entry is :file(listed) {
      swap(edit listed, edit edits[done].stamp)
      (done, gap) = (done + 1, 0)
    } else {
      gap += 1
      if gap > widest_gap { fail GapTooWide {} }
    }
  }) catch _ {}

  done
}
