// Net changes, and how a list of them turns an old listing into a new one.
//
// The changes in a list happen all at once, since no order would do for two folders that swapped
// names. Each path that's deleted or moved from is an old one, and each other path is a new one.

import ./listing { Entry, Listing, Stamp }

// `deleted` and `moved` cover all that was beneath a folder, apart from what has a `deleted` or a
// `moved` of its own. `created` covers one path. A file that was moved and written has two changes.
pub type Change = deleted(Text) | moved(Text, Text) | created(Text, Entry) | edited(Text, Stamp)

Change is Shown {
  fn text(self) -> Text {
    match self {
      :deleted(path) => "deleted {path}"
      :moved(from, to) => "moved {from} -> {to}"
      :created(path, :folder) => "created {path}/"
      :created(path, :file(_)) => "created {path}"
      :edited(path, _) => "edited {path}"
    }
  }
}

// The changes were for some other listing, as was noticed at this path.
pub data Mismatch { path: Text }

Mismatch is Shown {
  fn text(self) -> Text { "the changes don't fit the listing at {@path}" }
}

// A path that has been taken out of the listing. `to` is what its first `from_size` bytes become.
data Departure { path: Text, from_size: Size, to: Str?, entry: Entry }

// A path that's to be put in. It's `to` and then `rest`.
data Arrival { to: Str, rest: Str, entry: Entry }

// `gap` is how many listed paths lie between it and the edit before it, if those are few.
data Edit { path: Str, stamp: Stamp, gap: u8? = none }

pub fn apply(edit listing: Listing, changes: [Change]) fails Mismatch {
  match changes {
    [] => {}
    [:edited(path, stamp)] => if not set_stamp(edit listing, path, stamp) { fail Mismatch { path } }
    else => apply_all(edit listing, changes)
  }
}

fn apply_all(edit listing: Listing, changes: [Change]) fails Mismatch {
  // Each has an old path and, unless it was deleted, a new one.
  var leaving = List<(Str, Str?)>(), arrivals = List<Arrival>(), edits = List<Edit>()
  for index, change in changes {
    match change {
      :deleted(path) => leaving.push((path, none))
      :moved(from, to) => leaving.push((from, to))
      :created(path, entry) => arrivals.push(Arrival { to: path, rest: "", entry })
      :edited(path, stamp) => {
        if edits.is_empty() { edits.reserve(changes.size - index) }
        edits.push(Edit { path, stamp })
      }
    }
  }

  // A path sorts after its folder's, so going backward takes it out before that folder goes.
  leaving.sort_by(pair => pair.0)
  var departures = List<Departure>()
  for (from, to) in reverse leaving {
    if not take_out(edit listing, from, to, edit departures) {
      put_back(edit listing, departures)
      fail Mismatch { path: from }
    }
  }

  for departure in departures {
    if departure.to is some(to) {
      arrivals.push(Arrival {
        to,
        rest: departure.path[departure.from_size..],
        entry: departure.entry,
      })
    }
  }

  arrived = put_in(edit listing, arrivals)
  misfit = if arrived < arrivals.size {
    arrivals[arrived].path()
  } else {
    // Edits can't be undone, so none is made until all are known to fit.
    at = find_edits(listing, edit edits) else return make_edits(edit listing, edits)
    edits[at].path.text()
  }

  for arrival in arrivals[..arrived] { _ = listing.remove(arrival.path()) }
  put_back(edit listing, departures)
  fail Mismatch { path: misfit }
}

// Takes out a path and all that's listed beneath it. Returns false if the path itself isn't there.
fn take_out(edit listing: Listing, from: Str, to: Str?, edit departures: List<Departure>) -> Bool {
  from to

  entry = listing.remove(from) else return false

  // '0' is the byte after '/'.
  (low, start) = ("{from}/", departures.size)
  for held in listing.iter().at_least(low) {
    if not held.key.starts_with(low) { break }
    departures.push(Departure { path: held.key, from_size: from.size, to, entry: held.value })
  }

  // Removing a range takes a little time for every few hundred paths in the whole listing.
  if (departures.size - start) * 4096 > listing.size {
    listing.remove_range(low, "{from}0")
  } else {
    for departure in reverse departures[start..] { _ = listing.remove(departure.path) }
  }

  departures.push(Departure { path: from, from_size: from.size, to, entry })
  true
}

fn put_back(edit listing: Listing, departures: [Departure]) {
  for departure in departures { _ = listing.put(departure.path, departure.entry) }
}

fn Arrival.path(self) -> Text { "{@to}{@rest}" }

// Returns how many were put in before one whose path was taken.
fn put_in(edit listing: Listing, arrivals: [Arrival]) -> Size {
  merged = merge_in(edit listing, arrivals)
  for index in merged..arrivals.size {
    if listing.put(arrivals[index].path(), arrivals[index].entry) is some(held) {
      _ = listing.put(arrivals[index].path(), held)
      return index
    }
  }

  arrivals.size
}

// Adding to a listing's end is several times as fast as adding to its middle. So if a long run of
// arrivals is in order, and few paths come after its first, this writes the end again. It returns
// how many it put in.
fn merge_in(edit listing: Listing, arrivals: [Arrival]) -> Size {
  var count = 0
  while count < arrivals.size and arrivals[count].rest == "" {
    if count > 0 and arrivals[count - 1].to >= arrivals[count].to { break }
    count += 1
  }

  if count < 256 or listing.size > 4096 * count { return 0 }
  if listing.iter().at_least(arrivals[0].to).count() > 2 * count { return 0 }

  later = listing.split_off(arrivals[0].to)
  var done = 0
  for (path, entry) in later.pairs() {
    while done < count and arrivals[done].to <= path {
      if arrivals[done].to == path {
        count = done
      } else {
        _ = listing.put(arrivals[done].to, arrivals[done].entry)
        done += 1
      }
    }

    _ = listing.put(path, entry)
  }

  done
}

// Returns false if no file is listed there.
fn set_stamp(edit listing: Listing, path: Str, stamp: Stamp) -> Bool {
  :file(listed) = edit (listing.get(path) else return false) else return false
  listed = stamp
  true
}

// Passing over this many paths takes about as long as the searches that start a new walk.
const widest_gap = 64

// A poll's edits are in the listing's order, so this walks on from each for as long as the next may
// be near, and notes the gaps. It returns the position of the first edit that has no file.
fn find_edits(listing: Listing, edit edits: [Edit]) -> Size? {
  var done = 0
  while done < edits.size {
    start = done
    var gap: u8 = 0
    for listed in listing.iter().at_least(edits[start].path) {
      if listed.key == edits[done].path and listed.value is :file(_) {
        if done > start { edits[done].gap = gap }
        (done, gap) = (done + 1, 0)
        if done == edits.size or edits.size - start <= 2 { break }
      } else {
        if done == start or gap == widest_gap { break }
        gap += 1
      }
    }

    if done == start { return start }
  }

  none
}

// Makes each run of near edits in one walk, which goes by their gaps and compares no paths.
fn make_edits(edit listing: Listing, edits: [Edit]) {
  var done = 0
  while done < edits.size {
    var last = done, to_skip = 0
    while edits.get(last + 1)?.gap is not none { last += 1 }
    if last > done {
      listing.update_range(edits[done].path, edits[last].path, (_, edit entry) => {
        if to_skip > 0 {
          to_skip -= 1
        } else {
          entry = :file(edits[done].stamp)
          done += 1
          to_skip = edits[done].gap else panic("a run's edits have gaps")
        }
      })
    }

    if not set_stamp(edit listing, edits[last].path, edits[last].stamp) { panic("it was found") }
    done = last + 1
  }
}
