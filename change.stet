// Net changes, and how a list of them turns an old listing into a new one.
//
// The changes in a list happen all at once, since no order would do for two folders that swapped
// names. Each path that's deleted or moved from is an old one, and each other path is a new one.

import sorted
import ./listing { Entry, Listing, Stamp }
import ./proofs/listings { end_is_split_off, gap_is_empty, is_in, is_beneath, range_is_removed }

// `deleted` and `moved` cover all that was beneath a folder, apart from what has a `deleted` or a
// `moved` of its own. `created` covers one path. A file that was moved and written has two changes.
pub type Change = deleted(Text) | moved(Text, Text) | created(Text, Entry) | edited(Text, Stamp)

Change is Shown {
  fn text(self) -> Text {
    match self {
      :deleted(path) => "deleted {path}"
      :moved(from, to) => "moved {from} -> {to}"
      :created(path, :folder) => "created {path}/"
      :created(path, :file(_)) => "created {path}"
      :edited(path, _) => "edited {path}"
    }
  }
}

// The changes were for some other listing, as was noticed at this path.
pub data Mismatch { path: Text }

Mismatch is Shown {
  fn text(self) -> Text { "the changes don't fit the listing at {@path}" }
}

// A path that has been taken out of the listing. `to` is what its first `from_size` bytes become.
data Departure { path: Text, from_size: Size, to: Str?, entry: Entry }

// A path that's to be put in. It's `to` and then `rest`.
data Arrival { to: Str, rest: Str, entry: Entry }

// `gap` is how many listed paths lie between it and the edit before it, if those are few.
data Edit { path: Str, stamp: Stamp, gap: u8? = none }

// Whether two listings have the same paths, with the same entries.
pub spec fn lists_the_same(a: Listing, b: Listing) -> Bool {
  a.is_valid() and every path: Text { a.value_of(path) == b.value_of(path) }
}

// Whether each path's folder is listed as a folder.
pub spec fn has_no_orphans(listing: Listing) -> Bool {
  listing.is_valid() and every path: Text {
    listing.value_of(path) is none or has_folder_of(listing, path)
  }
}

spec fn has_folder_of(listing: Listing, path: Text) -> Bool {
  every folder: Text {
    if is_in(path, folder) { listing.value_of(folder) == :folder }
  }
}

pub spec fn has_no_edits(changes: [Change]) -> Bool {
  every change in changes { change is not :edited(_, _) }
}

pub fn apply(edit listing: Listing, changes: [Change]) fails Mismatch {
  claim if fails and (old listing).is_valid() { lists_the_same(listing, old listing) }
  claim if has_no_orphans(old listing) and has_no_edits(changes) { has_no_orphans(listing) }

  match changes {
    [] => {}
    [:edited(path, stamp)] => if not set_stamp(edit listing, path, stamp) { fail Mismatch { path } }
    else => apply_all(edit listing, changes)
  }
}

fn apply_all(edit listing: Listing, changes: [Change]) fails Mismatch {
  claim if fails and (old listing).is_valid() { lists_the_same(listing, old listing) }
  claim if has_no_orphans(old listing) and has_no_edits(changes) { has_no_orphans(listing) }

  // With edits, that's proved until they're made. SortedMap doesn't say what `update_range` does.
  claim before make_edits(ready, _) {
    if has_no_orphans(old listing) { has_no_orphans(ready) }
  }

  // Each has an old path and, unless it was deleted, a new one.
  var leaving = List<(Str, Str?)>(), arrivals = List<Arrival>(), edits = List<Edit>()
  for index, change in changes {
    invariant if has_no_edits(changes) { edits.is_empty() }

    match change {
      :deleted(path) => leaving.push((path, none))
      :moved(from, to) => leaving.push((from, to))
      :created(path, entry) => arrivals.push(Arrival { to: path, rest: "", entry })
      :edited(path, stamp) => {
        if edits.is_empty() { edits.reserve(changes.size - index) }
        edits.push(Edit { path, stamp })
      }
    }
  }

  // A path sorts after its folder's, so going backward takes it out before that folder goes.
  leaving.sort_by(pair => pair.0)
  var departures = List<Departure>()
  for (from, to) in reverse leaving {
    invariant if (old listing).is_valid() { lacks_only(listing, old listing, departures) }
    invariant if has_no_orphans(old listing) { has_no_orphans(listing) }

    if not take_out(edit listing, from, to, edit departures) {
      put_back(edit listing, departures)
      fail Mismatch { path: from }
    }
  }

  for departure in departures {
    if departure.to is some(to) {
      arrivals.push(Arrival {
        to,
        rest: departure.path[departure.from_size..],
        entry: departure.entry,
      })
    }
  }

  arrived = put_in(edit listing, arrivals)
  misfit = if arrived < arrivals.size {
    arrivals[arrived].path()
  } else if find_edits(listing, edit edits) is some(at) {
    edits[at].path.text()
  } else {
    // Edits can't be undone, so none is made until all the changes are known to fit.
    first_orphan(listing, arrivals) else return make_edits(edit listing, edits)
  }

  take_back(edit listing, arrivals[..arrived])
  put_back(edit listing, departures)
  fail Mismatch { path: misfit }
}

// Whether the departures are from the original, and the listing is otherwise the same.
spec fn lacks_only(listing: Listing, original: Listing, departures: [Departure]) -> Bool {
  listing.is_valid()
    and (every departure in departures { original.value_of(departure.path) == departure.entry })
    and every path: Text {
      listing.value_of(path) == original.value_of(path)
        or (listing.value_of(path) is none and any gone in departures { gone.path == path })
    }
}

// Whether the arrivals' paths were free in the original, and the listing is otherwise the same.
spec fn gained_only(listing: Listing, original: Listing, arrivals: [Arrival]) -> Bool {
  listing.is_valid() and every path: Text {
    if any arrival in arrivals { arrival.is_at(path) } {
      original.value_of(path) is none
    } else {
      listing.value_of(path) == original.value_of(path)
    }
  }
}

spec fn Arrival.is_at(self, path: Str) -> Bool { path == @to + @rest }

// Takes out a path and all that's listed beneath it. Returns false if the path itself isn't there.
fn take_out(edit listing: Listing, from: Str, to: Str?, edit departures: List<Departure>) -> Bool {
  from to

  claim every original: Listing {
    if lacks_only(old listing, original, old departures) {
      lacks_only(listing, original, departures)
    }
  }

  claim if has_no_orphans(old listing) { has_no_orphans(listing) }

  entry = listing.remove(from) else return false
  take_beneath(edit listing, from, to, edit departures)
  departures.push(Departure { path: from, from_size: from.size, to, entry })
  true
}

fn take_beneath(edit listing: Listing, from: Str, to: Str?, edit departures: List<Departure>) {
  from to

  claim (old departures).is_prefix_of(departures)
  claim if (old listing).is_valid() {
    lacks_only(listing, old listing, departures[old departures.size..])
  }

  claim if (old listing).is_valid() {
    every path: Text {
      listing.value_of(path)
        == if is_beneath(path, from) { none } else { (old listing).value_of(path) }
    }
  }

  // '0' is the byte after '/'.
  (low, high, start) = ("{from}/", "{from}0", departures.size)
  later = listing.iter().at_least(low)
  for held in later {
    spec count = departures.size - start

    invariant if listing.is_valid() {
      _rest.is_valid()
        and not _rest.is_reversed()
        and count <= later.entries().size
        and identical(_rest.entries(), later.entries()[count..])
        and (every at in start..departures.size {
          listing.value_of(departures[at].path) == departures[at].entry
        })
        and every at in 0..count { later.entries()[at].key == departures[start + at].path }
    }

    invariant if listing.is_valid() {
      every at in start..departures.size { low <= departures[at].path < high }
    }

    if held.key >= high { break }
    departures.push(Departure { path: held.key, from_size: from.size, to, entry: held.value })
  }

  spec gone = departures[start..]

  prove if listing.is_valid() {
    every at, entry in later.entries() {
      if entry.key < high { at < gone.size and gone[at].path == entry.key }
    }
  }

  // Removing a range takes a little time for every few hundred paths in the whole listing.
  if (departures.size - start) * 4096 > listing.size {
    listing.remove_range(low, high)
    proof if (old listing).is_valid() { range_is_removed(old listing, listing, low, high) }
  } else {
    for left, departure in reverse departures[start..] {
      invariant if (old listing).is_valid() {
        listing.is_valid() and every path: Text {
          listing.value_of(path)
            == if any at in left..gone.size { gone[at].path == path } {
              none
            } else {
              (old listing).value_of(path)
            }
        }
      }

      _ = listing.remove(departure.path)
    }
  }

  prove every path: Text { is_beneath(path, from) == (low <= path < high) } by {
    listings.range_is_beneath(path, from, low, high)
  }
}

fn put_back(edit listing: Listing, departures: [Departure]) {
  claim every original: Listing {
    if lacks_only(old listing, original, departures) { lists_the_same(listing, original) }
  }

  for done, departure in departures {
    invariant every original: Listing {
      if lacks_only(old listing, original, departures) {
        listing.is_valid() and every path: Text {
          listing.value_of(path) == original.value_of(path)
            or any later in done..departures.size { departures[later].path == path }
        }
      }
    }

    _ = listing.put(departure.path, departure.entry)
  }
}

fn take_back(edit listing: Listing, arrivals: [Arrival]) {
  claim every original: Listing {
    if gained_only(old listing, original, arrivals) { lists_the_same(listing, original) }
  }

  for done, arrival in arrivals {
    invariant if (old listing).is_valid() {
      listing.is_valid() and every path: Text {
        listing.value_of(path)
          == if any at in 0..done { arrivals[at].is_at(path) } {
            none
          } else {
            (old listing).value_of(path)
          }
      }
    }

    _ = listing.remove(arrival.path())
  }
}

fn Arrival.path(self) -> Text {
  claim @is_at(result)

  "{@to}{@rest}"
}

// Returns how many were put in before one whose path was taken.
fn put_in(edit listing: Listing, arrivals: [Arrival]) -> Size {
  claim result <= arrivals.size
  claim if (old listing).is_valid() { gained_only(listing, old listing, arrivals[..result]) }

  merged = merge_in(edit listing, arrivals)
  for index in merged..arrivals.size {
    invariant if (old listing).is_valid() { gained_only(listing, old listing, arrivals[..index]) }

    if listing.put(arrivals[index].path(), arrivals[index].entry) is some(held) {
      _ = listing.put(arrivals[index].path(), held)
      return index
    }
  }

  arrivals.size
}

// Adding to a listing's end is several times as fast as adding to its middle. So if a long run of
// arrivals is in order, and few paths come after its first, this writes the end again. It returns
// how many it put in.
fn merge_in(edit listing: Listing, arrivals: [Arrival]) -> Size {
  claim result <= arrivals.size
  claim if (old listing).is_valid() { gained_only(listing, old listing, arrivals[..result]) }

  var count = 0
  while count < arrivals.size and arrivals[count].rest == "" {
    invariant count <= arrivals.size and every at in 0..count { arrivals[at].rest == "" }
    invariant every at in 1..count {
      arrivals[at - 1].to < arrivals[at].to and arrivals[0].to < arrivals[at].to
    }

    if count > 0 and arrivals[count - 1].to >= arrivals[count].to { break }
    count += 1
  }

  if count < 256 or listing.size > 4096 * count { return 0 }
  if listing.iter().at_least(arrivals[0].to).count() > 2 * count { return 0 }

  run = arrivals[..count]
  later = listing.split_off(run[0].to)
  spec valid = (old listing).is_valid()
  proof if valid {
    end_is_split_off(old listing, listing, later, run[0].to)
    later.is_ascending_when_valid()
  }

  var done = 0
  spec var seen = 0
  for held in later.iter() {
    invariant done <= count <= run.size and 0 <= seen
    invariant if valid {
      _rest.is_valid()
        and not _rest.is_reversed()
        and seen <= later.entries().size
        and identical(_rest.entries(), later.entries()[seen..])
        and is_merged(listing, old listing, run[..done], later, seen)
        and (done == count or seen == 0 or later.entries()[seen - 1].key < run[done].to)
    }

    prove if valid { identical(held, later.entries()[seen]) }
    while done < count and run[done].to <= held.key {
      invariant done <= count <= run.size
      invariant if valid {
        is_merged(listing, old listing, run[..done], later, seen)
          and (done == count or seen == 0 or later.entries()[seen - 1].key < run[done].to)
      }

      if run[done].to == held.key {
        count = done
      } else {
        proof if valid { gap_is_empty(later, seen, run[done].to) }
        prove if valid { (old listing).value_of(run[done].to) is none }
        _ = listing.put(run[done].to, run[done].entry)
        done += 1
      }
    }

    _ = listing.put(held.key, held.value)
    spec seen += 1
  }

  done
}

// Whether the listing has gained the arrivals, and has the end back as far as `seen`.
spec fn is_merged(
  listing: Listing,
  original: Listing,
  arrivals: [Arrival],
  end: Listing,
  seen: Int,
) -> Bool {
  listing.is_valid() and every path: Text {
    if any arrival in arrivals { arrival.to == path } {
      original.value_of(path) is none
    } else {
      listing.value_of(path) == original.value_of(path)
        or sorted.index_of(end.entries(), path) >= seen
    }
  }
}

// Returns the first path that has arrived in a folder which isn't listed as one.
fn first_orphan(listing: Listing, arrivals: [Arrival]) -> Text? {
  claim if result is none and listing.is_valid() {
    every path: Text {
      if any arrival in arrivals { arrival.is_at(path) } { has_folder_of(listing, path) }
    }
  }

  // Arrivals come in runs that share a folder, which is looked up once.
  var known: Text? = none
  for arrival in arrivals {
    invariant if listing.is_valid() and known is some(folder) {
      listing.value_of(folder) == :folder
    }

    path = arrival.path()
    folder = path[..path.bytes.find_last('/') else continue]
    if known == folder { continue }
    if listing.get(folder) != :folder { return path }
    known = folder
  }

  none
}

// Returns false if no file is listed there.
fn set_stamp(edit listing: Listing, path: Str, stamp: Stamp) -> Bool {
  claim result or identical(listing, old listing)

  :file(listed) = edit (listing.get(path) else return false) else return false
  listed = stamp
  true
}

// Passing over this many paths takes about as long as the searches that start a new walk.
const widest_gap = 64

// A poll's edits are in the listing's order, so this walks on from each for as long as the next may
// be near, and notes the gaps. It returns the position of the first edit that has no file.
fn find_edits(listing: Listing, edit edits: [Edit]) -> Size? {
  var done = 0
  while done < edits.size {
    start = done
    var gap: u8 = 0
    for listed in listing.iter().at_least(edits[start].path) {
      if listed.key == edits[done].path and listed.value is :file(_) {
        if done > start { edits[done].gap = gap }
        (done, gap) = (done + 1, 0)
        if done == edits.size or edits.size - start <= 2 { break }
      } else {
        if done == start or gap == widest_gap { break }
        gap += 1
      }
    }

    if done == start { return start }
  }

  none
}

// Makes each run of near edits in one walk, which goes by their gaps and compares no paths.
fn make_edits(edit listing: Listing, edits: [Edit]) {
  claim if edits.is_empty() { identical(listing, old listing) }

  var done = 0
  while done < edits.size {
    var last = done, to_skip = 0
    while edits.get(last + 1)?.gap is not none { last += 1 }
    if last > done {
      listing.update_range(edits[done].path, edits[last].path, (_, edit entry) => {
        if to_skip > 0 {
          to_skip -= 1
        } else {
          entry = :file(edits[done].stamp)
          done += 1
          to_skip = edits[done].gap else panic("a run's edits have gaps")
        }
      })
    }

    if not set_stamp(edit listing, edits[last].path, edits[last].stamp) { panic("it was found") }
    done = last + 1
  }
}
