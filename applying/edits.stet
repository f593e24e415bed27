// Finds and makes edits. For speed, those that are near each other share one walk of the listing.

part of applying

// `gap` is how many listed paths lie between it and the edit before it, if those are few.
data Edit { path: Str, stamp: Stamp, gap: u8? = none }

// Returns false if no file is listed there.
fn set_stamp(edit listing: Listing, path: Str, stamp: Stamp) -> Bool {
  claim result or identical(listing, old listing)

  :file(listed) = edit (listing.get(path) else return false) else return false
  listed = stamp
  true
}

// Passing over this many paths takes about as long as the searches that start a new walk.
const widest_gap = 64

// Making a run of edits takes two searches, just as making two lone edits does. So a walk isn't
// worth trying unless at least this many are left.
const shortest_walk = 3

// A poll's edits are in the listing's order, so this walks on from each for as long as the next may
// be near, and notes the gaps. It returns the position of the first edit that has no file.
fn find_edits(listing: Listing, edit edits: [Edit]) -> Size? {
  var done = 0
  while done < edits.size {
    start = done
    var gap: u8 = 0
    for listed in listing.iter().at_least(edits[start].path) {
      if listed.key == edits[done].path and listed.value is :file(_) {
        if done > start { edits[done].gap = gap }
        (done, gap) = (done + 1, 0)
        if done == edits.size or edits.size - start < shortest_walk { break }
      } else {
        if done == start or gap == widest_gap { break }
        gap += 1
      }
    }

    if done == start { return start }
  }

  none
}

// Makes each run of near edits in one walk, which goes by their gaps and compares no paths.
fn make_edits(edit listing: Listing, edits: [Edit]) {
  claim if edits.is_empty() { identical(listing, old listing) }

  var done = 0
  while done < edits.size {
    var last = done, to_skip = 0
    while edits.get(last + 1)?.gap is not none { last += 1 }
    if last > done {
      listing.update_range(edits[done].path, edits[last].path, (_, edit entry) => {
        if to_skip > 0 {
          to_skip -= 1
        } else {
          entry = :file(edits[done].stamp)
          done += 1
          to_skip = edits[done].gap else panic("a run's edits have gaps")
        }
      })
    }

    if not set_stamp(edit listing, edits[last].path, edits[last].stamp) { panic("it was found") }
    done = last + 1
  }
}
