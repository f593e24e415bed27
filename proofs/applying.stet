// The terms in which proofs speak of applying changes.

part of applying

// Whether two listings have the same paths, with the same entries.
pub spec fn lists_the_same(a: Listing, b: Listing) -> Bool {
  a.is_valid() and every path: Text { a.value_of(path) == b.value_of(path) }
}

// Whether each path's folder is listed as a folder.
pub spec fn has_no_orphans(listing: Listing) -> Bool {
  listing.is_valid() and every path: Text {
    listing.value_of(path) is none or has_folder_of(listing, path)
  }
}

spec fn has_folder_of(listing: Listing, path: Text) -> Bool {
  every folder: Text {
    if is_in(path, folder) { listing.value_of(folder) == :folder }
  }
}

pub spec fn has_no_edits(changes: [Change]) -> Bool {
  every change in changes { change is not :edited(_, _) }
}

// Whether the departures are from the original, and the listing is otherwise the same.
spec fn lacks_only(listing: Listing, original: Listing, departures: [Departure]) -> Bool {
  listing.is_valid()
    and (every departure in departures { original.value_of(departure.path) == departure.entry })
    and every path: Text {
      listing.value_of(path) == original.value_of(path)
        or (listing.value_of(path) is none and any gone in departures { gone.path == path })
    }
}

// Whether the arrivals' paths were free in the original, and the listing is otherwise the same.
spec fn gained_only(listing: Listing, original: Listing, arrivals: [Arrival]) -> Bool {
  listing.is_valid() and every path: Text {
    if any arrival in arrivals { arrival.is_at(path) } {
      original.value_of(path) is none
    } else {
      listing.value_of(path) == original.value_of(path)
    }
  }
}

spec fn Arrival.is_at(self, path: Str) -> Bool { path == @to + @rest }

// Whether the listing has gained the arrivals, and has the end back as far as `seen`.
spec fn is_merged(
  listing: Listing,
  original: Listing,
  arrivals: [Arrival],
  end: Listing,
  seen: Int,
) -> Bool {
  listing.is_valid() and every path: Text {
    if any arrival in arrivals { arrival.to == path } {
      original.value_of(path) is none
    } else {
      listing.value_of(path) == original.value_of(path)
        or sorted.index_of(end.entries(), path) >= seen
    }
  }
}
