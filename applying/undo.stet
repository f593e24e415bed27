// Undoes departures and arrivals, once a change has turned out not to fit.

part of applying

fn put_back(edit listing: Listing, departures: [Departure]) {
  claim every original: Listing {
    if lacks_only(old listing, original, departures) { lists_the_same(listing, original) }
  }

  for done, departure in departures {
    invariant every original: Listing {
      if lacks_only(old listing, original, departures) {
        listing.is_valid() and every path: Text {
          listing.value_of(path) == original.value_of(path)
            or any later in done..departures.size { departures[later].path == path }
        }
      }
    }

    _ = listing.put(departure.path, departure.entry)
  }
}

fn take_back(edit listing: Listing, arrivals: [Arrival]) {
  claim every original: Listing {
    if gained_only(old listing, original, arrivals) { lists_the_same(listing, original) }
  }

  for done, arrival in arrivals {
    invariant if (old listing).is_valid() {
      listing.is_valid() and every path: Text {
        listing.value_of(path)
          == if any at in 0..done { arrivals[at].is_at(path) } {
            none
          } else {
            (old listing).value_of(path)
          }
      }
    }

    _ = listing.remove(arrival.path())
  }
}
