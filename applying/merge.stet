// A faster way to put in many arrivals that are in order, as those of an install are.

part of applying

// Fewer arrivals than this save too little to be worth splitting the listing for.
const shortest_merge = 256

// The time that each arrival saves pays for writing this many of the listing's paths again.
const rewrites_per_arrival = 2

// Adding to a listing's end is several times as fast as adding to its middle. So if a long run of
// arrivals is in order, and few paths come after its first, this writes the end again. It returns
// how many it put in.
fn merge_in(edit listing: Listing, arrivals: [Arrival]) -> Size {
  claim result <= arrivals.size
  claim if (old listing).is_valid() { gained_only(listing, old listing, arrivals[..result]) }

  var count = 0
  while count < arrivals.size and arrivals[count].rest == "" {
    invariant count <= arrivals.size and every at in 0..count { arrivals[at].rest == "" }
    invariant every at in 1..count {
      arrivals[at - 1].to < arrivals[at].to and arrivals[0].to < arrivals[at].to
    }

    if count > 0 and arrivals[count - 1].to >= arrivals[count].to { break }
    count += 1
  }

  if count < shortest_merge or listing.size > range_call_ratio * count { return 0 }
  if listing.iter().at_least(arrivals[0].to).count() > rewrites_per_arrival * count { return 0 }

  run = arrivals[..count]
  later = listing.split_off(run[0].to)
  spec valid = (old listing).is_valid()
  proof if valid {
    end_is_split_off(old listing, listing, later, run[0].to)
    later.is_ascending_when_valid()
  }

  var done = 0
  spec var seen = 0
  for held in later.iter() {
    invariant done <= count <= run.size and 0 <= seen
    invariant if valid {
      _rest.is_valid()
        and not _rest.is_reversed()
        and seen <= later.entries().size
        and identical(_rest.entries(), later.entries()[seen..])
        and is_merged(listing, old listing, run[..done], later, seen)
        and (done == count or seen == 0 or later.entries()[seen - 1].key < run[done].to)
    }

    prove if valid { identical(held, later.entries()[seen]) }
    while done < count and run[done].to <= held.key {
      invariant done <= count <= run.size
      invariant if valid {
        is_merged(listing, old listing, run[..done], later, seen)
          and (done == count or seen == 0 or later.entries()[seen - 1].key < run[done].to)
      }

      if run[done].to == held.key {
        count = done
      } else {
        proof if valid { gap_is_empty(later, seen, run[done].to) }
        prove if valid { (old listing).value_of(run[done].to) is none }
        _ = listing.put(run[done].to, run[done].entry)
        done += 1
      }
    }

    _ = listing.put(held.key, held.value)
    spec seen += 1
  }

  done
}
