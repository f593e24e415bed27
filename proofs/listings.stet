// Lemmas that say what SortedMap's calls on ranges do to each path of a listing.

import sorted
import ../listing { Listing }

// Whether a path is anywhere beneath a folder.
pub spec fn is_beneath(path: Str, folder: Str) -> Bool {
  folder.size < path.size and path.bytes[..folder.size] == folder.bytes and path[folder.size] == '/'
}

// Whether it's directly in that folder.
pub spec fn is_in(path: Str, folder: Str) -> Bool {
  is_beneath(path, folder) and every at in folder.size + 1..path.size { path[at] != '/' }
}

pub proof fn range_is_beneath(path: Text, folder: Str, low: Text, high: Text) {
  require low.bytes == folder.bytes + ['/'], high.bytes == folder.bytes + ['0']

  claim is_beneath(path, folder) == (low <= path < high)

  size = min(path.size, folder.size)
  if path.bytes[..size] == folder.bytes[..size] {
    less_past(path, low, size)
    less_past(path, high, size)
  } else {
    less_before(path, low, size)
    less_before(path, high, size)
  }
}

pub proof fn range_is_removed(before: Listing, after: Listing, low: Text, high: Text) {
  require before.is_valid(), after.is_valid()
  require identical(after.entries(), sorted.without_range(before.entries(), low, high))

  claim every path: Text {
    after.value_of(path) == if low <= path < high { none } else { before.value_of(path) }
  }

  all = before.entries()
  (start, end) = (sorted.count_below(all, low), sorted.count_below(all, high))
  keys_are_cut(before, low)
  keys_are_cut(before, high)
  if start < end { prove identical(after.entries(), all[..start] + all[end..]) }
}

pub proof fn end_is_split_off(before: Listing, after: Listing, end: Listing, low: Text) {
  require before.is_valid(), after.is_valid(), end.is_valid()
  require identical(after.entries(), sorted.entries_below(before.entries(), low))
  require identical(end.entries(), sorted.entries_from(before.entries(), low))

  claim every path: Text {
    after.value_of(path) == if path < low { before.value_of(path) } else { none }
  }

  claim every path: Text {
    end.value_of(path) == if path < low { none } else { before.value_of(path) }
  }

  keys_are_cut(before, low)
}

// A path that sorts between two neighbors isn't listed.
pub proof fn gap_is_empty(listing: Listing, next: Int, path: Text) {
  require listing.is_valid(), 0 <= next < listing.entries().size
  require path < listing.entries()[next].key
  require next == 0 or listing.entries()[next - 1].key < path

  claim listing.value_of(path) is none

  prove every i, entry in listing.entries() { entry.key != path } by { cases i < next }
}

proof fn keys_are_cut(listing: Listing, key: Text) {
  require listing.is_valid()

  claim every i, entry in listing.entries() {
    (entry.key < key) == (i < sorted.count_below(listing.entries(), key))
  }

  sorted.ranges_split_at_key(listing.entries(), sorted.WrappedKey { key })
}
