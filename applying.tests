fn stamp(revision: Int) -> Stamp { Stamp { size: 0, revision, checksum: 0 } }

// Reads "d/ d/f=1" as a folder, and a file in it at revision 1.
fn listed(text: Str) -> Listing {
  var listing = Listing.new()
  for word in text.words() {
    (path, revision) = word.cut('=')
    entry: Entry = if revision?.to_int() is some(n) { :file(stamp(n)) } else { :folder }
    _ = listing.put(path.trim_suffix("/"), entry)
  }

  listing
}

fn applied(text: Str, changes: [Change]) -> Listing {
  var listing = listed(text)
  apply(edit listing, changes)
  listing
}

test "a folder's change covers what's beneath it, and not a name that starts like its own" {
  before = "d/ d/e/ d/e/f=1 d-x=2 dx=3"
  expect applied(before, [:deleted("d")]) == listed("d-x=2 dx=3")
  expect applied(before, [:moved("d", "n")]) == listed("n/ n/e/ n/e/f=1 d-x=2 dx=3")
}

test "changes happen all at once, so their order doesn't matter" {
  var changes: List<Change> = [
    :moved("a", "b"),
    :moved("b", "a"),
    :deleted("a/gone"),
    :edited("b/f", stamp(9)),
    :deleted("c"),
    :moved("c/saved", "a/saved"),
    :created("c", :file(stamp(8))),
  ]

  changes.rotate_left(each(0..7))
  if each(false, true) { changes.reverse() }
  expect applied("a/ a/f=1 a/gone=2 b/ b/g=3 c/ c/saved=4 c/lost=5", changes)
    == listed("a/ a/g=3 a/saved=4 b/ b/f=9 c=8")
}

test "changes that don't fit are refused, and the listing is left as it was" {
  before = listed("d/ d/f=1 g=2 h=3")
  (misfit, path): (Change, Text) = each(
    (:deleted("x"), "x"),
    (:moved("x", "y"), "x"),
    (:moved("g", "h"), "h"),
    (:created("g", :folder), "g"),
    (:edited("d/f", stamp(9)), "d/f"),
    (:edited("e", stamp(9)), "e"),
    (:created("d/x", :folder), "d/x"),
    (:created("e/f/x", :folder), "e/f/x"),
    (:created("/x", :folder), "/x"),
    (:moved("g", "g/x"), "g/x"),
  )

  var listing = copy before
  changes: List<Change> = [:moved("d", "e"), :created("n", :folder), :edited("h", stamp(8)), misfit]
  expect apply(edit listing, changes) fails Mismatch { path }
  expect listing == before
}

test "a path that had no folder already is only noticed if it's moved" {
  expect applied("d/ d/e/f=1", [:created("d/n", :folder)]) == listed("d/ d/e/f=1 d/n/")
  expect applied("d/ d/e/f=1", [:moved("d", "n")]) fails Mismatch { path: "n/e/f" }
}

test "any other misfit is named before a missing folder" {
  expect applied("", [:created("d/x", :folder), :edited("d/y", stamp(1))]) fails Mismatch {
    path: "d/y",
  }
}
