import random

test "contents are kept apart through removals and compaction" (seed: Int) {
  var rng = random.new(seed), contents = Contents.new()
  var extents = List<Extent>(), expected = List<List<u8>>()
  for _ in 0..40 {
    if extents.is_empty() or rng.chance(0.6) {
      bytes = rng.bytes([0, 1, 15, 16, 17, 32, largest_small, largest_small + 1][rng.below(8)])
      extents.push(contents.add(bytes))
      expected.push(bytes)
    } else if rng.chance(0.8) {
      gone = rng.below(extents.size)
      contents.remove(extents.remove(gone))
      expected.remove(gone)
    } else {
      contents.compact(edit extents, extent => extent, (edit extent, to) => { extent = to })
    }

    for at, extent in extents { expect contents.get(extent) == expected[at] }
  }
}
