import random

test "it finds what a list holds, though hashes crowd both ends of the table" (seed: Int) {
  var rng = random.new(seed), index = Index.new(), hashes = List<u64>()
  for _ in 0..80 {
    if hashes.is_empty() or rng.chance(0.6) {
      hash = [0, u64.max_value(), ~(rng.next() >> 3), rng.next()][rng.below(4)]
      index.add(hash, hashes.size)
      hashes.push(hash)
    } else {
      (gone, last) = (rng.below(hashes.size), hashes.size - 1)
      index.remove(hashes[gone], gone)
      if gone != last { index.renumber(hashes[last], last, gone) }
      hash = hashes.swap_remove(gone)
      expect index.find(hash, position => position == last) is none
    }

    for at, hash in hashes { expect index.find(hash, position => position == at) == at }
  }
}

test "names that differ in a digit or two are spread over the table" {
  (before, after) = each(("", ""), ("", ".js"), ("component-", ".tsx"), ("a-long-name-with-", ""))
  homes = Set.of(List.filled_by(2000, n => hash_of("{before}{n}{after}") >> 52))

  // Random hashes would have about 1,580 homes.
  expect homes.size > 1400
}
