import random

test "an index finds what a list holds, though hashes crowd both ends of the table" (seed: Int) {
  var rng = random.new(seed), index = Index.new(), hashes = List<u64>()
  for _ in 0..80 {
    if hashes.is_empty() or rng.chance(0.6) {
      hash = [0, u64.max_value(), ~(rng.next() >> 3), rng.next()][rng.below(4)]
      index.add(hash, hashes.size)
      hashes.push(hash)
    } else {
      (gone, last) = (rng.below(hashes.size), hashes.size - 1)
      index.remove(hashes[gone], gone)
      if gone != last { index.renumber(hashes[last], last, gone) }
      hash = hashes.swap_remove(gone)
      expect index.find(hash, position => position == last) is none
    }

    for at, hash in hashes { expect index.find(hash, position => position == at) == at }
  }
}

test "names that differ in a digit or two are spread over the table" {
  (before, after) = each(("", ""), ("", ".js"), ("component-", ".tsx"), ("a-long-name-with-", ""))
  homes = Set.of(List.filled_by(2000, n => hash_of("{before}{n}{after}") >> 52))

  // Random hashes would have about 1,580 homes.
  expect homes.size > 1400
}

test "an index is crowded by hashes with one home, or a removal from a long run, not by chance" {
  var same = Index.new(), run = Index.new(), ordinary = Index.new()
  for n in 0..100 {
    same.add(0, n)
    expect same.is_crowded() == (n > max_reach)
  }

  run.reserve(128)
  for n in 0..100 { run.add(u64(n) << 56, n) }
  expect not run.is_crowded()
  run.remove(0, 0)
  expect run.is_crowded()

  for n in 0..20_000 { ordinary.add(hash_of("{n}.js"), n) }
  expect not ordinary.is_crowded()
}

test "a search doesn't go down a long run of slots that are each at home" {
  var index = Index.new()
  index.reserve(128)
  for n in 0..100 { index.add(u64(n) << 56, n) }

  // No call would put this slot so far from its home, so only a search that goes on can find it.
  index.slots[100] = slot_of(1 << 40, 100)
  expect index.find(1 << 40, _ => true) is none
}

test "the hash is the one that test/crowded.stet chooses its names for" {
  first: u64 = 0xd6e8_feb8_6659_fd93
  expect hash_of("letters") == mix((7 *% first) ^ "letters".bytes.load_le64_padded())
  expect mix(3) == 0xdaa6_6d2c_7ddf_743e

  var name = copy "abcdefgh".bytes
  name.put_le64(mix((16 *% first) ^ name.load_le64(0)))
  expect hash_of(name) == 0
}
