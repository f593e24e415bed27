import random
import ./records { Event }

test "following saves never panics or hangs, even on records that can't be true" (seed: Int) {
  var rng = random.new(seed), bytes = List<u8>()
  for _ in 0..200 {
    name = ["a", "b", "c"][rng.below(3)]
    events: List<Event> = [:created(name), :moved_from(name), :moved_to(name), :deleted(name)]
    kind: records.Kind = if rng.chance(0.95) { :file } else { :folder }
    Record { number: rng.below(6), parent: 0, kind, event: events[rng.below(4)] }.encode(edit bytes)
  }

  saves = Saves.follow([bytes[..]], 0)
  for number in 0..7 { expect (saves.original_of(number) else 0) < 6 }
}

fn bundle_of(times: [u8]) -> Bundle {
  if times is [only] {
    return Bundle { latest: Taking { left: Leaving { file: 0, at: 0 }, taker: 1, at: only } }
  }

  var bundle = bundle_of(times[..times.size / 2])
  bundle.add(bundle_of(times[times.size / 2..]))
  bundle
}

test "a bundle gives back all of its takings, from the latest" (first: u8, others: List<u8>) {
  times = others + [first]
  var rest: Bundle? = bundle_of(times), found = List<u8>()
  while rest.take() is some(bundle) {
    found.push(u8(bundle.latest.at))
    rest = bundle.without_latest()
  }

  expect found == times.sorted().reversed()
}
