import random

test "a ByNumber agrees with a Map, for numbers in runs or at any stride" (seed: Int) {
  var rng = random.new(seed), expected = Map<Number, Int>()
  var map = ByNumber<Int>.new(rng.below(20))
  stride = 1 << rng.below(40)
  for turn in 0..200 {
    number = rng.below(150) * stride
    expect map.find(number) == expected.position(number)
    if map.find(number) is some(id) {
      expect map.number(id) == number and map.at(id) == expected[number]
    } else {
      expect map.add(number, turn) == expected.size
      expected[number] = turn
    }
  }
}

test "numbers that share a bucket are all found, and no search goes through many of them" {
  var map = ByNumber<Int>.new(each(64, 128))
  numbers = List.filled_by(20_000, n => n).filter(n => map.bucket(n) == 5)
  for id, number in numbers[..150] {
    expect map.find(number) is none and map.add(number, 0) == id
    for earlier in 0..=id { expect map.find(numbers[earlier]) == earlier }

    var at = map.buckets[map.bucket(number)], steps = 0
    while at >= 0 { (at, steps) = (map.entries[at].next, steps + 1) }
    expect steps <= 8
  }
}
