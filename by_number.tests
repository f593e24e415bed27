import random

test "it agrees with a Map, for numbers in runs or at any stride" (seed: Int) {
  var rng = random.new(seed), expected = Map<Number, Int>()
  var map = ByNumber<Int>.new(rng.below(20))
  stride = 1 << rng.below(40)
  for turn in 0..200 {
    number = rng.below(150) * stride
    expect map.find(number) == expected.position(number)
    if map.find(number) is some(id) {
      expect map.number(id) == number and map.at(id) == expected[number]
    } else {
      expect map.add(number, turn) == expected.size
      expected[number] = turn
    }
  }
}
