fn Ring.joined_since(self, start: Position) -> List<u8>? {
  (older, newer) = try @since(start)
  concat([older, newer])
}

test "bytes can be read until the first of them is overwritten" {
  var ring = Ring.new(4)
  ring.append([1, 2, 3])
  ring.append([4])
  expect ring.joined_since(0) == [1, 2, 3, 4]
  ring.append([5])
  expect ring.joined_since(0) is none
  expect ring.joined_since(1) == [2, 3, 4, 5]
  expect ring.joined_since(5) == []
}

test "a new size keeps the newest bytes that fit, wherever the area had wrapped" {
  var ring = Ring.new(4)
  for _ in 0..each(0..4) { ring.append([9]) }
  for byte in [1, 2, 3, 4] { ring.append([u8(byte)]) }
  (end, capacity) = (ring.end, each(1..=6))
  ring.set_capacity(capacity)
  ring.append([5])

  (older, newer) = ring.last(capacity)
  expected: List<u8> = [0, 1, 2, 3, 4, 5]
  expect concat([older, newer]) == expected.last_items(capacity)
  expect ring.end == end + 1 and ring.area.size == capacity
}

type SmallCapacity = Int where 1 <= it <= 12

test "a ring agrees with a list that forgets nothing" (
  capacity: SmallCapacity,
  pieces: List<List<u8>>,
) {
  var ring = Ring.new(capacity), history = List<u8>()
  for piece in pieces {
    ring.append(piece)
    history.extend(piece)
    expect ring.end == history.size and ring.area.size == capacity

    for start in max(0, history.size - capacity - 2)..=history.size {
      if history.size - start > capacity {
        expect ring.joined_since(start) is none
      } else {
        expect ring.joined_since(start) == copy history[start..]
      }
    }
  }
}
