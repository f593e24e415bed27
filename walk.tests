import random

test "a folder's paths come where its name and a slash would" {
  var paths = List<Text>()
  in_order(
    0,
    (folder, edit lines) => {
      lines.extend([
        Line { name: "a0", id: 9 },
        Line { name: "a-", id: 9 },
        Line { name: "a", id: 9 },
      ])
      if folder == 0 { lines.push(Line { name: "a", id: 1, opens: true }) }
    },
    (path, _) => paths.push(path),
  )

  expect paths == ["a", "a-", "a/a", "a/a-", "a/a0", "a0"]
}

test "lines are sorted as their texts are, however many and however alike" (seed: Int) {
  var rng = random.new(seed)
  stem = "x".repeat(rng.below(60))
  names = List.filled_by([1, 2, 9, 256, 257][rng.below(5)], _ => {
    var name = copy stem
    for _ in 0..rng.below(12) { name.add(["\0", "\0", ".", "0", "é"][rng.below(5)]) }
    name
  })

  lines = names.map(name => Line { name, id: 0, opens: rng.chance(0.3) })
  var order = List.filled(lines.size, u64(0))
  sort(lines, edit order)
  expect order.map(index => lines[Int(index)].text()) == lines.map(line => line.text()).sorted()
}
