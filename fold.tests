// A forged image or cursor can bring any records here. The answer may then be wrong, but there has
// to be one.
import random
import ./records { Event, Record, root }

// a (1) holds a/b (2), which holds the file a/b/f (3).
fn sample() -> Tree {
  var tree = Tree.new()
  outer = tree.add(root, "a", :folder)
  inner = tree.add(outer, "b", :folder)
  _ = tree.add(inner, "f", :file)
  tree
}

fn encoded(history: [Record]) -> List<u8> {
  var bytes = List<u8>()
  for record in history { record.encode(edit bytes) }
  bytes
}

test "records that can't be true are damaged" {
  record = each(
    Record { number: 1, parent: 2, kind: :folder, event: :moved_from("inside its own child") },
    Record { number: 3, parent: 9, kind: :file, event: :moved_from("in no folder") },
    Record { number: 9, parent: 0, kind: :file, event: :written(0) },
    Record { number: root, parent: 0, kind: :folder, event: :moved_from("the root") },
  )

  expect net_changes(sample(), [encoded([record])[..]], "") fails :damaged
}

test "no records make a poll panic or hang" (seed: Int) {
  var rng = random.new(seed)
  tree = sample()
  ignoring = Patterns.parse(each("", "b/", "/a/b\nb/**/f", "a\n!a/"))
  events: List<Event> = [
    :created("a"),
    :written(0),
    :moved_from("a"),
    :moved_from("b"),
    :moved_to("a"),
    :deleted("b"),
  ]

  for _ in 0..100 {
    history = List.filled_by(rng.between(1, 5), _ => Record {
      number: rng.between(1, 5),
      parent: rng.below(5),
      kind: if rng.chance(0.5) { :file } else { :folder },
      event: events[rng.below(events.size)],
    })

    folder = ["", "a", "a/b"][rng.below(3)]
    _ = net_changes(tree, [encoded(history)[..]], folder, ignoring) catch reason {
      expect reason == :damaged
      continue
    }
  }
}
