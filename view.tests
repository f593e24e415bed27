fn View.children(edit self, parent: Number) -> List<Number> {
  var ids = List<Id>()
  @list_children(parent, edit ids)
  ids.map(id => @number(id))
}

fn encoded(history: [Record]) -> List<u8> {
  var bytes = List<u8>()
  for record in history { record.encode(edit bytes) }
  bytes
}

test "a node that was moved twice is seen in its first place, with what it held" {
  var tree = Tree.new()
  folder = tree.add(root, "third", :folder)
  file = tree.add(folder, "file", :file)
  bytes = encoded([
    Record { number: folder, parent: root, kind: :folder, event: :moved_from("first") },
    Record { number: folder, parent: root, kind: :folder, event: :moved_to("second") },
    Record { number: folder, parent: root, kind: :folder, event: :moved_from("second") },
    Record { number: folder, parent: root, kind: :folder, event: :moved_to("third") },
  ])

  var view = View.before(tree, [bytes[..]])
  expect view.folder_at("first") == folder and view.folder_at(each("second", "third")) is none
  expect view.place(folder) == Place { parent: root, name: "first" }
  expect view.children(root) == [folder] and view.children(folder) == [file]
  expect view.touched_count == 1 and view.number(0) == folder and view.state(file) == :unwritten
  expect View.present(tree).folder_at("third") == folder
}

test "a number that was used again means the node that had it first" {
  var tree = Tree.new()
  reused = tree.add(root, "new", :file)
  fresh = tree.add(root, "fresh", :file)
  bytes = encoded([
    Record { number: reused, parent: root, kind: :folder, event: :deleted("old") },
    Record { number: reused, parent: root, kind: :file, event: :created("new") },
    Record { number: reused, parent: root, kind: :file, event: :written(0) },
    Record { number: fresh, parent: root, kind: :file, event: :created("fresh") },
  ])

  var view = View.before(tree, [bytes[..]])
  expect view.folder_at("old") == reused and view.children(root) == [reused]
  expect view.state(reused) == :deleted and not view.survives(reused)
  expect view.state(fresh) == :absent and view.folder_at(each("new", "fresh")) is none
}

test "bytes that aren't records are damaged" {
  tree = Tree.new()
  expect View.before(tree, [[u8(0), 1][..]]) fails :damaged
}
