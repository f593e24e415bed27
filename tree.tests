fn empty_file() -> Body { :file(File { contents: [], revision: 0 }) }

test "a folder takes what it holds along when it moves" {
  var tree = Tree.new()
  outer = tree.add(root, "outer", :folder(Map()))
  inner = tree.add(root, "inner", :folder(Map()))
  file = tree.add(inner, "file", empty_file())
  expect not tree.is_within(file, outer)

  tree.move(inner, outer, "moved")
  expect tree.child(root, "inner") is none and tree.child(outer, "moved") == inner
  expect tree.is_within(file, outer) and not tree.is_within(outer, inner)
  expect tree.subtree(outer) == [outer, inner, file]
}

test "a steady turnover of files needs no more rows" {
  var tree = Tree.new()
  for n in 0..100 { tree.remove(tree.add(root, "{n}", empty_file())) }
  expect tree.nodes.size == 2 and tree.subtree(root) == [root]
}

test "only a folder has children" {
  var tree = Tree.new()
  file = tree.add(root, "file", empty_file())
  expect tree.child(each(file, 99), "file") is none
}
