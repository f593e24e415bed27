fn Tree.drop(edit self, number: Number) {
  var log = Journal.new(1)
  @remove(number, edit log)
}

test "a folder takes what it holds along when it moves" {
  var tree = Tree.new()
  outer = tree.add(root, "outer", :folder)
  inner = tree.add(root, "inner", :folder)
  file = tree.add(inner, "file", :file)
  expect not tree.is_within(file, outer)

  tree.move(inner, outer, "moved")
  expect tree.child(root, "inner") is none and tree.child(outer, "moved") == inner
  expect tree.is_within(file, outer) and not tree.is_within(outer, inner)
  expect tree.subtree(outer) == [outer, inner, file]
}

test "a steady turnover of files needs no more rows" {
  var tree = Tree.new()
  for n in 0..100 { tree.drop(tree.add(root, "{n}", :file)) }

  expect tree.nodes.size == 2 and tree.subtree(root) == [root]
}

test "only a folder has children" {
  var tree = Tree.new()
  file = tree.add(root, "file", :file)
  expect tree.child(each(file, 99), "file") is none
}

test "names that fit in a row and names that don't are found, and are forgotten" {
  names: List<Text> = ["a", "x".repeat(max_letters), "x".repeat(max_letters + 1), "é"]
  (first, second) = (names[each(0..4)], names[each(0..4)])
  var tree = Tree.new()
  file = tree.add(root, first, :file)
  expect tree.name(file) == first and tree.child(root, first) == file
  tree.move(file, root, second)
  expect tree.name(file) == second and (tree.child(root, first) is none) == (first != second)
  tree.drop(file)
  expect tree.names_apart.is_empty()
}

test "a crowded folder keeps its children in a Map's order, as they come and go" {
  // With 6 bits of zeros, the names' hashes crowd the index too.
  zeros = each(0, 6)
  names = List.filled_by(20_000, n => "{n}").filter(name => hash_of(name).leading_zeros() >= zeros)
  var tree = Tree.new(), expected = Map<Text, Number>()
  for turn in 0..600 {
    name = names[turn * turn % 199]
    expect tree.child(root, name) == expected.get(name)
    if expected.swap_remove(name) is some(number) {
      tree.drop(number)
    } else {
      expected[name] = tree.add(root, name, :file)
    }

    children = tree.folder(root).children
    expect List.filled_by(children.size(), at => children.number_at(at)) == expected.values()
    expect tree.subtree(root)[1..] == expected.keys().sorted().map(held => expected[held])
  }
}

test "names are still found after a removal finds their index crowded" {
  // Each name's home is just after the last one's, so they make one long run.
  candidates = List.filled_by(5000, n => "{n}")
  names = List.filled_by(100, home => {
    copy candidates.first_where(name => hash_of(name) >> 56 == u64(home)) else panic("a name")
  })

  var tree = Tree.new()
  tree.folder(root).children.reserve(128)
  files = names.map(name => tree.add(root, name, :file))
  tree.drop(files[0])
  expect tree.child(root, names[0]) is none
  for at in 1..names.size { expect tree.child(root, names[at]) == files[at] }
}

test "files that keep growing don't pile up the room that they've left" {
  var tree = Tree.new()
  folder = tree.add(root, "folder", :folder)
  files = ["a", "b"].map(name => tree.add(folder, name, :file))
  for size in 1..2000 by 7 {
    for file in files {
      contents = "{file}".repeat(size)
      tree.set_file(file, contents, size, xxh.xxh32(contents))
    }

    for file in files { expect tree.read(file) == "{file}".repeat(size).bytes }
    expect tree.contents.size() <= 6 * size + 400
  }

  expect tree.subtree(root) == [root, folder, files[0], files[1]]
}
