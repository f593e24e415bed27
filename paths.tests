test is_name {
  "a"   => true
  ".a"  => true
  "..." => true
  ""    => false
  "."   => false
  ".."  => false
  "a/b" => false
}

test "a path's names are its pieces, apart from empty ones and a single dot" {
  path = "/a..//./.../.b/"
  check_path(path)
  expect names_in(path) == ["a..", "...", ".b"]
  expect names_in(each("", "/", "./.")).is_empty()
}

test "a path is refused wherever its .. is" {
  path = each("..", "../a", "a/../b", "/a/../")
  expect check_path(path) fails Refused { reason: :parent_in_path, path }
  expect names_in(path) fails Refused { reason: :parent_in_path, path }
}
