test "names take over from an index that an addition or a removal finds crowded" {
  var children = Children.new()
  children.reserve(128)
  stride = each(0, 1)
  for n in 0..100 {
    children.add(u64(n * stride) << 56, n)
    while children.unnamed() is some(child) { children.add_name("{child}") }
  }

  expect (children.lookup is :names(_)) == (stride == 0)
  children.remove(0)
  while children.unnamed() is some(child) { children.add_name("{child}") }
  expect children.lookup is :names(_) and children.find("0", _ => true) is none
  for n in 1..100 { expect children.find("{n}", child => child == n) == n % 99 }
}
