test "an index finds the child that a plain search does" (
  keys: Set<Text>,
  wanted: Text,
  has_long_child: Bool,
) {
  var children = List<Child>()
  for i, lowest_key in keys.keys().sorted() {
    children.push(Child {
      lowest_key,
      pages: List.filled(if has_long_child { 1 + i % 3 } else { 1 }, i),
    })
  }

  index = BranchIndex.of(children)
  expect index.child_for(wanted)
    == (children.find_last_where(child => child.lowest_key <= wanted) else 0)
  expect index.lowest_key(children.size) is none
  for i, child in children {
    expect index.child_for(child.lowest_key) == i
    expect index.lowest_key(i) == child.lowest_key.bytes and index.pages_of(i) == child.pages
  }
}
