fn empty_draft() -> Draft { Draft { tables: Map(), next_page: 10 } }

test "items that fit a page stay together, and others are split evenly" {
  expect split([], 1) == []
  expect split([room - 1, 1], 1) == [(0, 2)]
  expect split(List.filled(42, Size(100)), 1) == [(0, 21), (21, 42)]
}

test "a large record gets a node of its own, and large keys come at least in pairs" {
  expect split([10, 9000, 10], 1) == [(0, 1), (1, 2), (2, 3)]
  expect split([9000, 9000, 9000], 2) == [(0, 3)]
  expect split([9000, 9000, 9000, 9000, 9000], 2) == [(0, 2), (2, 5)]
  expect split([1000, 1000, 1000, 3000], 2) == [(0, 2), (2, 4)]
}

test "a node whose items' weights fit a page takes one page" {
  text = "k".repeat(each(1, 23, 24, 255, 256, 2029))
  record = Record { key: text, value: text }
  child = Child { lowest_key: text, pages: [(1 << 56) - 1] }
  var draft = empty_draft()
  leaf = Node.leaf(List.filled(room / record.weight(), record))
  branch = Node.branch(List.filled(room / child.weight(), child))
  expect leaf.save(edit draft, [], :apart).pages == [10]
  expect branch.save(edit draft, [], :apart).pages == [11]
}

test "a node keeps its pages, and adds or drops some as its size changes" {
  value = "v".repeat(5000)
  node = Node.leaf([Record { key: "k", value }])
  var draft = empty_draft()
  expect node.save(edit draft, [3], :apart) == Child { lowest_key: "k", pages: [3, 10] }
  expect draft.added == [(10, :after(3))]
  expect node.save(edit draft, [4, 5, 6], :apart).pages == [4, 5]
  expect draft.removed == [6]
}

test "a branch has the bytes that stores already hold" {
  expect Node.branch([Child { lowest_key: "k", pages: [1, 300] }]).encode()
    == [0xc1, 0xc2, 0x8f, 0xa1, 2, 0x2f, 0x3e, 0xd7, 0x46, 0xe9, 2, 1, 0, 0x2c, 1, 0x41, 0x6b]
}

test "only a leaf of one page may have a key below its first, and only in the gap" {
  leaf = Node.leaf([Record { key: "m", value: "" }])
  branch = Node.branch([Child { lowest_key: "m", pages: [9] }])
  (exact, lower) = (Child { lowest_key: "m", pages: [1] }, Child { lowest_key: "f", pages: [1] })
  expect exact.has_right_key(leaf, "e") and exact.has_right_key(branch, "e")
  expect lower.has_right_key(leaf, "e") and lower.has_right_key(leaf, none)
  expect not lower.has_right_key(leaf, "f") and not lower.has_right_key(branch, "e")
  expect not Child { lowest_key: "f", pages: [1, 2] }.has_right_key(leaf, "e")
  expect not Child { lowest_key: "n", pages: [1] }.has_right_key(leaf, "e")
}
