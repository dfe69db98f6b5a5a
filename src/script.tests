test "a script's lines become commits" {
  put = Change { table: "t", key: "k", value: " two\twords" }
  delete = Change { table: "t", key: "k", value: none }
  expect parse("") == []
  expect parse("# a comment\n\nput t k  two\twords\r\ndelete t k") == [[put, delete]]
  expect parse("delete t k\ncommit\ncommit\n") == [[delete], []]
  expect parse("put t k ") == [[Change { ..put, value: "" }]]
}

test "a wrong line is named" {
  line =
    each("put t k", "put t", "put  k v", "put t k \u{1b}", "delete t k v", "get t k", "commit now")
  expect parse("commit\n{line}\n") fails BadLine { number: 2 }
  expect parse(concat(["put t k ", [0xff]])) fails BadLine { number: 1 }
}

test "any record that put takes can be written in a script" (name: Word, key: Word, value: Value) {
  line = "put {name} {key} {value}\n"
  expect parse(line) == [[Change { table: name, key, value }]]
}
