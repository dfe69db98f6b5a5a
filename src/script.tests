import sim

test "a script's lines become commits" {
  put = Change { table: "t", key: "k", value: " two\twords" }
  delete = Change { table: "t", key: "k", value: none }
  expect parse("") == []
  expect parse("# a comment\n\nput t k  two\twords\r\ndelete t k") == [[put, delete]]
  expect parse("delete t k\ncommit\ncommit\n") == [[delete], []]
  expect parse("put t k ") == [[Change { ..put, value: "" }]]
}

test "a wrong line is named" {
  line =
    each("put t k", "put t", "put  k v", "put t k \u{1b}", "delete t k v", "get t k", "commit now")
  expect parse("commit\n{line}\n") fails BadLine { number: 2 }
  expect parse(concat(["put t k ", [0xff]])) fails BadLine { number: 1 }
}

test "any record that put takes can be written in a script" (name: Word, key: Word, value: Value) {
  line = "put {name} {key} {value}\n"
  expect parse(line) == [[Change { table: name, key, value }]]
}

// The plain version of `parse`.
pub fn plain_parse(script: [u8]) -> List<List<Change>> {
  var commits = List<List<Change>>(), changes = List<Change>(), number: Size = 0
  for raw_line in script.split('\n') {
    number += 1
    line = raw_line.utf8()?.trim_suffix("\r") else fail BadLine { number }
    if line.is_blank() or line.starts_with("#") { continue }
    if line == "commit" {
      commits.push(replace(edit changes, []))
    } else {
      changes.push(parse_change(line) else fail BadLine { number })
    }
  }

  if not changes.is_empty() { commits.push(changes) }
  commits
}

test "scripts that are nearly right are read as the plain version reads them" (size: u8) {
  var script = List<u8>()
  for _ in 0..size % 6 {
    script.extend(sim.one_of([
      "put t k v", "put t é  v w", "put t k ", "delete t k", "commit", "# é", "",
    ]))
    script.extend(sim.one_of(["\n", "\n", "\r\n"]))
  }

  for _ in 0..Sim.below(3) {
    at = Sim.below(script.size + 1)
    if at < script.size and Sim.below(2) == 0 {
      _ = script.remove(at)
    } else {
      script.insert(at, sim.one_of([' ', '\t', '\r', '\n', '#', u8(0), 0x7f, 0xc3]))
    }
  }

  expected = plain_parse(script) catch e {
    expect parse(script) fails BadLine { number: e.number }
    return
  }

  expect parse(script) == expected
}
