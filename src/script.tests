import sim

test "a script's lines become commits" {
  put = Change { table: "t", key: "k", value: " two\twords" }
  delete = Change { table: "t", key: "k", value: none }
  expect parse("") == []
  expect parse("# a comment\n\nput t k  two\twords\r\ndelete t k\n") == [[put, delete]]
  expect parse("delete t k\ncommit\ncommit\n") == [[delete], []]
  expect parse("put t k \n") == [[Change { ..put, value: "" }]]
}

test "a wrong line is named" {
  line =
    each("put t k", "put t", "put  k v", "put t k \u{1b}", "delete t k v", "get t k", "commit now")
  expect parse("commit\n{line}\n") fails BadLine { number: 2, problem: :malformed }
  expect parse(concat(["put t k ", [0xff], "\n"])) fails BadLine { number: 1, problem: :malformed }
}

test "a change lacks its line end wherever it's cut, and no other line needs one" {
  line = each("put t k 400 kΩ\r", "delete t é\r")
  for size in 1..=line.size {
    expect parse(concat(["commit\n", line.bytes[..size]])) fails BadLine {
      number: 2,
      problem: :cut_short,
    }
  }

  expect parse("commit\r") == [[]] and parse("# put t k v") == [] and parse(" \r") == []
  expect parse("get t k") fails BadLine { number: 1, problem: :malformed }
}

test "any record that put takes can be written in a script" (name: Word, key: Word, value: Value) {
  line = "put {name} {key} {value}\n"
  expect parse(line) == [[Change { table: name, key, value }]]
}

// The plain version of `parse`.
pub fn plain_parse(script: [u8]) -> List<List<Change>> {
  var commits = List<List<Change>>(), changes = List<Change>(), number: Size = 0
  raw_lines = script.split('\n').list()
  for raw_line in raw_lines {
    number += 1
    if number == raw_lines.size and begins_a_change(raw_line) {
      fail BadLine { number, problem: :cut_short }
    }

    malformed = BadLine { number, problem: :malformed }
    line = raw_line.utf8()?.trim_suffix("\r") else fail malformed
    if line.is_blank() or line.starts_with("#") { continue }
    if line == "commit" {
      commits.push(replace(edit changes, []))
    } else {
      changes.push(parse_change(line) else fail malformed)
    }
  }

  if not changes.is_empty() { commits.push(changes) }
  commits
}

fn begins_a_change(line: [u8]) -> Bool {
  not line.is_empty()
    and ("put ".starts_with(line.first_items(4)) or "delete ".starts_with(line.first_items(7)))
}

test "scripts that are nearly right are read as the plain version reads them" (size: u8) {
  var script = List<u8>()
  for _ in 0..size % 6 {
    script.extend(sim.one_of([
      "put t k v", "put t é  v w", "put t k ", "delete t k", "commit", "# é", "",
    ]))
    script.extend(sim.one_of(["\n", "\n", "\r\n"]))
  }

  for _ in 0..Sim.below(3) {
    at = Sim.below(script.size + 1)
    if at < script.size and Sim.below(2) == 0 {
      _ = script.remove(at)
    } else {
      script.insert(at, sim.one_of([' ', '\t', '\r', '\n', '#', u8(0), 0x7f, 0xc3]))
    }
  }

  expected = plain_parse(script) catch e {
    expect parse(script) fails BadLine { number: e.number, problem: e.problem }
    return
  }

  expect parse(script) == expected
}
