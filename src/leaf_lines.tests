import bytes
import ./node { Child, Node, Record }

fn lines_on(contents: [u8], range: KeyRange = KeyRange {}) -> List<u8>? {
  var page = copy contents.first_items(page_size), out = List.filled(page_size + slack, u8(0))
  page.grow_to(page_size + slack, 0)
  copy out[..try write_lines(page, range, edit out)]
}

test "a leaf's lines are those of its decoded records" (
  texts: List<(Text, Text)>,
  from: Text,
  to: Text?,
) {
  records = texts.map(pair => Record { key: pair.0, value: pair.1 })
  contents = bytes.encode(Node.leaf(records))
  if records.is_empty() or contents.size > page_size { return }

  wanted = records.filter(record => from <= record.key <= (to else record.key))
  expect lines_on(contents, KeyRange { from, to })
    == wanted.map(record => "{record.key} {record.value}\n").join("").bytes
}

test "each way of writing a size is read, up to a full page" {
  (count, size) = each((1, 0), (23, 23), (24, 24), (2, 255), (2, 256), (256, 1), (1, 4082))
  value = "v".repeat(size)
  contents = bytes.encode(Node.leaf(List.filled(count, Record { key: "k", value })))
  expect lines_on(contents) == "k {value}\n".repeat(count).bytes
}

test "a branch, or the start of a long leaf, has no lines" {
  value = "v".repeat(4083)
  expect lines_on(bytes.encode(Node.leaf([Record { key: "k", value }]))) is none
  expect lines_on(bytes.encode(Node.branch([Child { lowest_key: "k", pages: [1] }]))) is none
}

test "no page makes it panic" (rest: List<u8>, count: u8) {
  _ = lines_on(concat([leaf_case, [list_of_records + count % 24], field_names, rest]))
}
