import sim
import system { FakeDisk }
import ./simulated_store { empty_store }
import ./uneven_tree

with Fs, Disk, FileInfo, FileControl = FakeDisk.new()

test "the new leaves have just the table's records, cut as a load cuts them" (count: u8) {
  texts = List.filled_by(1 + count % 64, i => {
    (i.zero_pad(2), "é".repeat(sim.one_of([0, 50, 50, 700, 2030, 5000])))
  })

  records = texts.map(pair => Record { key: pair.0, value: pair.1 })
  var pager = empty_store()
  uneven_tree.commit_table(edit pager, "t", records)

  found = survey.survey(edit pager)[0]
  var refill = Refill(pager.map, found), device = pager.device.open_again()
  for (start, end) in node.split(records.map(record => record.weight()), 1) {
    contents = Node.leaf(copy records[start..end]).encode()
    expect refill.next(edit device) == Leaf { first_key: records[start].key, contents }
  }

  expect refill.next(edit device) is none
}
