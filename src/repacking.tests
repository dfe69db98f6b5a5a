import system { FakeDisk }
import ./device { Damaged }
import ./page_map { Layout, Placement }
import ./simulated_disk { SimulatedDisk }
import ./tables { Change }

with Fs, Disk, FileInfo, FileControl = FakeDisk.new()

expect lowest_row(Set(), 3) == 0
expect lowest_row(Set.of([0, 3, 7]), 2) == 1
expect lowest_row(Set.of([0, 3, 7]), 3) == 4
expect lowest_row(Set.of([0, 3, 7]), 4) == 8

fn empty_store(placement: Placement = :near_home) -> Pager {
  Pager.create(:simulated(SimulatedDisk {}), Layout { width: 4, spare: 1, placement })
}

// With no value, it deletes them.
fn set(edit pager: Pager, name: Str, keys: [Text], value: Str?) {
  _ = tables.commit(edit pager, keys.map(key => Change { table: name, key, value }), 0)
}

fn report_for(edit pager: Pager, name: Str?) -> Text {
  planned = plan(edit pager, name)
  planned.report(pager)
}

test "a plan keeps a table out of the neighborhoods where another has a home or a stray" {
  var pager = empty_store()
  set(edit pager, "a", ["1", "2"], "x".repeat(3000))
  set(edit pager, "b", ["1"], "x")
  expect report_for(edit pager, "b") == "b: pages=1->1 distance=0->0\nslots=8->8\n"

  // One of these copies spills into the home of b.
  set(edit pager, "a", ["1", "2"], "y".repeat(3000))
  expect report_for(edit pager, "b") == "b: pages=1->1 distance=0->0\nslots=8->12\n"
  expect report_for(edit pager, "a") == "a: pages=3->3 distance=5->2\nslots=8->8\n"
}

test "a plan for an empty store has just the file's size" {
  var pager = empty_store()
  expect report_for(edit pager, none) == "slots=0->0\n"
  set(edit pager, "a", ["1"], "x")
  set(edit pager, "a", ["1"], none)
  expect report_for(edit pager, none) == "slots=4->0\n"
  expect plan(edit pager, "a") fails Refusal.no_such_table
}

test "there's no plan for a first-free store" {
  var pager = empty_store(:first_free)
  expect plan(edit pager, each<Str?>(none, "a")) fails Refusal.no_homes
}

test "a page that's in no table stops a plan for the whole store" {
  var pager = empty_store()
  set(edit pager, "a", ["1"], "x")
  var draft = pager.draft()
  _ = draft.add(:apart, [])
  _ = pager.commit(draft, 0)
  expect plan(edit pager, none) fails Damaged.lost_pages
  expect report_for(edit pager, "a").ends_with("slots=8->8\n")
}
