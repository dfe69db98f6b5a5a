import sim
import system { FakeDisk }
import ./device { Damaged }
import ./simulated_disk { SimulatedDisk }
import ./simulated_store { empty_store, reopened }
import ./simulation { disk_of }
import ./tables { Change }
import ./worn_store { any_store, loaded_from, names_in, records_of }

with Fs, Disk, FileInfo, FileControl = FakeDisk.new()

expect lowest_row(Set(), 3) == 0
expect lowest_row(Set.of([0, 3, 7]), 2) == 1
expect lowest_row(Set.of([0, 3, 7]), 3) == 4
expect lowest_row(Set.of([0, 3, 7]), 4) == 8

// With no value, it deletes them.
fn set(edit pager: Pager, name: Str, keys: [Text], value: Str?) {
  _ = tables.commit(edit pager, keys.map(key => Change { table: name, key, value }), 0)
}

fn report_for(edit pager: Pager, name: Str?) -> Text {
  planned = plan(edit pager, name)
  planned.report(pager)
}

test "a plan keeps a table out of the neighborhoods where another has a home or a stray" {
  var pager = empty_store()
  set(edit pager, "a", ["1", "2"], "x".repeat(3000))
  set(edit pager, "b", ["1"], "x")
  expect report_for(edit pager, "b") == "b: pages=1->1 distance=0->0\nslots=8->8\n"

  // One of these copies spills into the home of b.
  set(edit pager, "a", ["1", "2"], "y".repeat(3000))
  expect report_for(edit pager, "b") == "b: pages=1->1 distance=0->0\nslots=8->12\n"
  expect report_for(edit pager, "a") == "a: pages=3->3 distance=5->2\nslots=8->8\n"
}

test "a plan for an empty store has just the file's size" {
  var pager = empty_store()
  expect report_for(edit pager, none) == "slots=0->0\n"
  set(edit pager, "a", ["1"], "x")
  set(edit pager, "a", ["1"], none)
  expect report_for(edit pager, none) == "slots=4->0\n"
  expect plan(edit pager, "a") fails Refusal.no_such_table
}

test "there's no plan for a first-free store" {
  var pager = empty_store(:first_free)
  expect plan(edit pager, each<Str?>(none, "a")) fails Refusal.no_homes
}

test "a page that's in no table stops a plan for the whole store" {
  var pager = empty_store()
  set(edit pager, "a", ["1"], "x")
  var draft = pager.draft()
  _ = draft.add(:apart, [])
  _ = pager.commit(draft, 0)
  expect plan(edit pager, none) fails Damaged.lost_pages
  expect report_for(edit pager, "a").ends_with("slots=8->8\n")
}

// Returns its report.
fn repack(edit pager: Pager, name: Str?) -> Text {
  pager = reopened(pager)
  planned = plan(edit pager, name)
  report = planned.report(pager)
  planned.carry_out(edit pager)
  report
}

// What `stats` and `show` print.
fn pictures_of(pager: Pager) -> (Text, Text) {
  var reader = reopened(pager)
  surveys = survey.survey(edit reader)
  (survey.statistics(reader, surveys), survey.picture(reader, surveys))
}

// A table's slots, in the order of a scan.
fn slots_of(pager: Pager, name: Str) -> List<Size> {
  var reader = reopened(pager)
  found = survey.survey(edit reader, name)
  found[0].pages.map(page => reader.map.location_of(page).slot)
}

fn file_slots(pager: Pager) -> Size { disk_of(pager).slots(:pages).size }

fn plain_report(before: Pager, after: Pager, names: [Text]) -> Text {
  lines = names.map(name => {
    (was, now) = (Travel.over(slots_of(before, name), 1), Travel.over(slots_of(after, name), 1))
    "{name}: pages={was.pages}->{now.pages} distance={was.distance}->{now.distance}\n"
  })

  lines.join("") + "slots={file_slots(before)}->{file_slots(after)}\n"
}

fn expect_nothing_to_do(edit pager: Pager, name: Str?) {
  before = reopened(pager)
  _ = repack(edit pager, name)
  expect SimulatedDisk { ..disk_of(pager), slots_read: [] }
    == SimulatedDisk { ..disk_of(before), slots_read: [] }
}

test "a store that's repacked is laid out as if it had just been loaded" (rounds: u8) {
  var pager = any_store(rounds)
  for _ in 0..2 {
    (before, names) = (reopened(pager), names_in(pager))
    loaded = loaded_from(pager, names)
    expect repack(edit pager, none) == plain_report(before, loaded, names)
    expect pictures_of(pager) == pictures_of(loaded) and file_slots(pager) == file_slots(loaded)
    expect records_of(pager, names_in(pager)) == records_of(before, names)
    expect pager.map.root.next_page == loaded.map.root.next_page
    expect pager.map.root.sections.size == loaded.map.root.sections.size
    expect_nothing_to_do(edit pager, none)
    worn_store.wear(edit pager)
  }
}

// The other tables' pages, each with its home, its slot and the bytes that are there.
fn pages_of_others(pager: Pager, name: Str) -> List<(PageId, Size, Size, List<u8>)> {
  var reader = reopened(pager)
  surveys = survey.survey(edit reader)
  surveys.filter(found => found.name != name).flat_map(found => found.pages).map(page => {
    slot = reader.map.location_of(page).slot
    (page, reader.map.homes.home_of(page), slot, disk_of(pager).slots(:pages)[slot])
  })
}

test "a table that's repacked gets its load's layout in the lowest row, and no other changes" (
  rounds: u8,
) {
  var pager = any_store(rounds)
  width = pager.map.root.layout.width
  for name in names_in(pager) {
    (before, alone) = (reopened(pager), loaded_from(pager, [name]))
    others = pages_of_others(pager, name)
    used = others.flat_map(page => [page.1, page.2 / width])
    length = file_slots(alone) / width
    var start = 0
    while used.any(near => start <= near < start + length) { start += 1 }

    report = repack(edit pager, name)
    expect report == plain_report(before, pager, [name])
    expect slots_of(pager, name) == slots_of(alone, name).map(slot => start * width + slot)
    expect pager.map.strays().all(stray => others.any(page => page.0 == stray.page))
    expect pages_of_others(pager, name) == others
    expect file_slots(pager) == width * max(start + length, (used.max() else 0) + 1)
    expect records_of(pager, names_in(pager)) == records_of(before, names_in(before))
    expect_nothing_to_do(edit pager, name)
  }
}

test "commits after a repack give no page an id that's in use" (rounds: u8) {
  var pager = any_store(rounds)
  for _ in 0..4 {
    name = sim.one_of(["a", "b", "c"])
    if pager.map.root.tables.has(name) { _ = repack(edit pager, name) }
    worn_store.wear(edit pager)
    root = copy pager.map.root
    surveys = survey.survey(edit pager)
    for page in surveys.flat_map(found => found.pages) {
      expect page < root.next_page
      for row in root.free_ids { expect not (row.first <= page < row.first + row.count) }
    }
  }
}

test "the file never has more than one packed copy beyond its first or last size" (rounds: u8) {
  var pager = any_store(rounds)
  name: Str? = if pager.map.root.tables.has("b") and Sim.below(2) == 0 { "b" } else { none }
  first = file_slots(pager)
  packed = file_slots(loaded_from(pager, if name is none { names_in(pager) } else { ["b"] }))
  planned = plan(edit pager, name)
  row = planned.first_row(pager.map)
  planned.rebuild(edit pager, row)
  expect file_slots(pager) <= max(first, planned.slots) + packed

  // If it's interrupted now, the next goes straight to the tables' row.
  again = plan(edit pager, name)
  expect again.start == planned.start
  expect again.is_in_place(pager.map) or again.first_row(pager.map) == again.start
}

type Routine = whole_store | each_table | one_in_turn | always_the_same

test "a table that's repacked each night doesn't make another's growth use up more ids" {
  var pager = empty_store(), most_pages = 0
  set(edit pager, "a", List.filled_by(20, i => "kept-{i}"), "x".repeat(3000))
  for night in 0..12 {
    // The new pages of the two tables take turns.
    for turn in 0..3 {
      set(edit pager, "a", List.filled_by(3, i => "{turn}-{i}"), "x".repeat(3000))
      set(edit pager, "b", ["{night}-{turn}"], "x".repeat(3000))
    }

    most_pages = max(most_pages, pager.map.locations.entries.size)
    expect pager.map.root.next_page <= most_pages + 1
    set(edit pager, "a", List.filled_by(9, i => "{i / 3}-{i % 3}"), none)
    _ = repack(edit pager, "a")
  }
}

test "nights of changes and repacks don't use up page ids or sections" {
  var pager = empty_store(), most_ids = List<PageId>()
  routine = each(Routine.all)
  for night in 0..40 {
    for name in ["a", "b"] {
      keys = List.filled_by(8, i => "{night.zero_pad(2)}-{i}")
      set(edit pager, name, keys, "x".repeat(3000))
      set(edit pager, name, List.filled_by(8, i => "{(night - 1).zero_pad(2)}-{i}"), none)
    }

    most_ids.push(pager.map.root.next_page)
    names: List<Str?> = match routine {
      :whole_store => [none]
      :each_table => ["a", "b"]
      :one_in_turn => [if night % 2 == 0 { "a" } else { "b" }]
      :always_the_same => ["a"]
    }

    for name in names { _ = repack(edit pager, name) }
    expect pager.map.root.sections.size == 1 and records_of(pager, ["a", "b"]).size == 16
  }

  expect most_ids[10..].all(late => most_ids[..10].any(early => late <= early))
}

test "a lone repack gives a branch another page for its ids, rather than touch another table" {
  (records, key_size, branches, extra_pages) =
    each((2, 2036, 1, 0), (2, 2037, 1, 1), (4, 2037, 3, 3), (3, 1356, 1, 1))
  var pager = empty_store()
  set(edit pager, "a", ["1"], "x".repeat(300 * 4096))  // This takes all the short ids.
  set(edit pager, "b", List.filled_by(records, i => "{i}".pad_end(key_size, 'k')), "y".repeat(1500))
  others = pages_of_others(pager, "b")
  _ = repack(edit pager, "b")
  expect slots_of(loaded_from(pager, ["b"]), "b").size == records + branches
  expect slots_of(pager, "b").size == records + branches + extra_pages
  expect pages_of_others(pager, "b") == others

  _ = repack(edit pager, none)
  expect pictures_of(pager) == pictures_of(loaded_from(pager, ["a", "b"]))
}
