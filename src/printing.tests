import sim
import system { FakeDisk, FakeStdout }
import ./device { Damaged }
import ./node { Record }
import ./page_map { Layout }
import ./store_files { StoreFiles }
import ./tables { Change }
import ./uneven_tree

with Fs, Disk, FileInfo, FileControl = FakeDisk.new(), Stdout = FakeStdout {}

fn open_store() -> Pager { Pager.open(:files(StoreFiles.open_to_read("grid", :scan))) }

fn key_of(number: Int) -> Text { number.zero_pad(4).pad_end(700, 'k') }

// Makes a deep table with a leaf for each value, and then deletes the records at some positions.
fn make_table(values: [Text], deleted: [Int], is_uneven: Bool = false) {
  layout = Layout { width: 8, spare: 2, placement: :near_home }
  var pager = Pager.create(:files(StoreFiles.create("grid")), layout)
  keys = List.filled_by(values.size, key_of)
  if is_uneven {
    records = List.filled_by(keys.size, i => Record { key: keys[i], value: values[i] })
    uneven_tree.commit_table(edit pager, "t", records)
  } else {
    puts = List.filled_by(keys.size, i => Change { table: "t", key: keys[i], value: values[i] })
    _ = tables.commit(edit pager, puts, 0)
  }

  _ = tables.commit(
    edit pager,
    deleted.map(i => Change { table: "t", key: keys[i], value: none }),
    0,
  )
}

// Prints the table, and checks that a plain scan gives the same lines and ends in the same way.
fn compare_with_plain_scan(range: KeyRange) -> Damaged? {
  var pager = open_store(), expected = "", expected_damage: Damaged? = none, damage: Damaged? = none
  tables.scan(
    edit pager,
    "t",
    range,
    record => expected.add("{record.key} {record.value}\n"),
  ) catch Damaged(e) {
    expected_damage = e
  }

  print_records(open_store(), "t", range) catch Damaged(e) { damage = e }
  expect Stdout.out == expected.bytes and damage == expected_damage
  damage
}

test "a scan prints what the plain one does, however uneven the tree is" (rarity: u8) {
  values = List.filled_by(120, i => "é{i}".pad_end(sim.one_of([2000, 2000, 2000, 9000]), 'v'))
  deleted = List.filled_by(120, i => i).filter(_ => Sim.below(256) < rarity)
  make_table(values, deleted, is_uneven: Sim.below(2) == 0)
  hints_kept = sim.one_of([0, 60, 999, 999])
  Fs.files["grid/map.hints"].truncate(4 * hints_kept)
  (from, to) = (key_of(Sim.below(30)), key_of(Sim.below(130)))
  expect compare_with_plain_scan(sim.one_of([KeyRange {}, KeyRange { from, to }])) is none
}

test "a scan prints all that comes before the damage" {
  make_table(List.filled(120, "v".repeat(2000)), [])
  var pager = open_store()
  slot = pager.locate(each(0, 7, 100, 119, 140)).slot
  if each(true, false) {
    Fs.files["grid/pages"][slot * page_size + 4000] ^= 1
  } else {
    Fs.files["grid/pages"].truncate(slot * page_size + 1)
  }

  expect compare_with_plain_scan(KeyRange {}) is not none
}
