// Stores that have been through some changes, and what their records would be if freshly loaded.
import sim
import ./node { Record }
import ./page_map { Layout }
import ./pager { Pager }
import ./simulated_store { new_store, reopened }
import ./tables { Change, KeyRange }
import ./uneven_tree

// Up to three tables, which grow, thin and spill, and have some nodes of several pages.
pub fn any_store(rounds: u8) -> Pager {
  (width, spare) = sim.one_of([(2, 1), (4, 1), (5, 3), (43, 40), (128, 124)])
  var pager = new_store(Layout { width, spare, placement: :near_home })
  if Sim.below(3) == 0 {
    keys = List.filled_by(10, digit => "{digit}")
    uneven_tree.commit_table(edit pager, "b", keys.map(key => Record { key, value: "old" }))
  }

  for _ in 0..rounds % 8 { wear(edit pager) }
  reopened(pager)
}

// Makes a commit of puts and deletes.
pub fn wear(edit pager: Pager) {
  deleted = sim.one_of([0, 0, 3, 9])
  edits = List.filled_by(Sim.below(30), _ => {
    number = Sim.below(24)
    key = number.zero_pad(2).pad_end([2, 2, 300, 1400, 2, 3000][number % 6], 'k')
    value: Text? = if Sim.below(10) < deleted {
      none
    } else {
      "v".repeat(sim.one_of([0, 90, 1500, 5000]))
    }

    (sim.one_of(["a", "b", "c"]), key, value)
  })

  changes = edits.map(step => Change { table: step.0, key: step.1, value: step.2 })
  _ = tables.commit(edit pager, changes, sim.one_of([0, 0, 16]))
}

pub fn names_in(pager: Pager) -> List<Text> { pager.map.root.tables.keys().sorted() }

// Each record's table, key and value.
pub fn records_of(pager: Pager, names: [Text]) -> List<(Text, Text, Text)> {
  var reader = reopened(pager), records = List<(Text, Text, Text)>()
  for name in names {
    tables.scan(edit reader, name, KeyRange {}, record => {
      records.push((name, record.key, record.value))
    })
  }

  records
}

// A new store, into which one commit has put these tables' records.
pub fn loaded_from(pager: Pager, names: [Text]) -> Pager {
  var loaded = new_store(pager.map.root.layout)
  records = records_of(pager, names)
  changes = records.map(record => Change { table: record.0, key: record.1, value: record.2 })
  _ = tables.commit(edit loaded, changes, 0)
  loaded
}
