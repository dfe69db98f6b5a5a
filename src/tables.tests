import random
import sim
import system { FakeDisk }
import ./page_map { Placement }
import ./simulated_store { empty_store, reopened }
import ./simulation { disk_of }
import ./survey
import ./uneven_tree

with Fs, Disk, FileInfo, FileControl = FakeDisk.new()

fn rows(edit pager: Pager, name: Str, range: KeyRange = KeyRange {}) -> List<(Text, Text)> {
  var found = List<(Text, Text)>()
  scan(edit pager, name, range, record => found.push((record.key, record.value)))
  found
}

// Each record's value, by its table and key.
type Model = Map<(Text, Text), Text>

fn model_rows(model: Model, name: Str) -> List<(Text, Text)> {
  var found = List<(Text, Text)>()
  for (owner, key), value in model {
    if owner == name { found.push((key, value)) }
  }

  found.sorted()
}

// Commits to both, and compares the store, opened afresh, with the model.
fn commit_and_compare(
  edit pager: Pager,
  edit model: Model,
  edits: [(Text, Text, Text?)],
  budget: Size,
) {
  var changes = List<Change>()
  for (name, key, value) in edits {
    changes.push(Change { table: name, key, value })
    if value is some(text) { model[(name, key)] = text } else { _ = model.swap_remove((name, key)) }
  }

  _ = commit(edit pager, changes, budget)
  var reader = reopened(pager)
  for name in ["a", "b"] {
    expected = model_rows(model, name)
    expect rows(edit reader, name) == expected
    expect rows(edit reader, name, KeyRange { from: "2", to: "5" })
      == expected.filter(row => "2" <= row.0 <= "5")
    expect reader.map.root.tables.has(name) == not expected.is_empty()
  }

  for (name, key, _) in edits { expect get(edit reader, name, key) == model.get((name, key)) }

  // The trees are sound, and each neighborhood is home to an unbroken run of one table's scan.
  for found in survey.survey(edit reader) {
    homes = reader.map.homes
    for run in found.pages.chunks_by(page => homes.home_of(page)) {
      expect homes.residents[homes.home_of(run[0])] == run
    }
  }
}

table Bulk       | size: Size {
  nothing        | 0
  part_of_a_page | 1500
  over_a_page    | 5000
}

type Digit = Int where 0 <= it <= 9
data Edit { is_first_table: Bool, key: Digit, key_bulk: Bulk, value: (Digit, Bulk)? }

test "tables agree with a plain map" (
  commits: List<(List<Edit>, Digit)>,
  placement: Placement,
  starts_uneven: Bool,
) {
  var pager = empty_store(placement), model: Model = Map()
  if starts_uneven {
    keys = List.filled_by(10, digit => "{digit}")
    uneven_tree.commit_table(edit pager, "a", keys.map(key => Record { key, value: "old" }))
    for key in keys { model[("a", key)] = "old" }
  }

  for (edits, budget) in commits {
    var texts = List<(Text, Text, Text?)>()
    for step in edits {
      name = if step.is_first_table { "a" } else { "b" }
      key = "{step.key}".repeat(1 + step.key_bulk.size)
      texts.push((name, key, step.value.map(((digit, bulk)) => "{digit}".repeat(bulk.size))))
    }

    commit_and_compare(edit pager, edit model, texts, budget)
  }
}

test "a deep tree grows and shrinks, and leaves no page behind" {
  var pager = empty_store(), model: Model = Map(), rng = random.new(each(1..4))
  for round in 0..40 {
    var edits = List<(Text, Text, Text?)>()
    for _ in 0..25 {
      key = "{rng.below(200)}".pad_end(900, '-')
      value: Text? = if rng.below(30) < round { none } else { "{round}".repeat(rng.below(600)) }
      edits.push(("a", key, value))
    }

    commit_and_compare(edit pager, edit model, edits, 4)
  }

  var deletions = List<(Text, Text, Text?)>()
  for (name, key), _ in model { deletions.push((name, key, none)) }
  commit_and_compare(edit pager, edit model, deletions, 4)
  expect pager.map.locations.entries.is_empty()
}

test "an update copies just its leaf, and one that changes nothing copies nothing" {
  var pager = empty_store()
  keys = List.filled_by(5000, i => i.zero_pad(20))
  _ = commit(edit pager, keys.map(key => Change { table: "a", key, value: "closed" }), 0)
  opening = Change { table: "a", key: keys[2500], value: "open" }
  expect commit(edit pager, [opening], 0).copies == 1
  expect commit(edit pager, [opening, Change { table: "a", key: "absent", value: none }], 0).copies
    == 0
}

// How many pages a `get` reads.
fn pages_to_get(edit pager: Pager, key: Str) -> Size {
  before = slots_read(pager)
  expect get(edit pager, "a", key) is not none
  slots_read(pager) - before
}

fn slots_read(pager: Pager) -> Size { disk_of(pager).slots_read.size }

fn put_all(edit pager: Pager, keys: [Text], value: Str?) {
  _ = commit(edit pager, keys.map(key => Change { table: "a", key, value }), 0)
}

test "long keys that are put from last to first take about a page each" {
  var pager = empty_store()
  for i in reverse 0..100 { put_all(edit pager, [i.zero_pad(3).pad_end(1400, 'k')], "v") }
  expect pager.map.locations.entries.size <= 200
}

test "a log that's thinned after each burst stays shallow" {
  var pager = empty_store()
  for day in 0..40 {
    keys = List.filled_by(40, i => "{day.zero_pad(2)}-{i.zero_pad(2)}".pad_end(200, 'k'))
    put_all(edit pager, keys, "v".repeat(3000))
    put_all(edit pager, keys[1..39], none)
  }

  expect pages_to_get(edit pager, "00-00".pad_end(200, 'k')) <= 4
}

test "a branch that's left with one leaf doesn't keep a neighborhood to itself" {
  var pager = empty_store()
  keys = List.filled_by(40, i => i.zero_pad(2).pad_end(200, 'k'))
  put_all(edit pager, keys, "v".repeat(3000))
  put_all(edit pager, keys[1..39], none)
  [.., branch, leaf] = survey.survey(edit pager)[0].pages else panic("the table has two leaves")
  expect pager.map.homes.home_of(branch) == pager.map.homes.home_of(leaf)
}

// The most branches that are above any leaf under a node.
fn height_of(edit pager: Pager, pages: [PageId]) -> Size {
  stored = StoredNode.read(edit pager, pages)
  :branch(children) = stored.decode() else return 0
  var highest: Size = 0
  for child in children { highest = max(highest, height_of(edit pager, child.pages)) }
  highest + 1
}

test "whatever is put and deleted, it takes twice the puts to add a level" (rounds: u8) {
  var pager = empty_store(), puts = 0
  key_sizes = sim.one_of([[700, 700], [1400, 1400], [5000, 5000], [8, 5000]])
  (burst, step) = (sim.one_of([1, 2, 12]), sim.one_of([-1, 1, 0]))
  for round in 0..rounds % 32 {
    // The rounds go backward, forward or anywhere.
    at = if step == 0 { Sim.below(1000) } else { 500 + step * round }
    keys = List.filled_by(burst, i => {
      "{at.zero_pad(3)}-{i.zero_pad(2)}".pad_end(sim.one_of(key_sizes), 'k')
    })

    put_all(edit pager, keys, "v".repeat(3000))
    put_all(edit pager, keys[1..].first_items(sim.one_of([0, max(burst - 2, 0), burst])), none)

    // A put makes two new leaves at most, and a level takes two nodes of the one below.
    puts += burst
    top = copy pager.map.root.tables["a"]
    expect 1 << height_of(edit pager, top) <= 2 * puts
  }
}

fn put(edit pager: Pager, key: Str, size: Size) -> Receipt {
  commit(edit pager, [Change { table: "a", key, value: "v".repeat(size) }], 0)
}

test "falling puts after a large value share a page, and leave that value unwritten" {
  var pager = empty_store()
  _ = put(edit pager, "diagram", 50_000)
  _ = put(edit pager, "event-9", 1)
  for i in reverse 0..9 { expect put(edit pager, "event-{i}", 1).copies <= 2 }
  expect pager.map.locations.entries.size == 15
}

test "a put about as large as the value before it rewrites that, as at a table's end" {
  var pager = empty_store()
  for (key, size) in [("a", 5000), ("z", 1)] { _ = put(edit pager, key, size) }
  expect put(edit pager, "b", 5000).copies == 5
}

// Puts a record of each size under a key that starts with "m", one to a commit. Returns how many
// pages that has read or written, and how many the store then has.
fn cost_of_puts(store: Pager, sizes: [Size], is_falling: Bool) -> (Size, Size) {
  var pager = reopened(store), work: Size = 0
  for i, size in sizes {
    (number, before) = (if is_falling { sizes.size - i } else { i }, slots_read(pager))
    work += put(edit pager, "m{number.zero_pad(4)}", size).copies
    work += slots_read(pager) - before
  }

  (work, pager.map.locations.entries.size)
}

test "after a value of over a page, falling puts cost at most twice what rising ones do" (
  _run: u8,
) {
  // The value may be anywhere in a tree of any shape.
  var pager = empty_store()
  (key_size, other_value) = (sim.one_of([2, 1400]), "v".repeat(sim.one_of([1, 3000, 9000])))
  others = List.filled_by(Sim.below(8), i => "{sim.one_of(["a", "z"])}{i}".pad_end(key_size, 'k'))
  large = "v".repeat(sim.one_of([4097, 9000, 20_000, 400_000]))
  records =
    others.map(key => Record { key, value: other_value }) + [Record { key: "d", value: large }]
  if Sim.below(2) == 0 {
    uneven_tree.commit_table(edit pager, "a", records.sorted_by(record => record.key))
  } else {
    _ = commit(
      edit pager,
      records.map(each => Change { table: "a", key: each.key, value: each.value }),
      0,
    )
  }

  mix: List<Size> = sim.one_of([[1, 1], [200, 200], [5000, 5000], [1, 5000]])
  sizes = List.filled_by(60, _ => sim.one_of(mix))
  (rising, falling) = (cost_of_puts(pager, sizes, false), cost_of_puts(pager, sizes, true))
  expect falling.0 <= 2 * rising.0 and falling.1 <= 2 * rising.1
}

test "tables agree with a plain map, wherever records fall among large ones" (rounds: u8) {
  var pager = empty_store(), model: Model = Map()
  key_size = sim.one_of([2, 1400])
  keys = List.filled_by(30, i => (10 + 2 * i).zero_pad(2).pad_end(key_size, 'k'))
  if Sim.below(2) == 0 {
    records = [3, 9, 10, 20, 27].map(i => (keys[i], "v".repeat(sim.one_of([1, 5000, 9000]))))
    uneven_tree.commit_table(edit pager, "a", records.map(each => Record {
      key: each.0,
      value: each.1,
    }))

    for (key, value) in records { model[("a", key)] = value }
  }

  for round in 0..rounds % 24 {
    edits: List<(Text, Text, Text?)> = List.filled_by(1 + Sim.below(5), _ => {
      size = sim.one_of([0, 1, 1, 1, 2000, 5000, 9000, 20_000])
      value: Text? = if size == 0 { none } else { "{round % 10}".repeat(size) }
      ("a", sim.one_of(keys), value)
    })

    commit_and_compare(edit pager, edit model, edits, 4)
  }
}
