// Runs a grid control center's workload through the real engine on simulated disks, once for each
// way of placing copies, and measures the scans.
import cli
import random
import unicode
import ./page_map { Layout, Placement }
import ./pager { Pager }
import ./simulated_disk { SimulatedDisk, Travel }
import ./tables { Change, KeyRange }

pub type Positive = Int where it >= 1
pub type Percent = Int where 0 <= it <= 100

pub data Workload {
  records: Positive = 20_000,  // records in each of three tables, at the start
  commits: Size = 1000,        // commits to run
  updates: Size = 20,          // scattered updates in each commit
  inserts: Percent = 1,        // the percentage of those that add a record
  storm: Size = 2000,          // adjacent records that every 25th commit also updates
  seed: Int = 1,               // the same seed gives the same workload
}

Workload is cli.Cli

const table_names: List<Text> = ["breakers", "lines", "transformers"]
const commits_per_storm = 25
const checkpoints = 4

pub table Policy | title: Str            | placement: Placement | has_budget: Bool {
  first_free     | "first-free"          | :first_free          | false
  no_moves       | "near-home, no moves" | :near_home           | false
  near_home      | "near-home"           | :near_home           | true
}

pub data Outcome {
  policy: Policy,
  scans: List<(Size, Travel)>,  // a scan of every table, after this many commits
  strays: Size,
  writes: Size,  // of pages, after the tables were loaded
  slots: Size,
}

data Update { table: Text, key: Text, value: Text }

fn reading(edit rng: random.Rng) -> Text {
  "kv={rng.between(110, 400)} amps={rng.below(2000)}".pad_end(100, '.')
}

fn key_of(number: Int) -> Text { "unit-{number.zero_pad(9)}" }

fn Workload.first_records(self, edit rng: random.Rng) -> List<Update> {
  var updates = List<Update>()
  for name in table_names {
    for number in 0..@records {
      updates.push(Update { table: name, key: key_of(number), value: reading(edit rng) })
    }
  }

  updates
}

fn Workload.updates_in(self, commit: Size, edit rng: random.Rng) -> List<Update> {
  var updates = List<Update>()
  for _ in 0..@updates {
    name = table_names[rng.below(table_names.size)]
    var key = key_of(rng.below(@records))
    if rng.below(100) < @inserts { key.add("-{commit}") }
    updates.push(Update { table: name, key, value: reading(edit rng) })
  }

  // A storm hits one region, and so uses up the spare slots of a few neighborhoods.
  if commit % commits_per_storm == 1 {
    name = table_names[rng.below(table_names.size)]
    count = min(@storm, @records)
    first = rng.below(@records - count + 1)
    for number in first..first + count {
      updates.push(Update { table: name, key: key_of(number), value: reading(edit rng) })
    }
  }

  updates
}

fn commit_updates(edit pager: Pager, updates: [Update], budget: Size) {
  changes =
    updates.map(update => Change { table: update.table, key: update.key, value: update.value })
  _ = tables.commit(edit pager, changes, budget)
}

pub fn disk_of(pager: Pager) -> read SimulatedDisk {
  :simulated(disk) = pager.device else panic("a simulation runs on a simulated disk")
  disk
}

fn scan_every_table(edit pager: Pager) -> Travel {
  var total = Travel { pages: 0, distance: 0, seeks: 0 }
  for name in table_names {
    earlier_reads = disk_of(pager).slots_read.size
    tables.scan(edit pager, name, KeyRange {}, _ => {})
    travel = Travel.over(disk_of(pager).slots_read[earlier_reads..], pager.map.root.layout.width)
    total.pages += travel.pages
    total.distance += travel.distance
    total.seeks += travel.seeks
  }

  total
}

// The policy takes the place of the layout's placement.
pub fn run(workload: Workload, layout: Layout, budget: Size, policy: Policy) -> Outcome {
  var pager =
    Pager.create(:simulated(SimulatedDisk {}), Layout { ..layout, placement: policy.placement })
  var rng = random.new(workload.seed)
  commit_updates(edit pager, workload.first_records(edit rng), 0)
  writes_to_load = disk_of(pager).writes

  var scans: List<(Size, Travel)> = [(0, scan_every_table(edit pager))]
  for commit in 1..=workload.commits {
    commit_updates(
      edit pager,
      workload.updates_in(commit, edit rng),
      if policy.has_budget { budget } else { 0 },
    )
    if commit % workload.commits.ceil_div(checkpoints) == 0 or commit == workload.commits {
      scans.push((commit, scan_every_table(edit pager)))
    }
  }

  disk = disk_of(pager)
  Outcome {
    policy,
    scans,
    strays: pager.map.strays().size,
    writes: disk.writes - writes_to_load,
    slots: disk.slots(:pages).size,
  }
}

pub fn Outcome.last_scan(self) -> Travel { @scans[@scans.size - 1].1 }

// A table with a column for each policy.
pub fn compare(workload: Workload, layout: Layout, budget: Size) -> Text {
  outcomes = Policy.all.map(policy => run(workload, layout, budget, policy))
  var rows: List<List<Text>> = [row("", outcomes, outcome => outcome.policy.title)]
  for at, (commits, _) in outcomes[0].scans {
    label = "scan distance after {commits.with_noun("commit", "commits")}"
    rows.push(row(label, outcomes, outcome => "{outcome.scans[at].1.distance}"))
  }

  rows.push(row("seeks in the last scan", outcomes, outcome => "{outcome.last_scan().seeks}"))
  rows.push(row("pages in the last scan", outcomes, outcome => "{outcome.last_scan().pages}"))
  rows.push(row("strays left", outcomes, outcome => if outcome.policy is :first_free {
    "-"
  } else {
    "{outcome.strays}"
  }))

  rows.push(row("pages written", outcomes, outcome => "{outcome.writes}"))
  rows.push(row("slots in the file", outcomes, outcome => "{outcome.slots}"))
  unicode.format_table(rows, [:left, :right, :right, :right])
}

fn row(label: Str, outcomes: [Outcome], cell: fn(Outcome) -> Text) -> List<Text> {
  var cells: List<Text> = [label]
  for outcome in outcomes { cells.push(cell(outcome)) }
  cells
}
