// `shadow`, the command that drives the store. README.md describes each subcommand.
import cli
import io
import ./applying { CheckedScript }
import ./device { Damaged, Device }
import ./doors { Read }
import ./page_map { Layout, Placement, Width }
import ./pager { Pager, Receipt }
import ./printing
import ./repacking { Refusal }
import ./script { BadLine, Value, Word }
import ./simulation { Workload }
import ./slot_file { SlotFile }
import ./store_files { StoreFiles }
import ./survey
import ./tables { Change, KeyRange }
import ./tidying { BudgetTooSmall, least_budget }

// Pages and roots are written only where the pager's claims cover them.
claim never uses Device.write except [Pager.commit]
claim never uses Device.resize except [Pager.commit]
claim never uses Device.switch_root except [Pager.commit, Pager.create]

// A page is read only by code that claims to have checked it.
claim never uses SlotFile.read except [Device.read]
claim never uses SlotFile.peek except [Device.peek]
claim never uses Device.read except [Device.read_page]
claim never uses Device.peek except [Device.peek_page, printing.print_records]

claim never uses files except [
  files.read,
  Disk.sync,
  Pager.create,
  Pager.commit,
  StoreFiles.create,
  StoreFiles.open_again,
  StoreFiles.open_to_read,
  StoreFiles.open_to_write,
]

// Keeps tables of records in the folder STORE, and keeps them fast to scan.
type Command =
  // make an empty store
  | init(store: cli.File, LayoutOptions, PlacementOption)
  // add or replace a record
  | put(store: cli.File, table: Word, key: Word, value: Value, CommitOptions)
  // remove a record, if it's there
  | delete(store: cli.File, table: Word, key: Word, CommitOptions)
  // run a script, from a file or standard input
  | apply(store: cli.File, script: cli.File?, CommitOptions)
  // commit nothing but moves that bring strays home
  | tidy(store: cli.File, TidyOptions, CommitOptions)
  // lay out a table, or all of them, as if freshly loaded
  | repack(store: cli.File, table: Word?, RepackOptions)
  // print a record's value
  | get(store: cli.File, table: Word, key: Word)
  // print a table's records in key order
  | scan(store: cli.File, table: Word, ScanOptions)
  // check every page, and print what each scan costs
  | stats(store: cli.File)
  // draw the slots: # at home, ^ and v strays, . free
  | show(store: cli.File)
  // compare the placements on a simulated disk
  | simulate(Workload, LayoutOptions, CommitOptions)

data LayoutOptions {
  width: Width = 32,  // slots in a neighborhood
  spare: Size = 4,    // how many of them are kept spare
} where 0 < spare < width, "--spare must be at least 1, and less than --width"

data PlacementOption {
  placement: Placement = :near_home,  // where copies go
}

data CommitOptions {
  budget: Size = 16,  // extra writes that a commit may spend on bringing strays home
}

data TidyOptions {
  all: Bool,  // keep committing until every stray is home
}

data RepackOptions {
  dry_run: Bool,  // print what a repack would, and write nothing
}

data ScanOptions {
  from: Word?,  // the lowest key to print
  to: Word?,    // the highest key to print
}

Command is cli.Cli
PlacementOption is cli.Cli { placement as "--placement" }
ScanOptions is cli.Cli { from as "--from KEY", to as "--to KEY" }

type NoSuchRecord {}

fn open_to_read(store: Path, kind: Read) -> Pager {
  Pager.open(:files(StoreFiles.open_to_read(store, kind)))
}

fn open_to_write(store: Path) -> Pager { Pager.open(:files(StoreFiles.open_to_write(store))) }

fn commit_changes(store: Path, changes: [Change], options: CommitOptions) {
  var pager = open_to_write(store)
  report(tables.commit(edit pager, changes, options.budget))
}

fn report(receipt: Receipt) {
  for slot in receipt.damaged {
    Log.line(
      "shadow: warning: the stray at slot {slot} of the pages file is damaged, and stays there"
    )
  }

  io.write_stdout("{describe(receipt)}\n")
}

fn describe(receipt: Receipt) -> Text {
  Receipt { commit, copies, spills, map_writes, moves, extra_writes, .. } = receipt
  "commit {commit}: copies={copies} spills={spills} map_writes={map_writes} "
    + "moves={moves} extra_writes={extra_writes}"
}

fn LayoutOptions.layout(self, placement: Placement) -> Layout {
  Layout { width: @width, spare: @spare, placement }
}

fn create(store: Path, layout: Layout) {
  _pager = Pager.create(:files(StoreFiles.create(store)), layout)
}

fn apply_script(store: Path, file: Path?, options: CommitOptions) {
  // It's all read before the store is locked, so it may come from a scan of the same store.
  checked = CheckedScript.read(file)
  var pager = open_to_write(store)
  checked.apply(edit pager, options.budget, report)
}

fn tidy_all(store: Path, options: CommitOptions) {
  var pager = open_to_write(store)
  moved = tidying.bring_all_home(edit pager, options.budget, report)
  io.write_stdout("moved={moved}\n")
}

fn repack(store: Path, name: Str?, options: RepackOptions) {
  claim if options.dry_run {
    StoreFiles.open_to_write never called and Pager.commit never called
  }

  // Nothing is committed until the plan has checked the tables, or printed until all is safe.
  claim before Pager.commit(_, _, _, _) { repacking.plan returned _ and not io.write_stdout called }

  var pager = if options.dry_run { open_to_read(store, :scan) } else { open_to_write(store) }
  plan = repacking.plan(edit pager, name)
  lines = plan.report(pager)
  if not options.dry_run { plan.carry_out(edit pager) }
  io.write_stdout(lines)
}

fn print_value(store: Path, name: Str, key: Str) {
  var pager = open_to_read(store, :get)
  value = tables.get(edit pager, name, key) else fail NoSuchRecord {}
  io.write_stdout("{value}\n")
}

fn print_records(store: Path, name: Str, options: ScanOptions) {
  range = KeyRange { from: options.from else "", to: options.to }
  printing.print_records(open_to_read(store, :scan), name, range)
}

fn print_survey(store: Path, format: fn(Pager, [survey.TableSurvey]) -> Text) {
  var pager = open_to_read(store, :scan)
  surveys = survey.survey(edit pager)
  io.with_stdout(add => add(format(pager, surveys)))
}

fn run(command: Command) {
  match command {
    :init(store, options, chosen) => create(store.path(), options.layout(chosen.placement))
    :put(store, name, key, value, options) =>
      commit_changes(store.path(), [Change { table: name, key, value }], options)
    :delete(store, name, key, options) =>
      commit_changes(store.path(), [Change { table: name, key, value: none }], options)
    :apply(store, file, options) => apply_script(store.path(), file?.path(), options)
    :tidy(store, tidy, options) if tidy.all => tidy_all(store.path(), options)
    :tidy(store, _, options) => commit_changes(store.path(), [], options)
    :repack(store, name, options) => repack(store.path(), name, options)
    :get(store, name, key) => print_value(store.path(), name, key)
    :scan(store, name, options) => print_records(store.path(), name, options)
    :stats(store) => print_survey(store.path(), survey.statistics)
    :show(store) => print_survey(store.path(), survey.picture)
    :simulate(workload, options, commit) => {
      report = simulation.compare(workload, options.layout(:near_home), commit.budget)
      io.with_stdout(add => add(report))
    }
  }
}

pub fn main() -> u8 {
  command = cli.read<Command>("shadow") catch e { return cli.report(e) }
  run(command) catch failure {
    return match failure {
      NoSuchRecord(_) => io.report(1, "shadow: no such record")
      Refusal(:no_such_table) => io.report(1, "shadow: no such table")
      Refusal(:no_homes) => io.report(2, "shadow: a first-free store has no homes to repack")
      BudgetTooSmall(_) =>
        io.report(2, "shadow: --budget must be at least {least_budget} to bring a stray home")
      BadLine(e) => io.report(2, "shadow: line {e.number}: {e.problem.message}")
      io.Error(e) => io.report(3, "shadow: {e}")
      Damaged(e) => io.report(4, "shadow: {e}")
    }
  }

  0
}
