// shadow STORE COMMAND
//
// The command that drives the store. README.md describes each subcommand.
import cli
import io
import ./device { Damaged, Device }
import ./page_map { Layout, Placement, Width }
import ./pager { Pager, Receipt }
import ./script { BadLine, Value, Word }
import ./store_files { StoreFiles }
import ./survey
import ./tables { Change, KeyRange }

// Pages and roots are written only where the pager's claims cover them.
claim never uses Device.write except [Pager.commit]

claim never uses files except [
  files.read,
  Pager.create,
  Pager.commit,
  StoreFiles.create,
  StoreFiles.open_to_read,
  StoreFiles.open_to_write,
]

// Keeps tables of records in the folder STORE, and keeps them fast to scan.
data Options { store: cli.File, command: Command }

type Command =
  | init(LayoutOptions)  // make an empty store
  | put(table: Word, key: Word, value: Value, CommitOptions)  // add or replace a record
  | delete(table: Word, key: Word, CommitOptions)  // remove a record, if it's there
  | apply(script: cli.File?, CommitOptions)  // run a script, from a file or standard input
  | tidy(CommitOptions)  // commit nothing but moves that bring strays home
  | get(table: Word, key: Word)  // print a record's value
  | scan(table: Word, ScanOptions)  // print a table's records in key order
  | stats  // check every page, and print what each table costs to scan
  | show  // draw the slots: # at home, ^ and v strays, . free

data LayoutOptions {
  width: Width = 32,                  // slots in a neighborhood
  spare: Size = 4,                    // how many of them are kept spare
  placement: Placement = :near_home,  // where copies go
} where 0 < spare < width, "--spare must be at least 1, and less than --width"

data CommitOptions {
  budget: Size = 16,  // extra writes that a commit may spend on bringing strays home
}

data ScanOptions {
  from: Word?,  // the lowest key to print
  to: Word?,    // the highest key to print
}

Options is cli.Cli { store as "STORE", command as "COMMAND" }
LayoutOptions is cli.Cli { placement as "--placement" }
ScanOptions is cli.Cli { from as "--from KEY", to as "--to KEY" }

type NoSuchRecord {}

fn open_to_read(store: Path) -> Pager { Pager.open(:files(StoreFiles.open_to_read(store))) }

// Makes each commit in turn, and reports it once it's safe.
fn commit_each(store: Path, commits: [List<Change>], options: CommitOptions) {
  var pager = Pager.open(:files(StoreFiles.open_to_write(store)))
  for changes in commits {
    receipt = tables.commit(edit pager, changes, options.budget)
    io.write_stdout("{describe(receipt)}\n")
  }
}

fn describe(receipt: Receipt) -> Text {
  Receipt { commit, copies, spills, map_writes, moves, extra_writes } = receipt
  "commit {commit}: copies={copies} spills={spills} map_writes={map_writes} "
    + "moves={moves} extra_writes={extra_writes}"
}

fn run(store: Path, command: Command) {
  match command {
    :init(LayoutOptions { width, spare, placement }) => {
      _pager = Pager.create(:files(StoreFiles.create(store)), Layout { width, spare, placement })
    }
    :put(name, key, value, options) =>
      commit_each(store, [[Change { table: name, key, value }]], options)
    :delete(name, key, options) =>
      commit_each(store, [[Change { table: name, key, value: none }]], options)
    :apply(file, options) => {
      // It's all read before the store is locked, so it may come from a scan of the same store.
      var input = io.reader_or_stdin(file?.path())
      contents = input.read_all()
      commit_each(store, script.parse(contents), options)
    }
    :tidy(options) => commit_each(store, [[]], options)
    :get(name, key) => {
      var pager = open_to_read(store)
      value = tables.get(edit pager, name, key) else fail NoSuchRecord {}
      Console.print(value)
    }
    :scan(name, options) => {
      var pager = open_to_read(store)
      range = KeyRange { from: options.from else "", to: options.to }
      io.with_stdout(
        add => tables.scan(edit pager, name, range, record => add("{record.key} {record.value}\n"))
      )
    }
    :stats | :show => {
      var pager = open_to_read(store)
      surveys = survey.survey(edit pager)
      report = if command is :stats {
        survey.statistics(pager, surveys)
      } else {
        survey.picture(pager, surveys)
      }

      io.with_stdout(add => add(report))
    }
  }
}

fn main() -> u8 {
  options = cli.read<Options>("shadow") catch e { return cli.report(e) }
  run(options.store.path(), options.command) catch failure {
    return match failure {
      NoSuchRecord(_) => io.report(1, "shadow: no such record")
      BadLine(e) => io.report(
        2,
        "shadow: line {e.number}: expected put TABLE KEY VALUE, delete TABLE KEY or commit",
      )
      io.Error(e) => io.report(3, "shadow: {e}")
      Damaged(e) => io.report(4, "shadow: {e}")
    }
  }

  0
}
