// Tests of commands that run at the same time, or whose store is replaced as they run.
import io
import sim
import server/scenarios { CommandResult, check_concurrent, run_command }
import ./commands { files_of, on_new_machine, output_of, with_store, write_files }

table Concurrent | arguments: Str {
  put            | "put grid breakers b3 open"
  delete         | "delete grid breakers b1"
  tidy           | "tidy grid"
  scan           | "scan grid breakers"
  get            | "get grid breakers b1"
  repack         | "repack grid"
  dry_run        | "repack grid --dry-run"
}

// Makes a store whose table `t` has enough branches for a scan to use all cores.
fn make_deep_store(name: Str, value: Str) {
  _ = output_of("init {name} --width 8 --spare 2")
  puts = List.filled_by(10, i => "put t {"{i}".repeat(1500)} {value.repeat(1500)}\n")
  _ = output_of("apply {name}", puts.join(""))
}

// Runs a command, and makes a change just before one of its file operations, each in turn.
fn run_while(arguments: Str, input: Str = "", change: concurrent fn()) -> CommandResult {
  operation = each(1..=most_operations)
  (result, changed) = sim.pause_at_file_operation(
    operation,
    1m,
    () => run_command(arguments, input: input),
    _ => change(),
  )

  if operation == most_operations { expect changed is none }  // So none was left out.
  if changed is none { change() }
  result
}

const most_operations = 160

fn swap_folders() {
  scenarios.main_host().run_function(() => {
    io.rename("grid", "retired")
    io.rename("backup", "grid")
  })
}

// Makes the stores `grid` and `backup`, and passes on what a scan of each prints.
fn with_backup(scene: fn([Text])) {
  on_new_machine(() => {
    make_deep_store("grid", "a")
    make_deep_store("backup", "b")
    scene([output_of("scan grid t"), output_of("scan backup t")])
  })
}

test "two commands at once act as if one ran after the other" (
  first: Concurrent,
  second: Concurrent,
) with scenarios {
  set_time_limit(120s)
  with_store(() => check_concurrent(first.arguments, second.arguments, reads: [
    "scan grid breakers",
  ]))
}

test "whenever a store's folder is replaced, a scan prints all of one store" with scenarios {
  with_backup(tables => {
    result = run_while("scan grid t", change: () => swap_folders())
    expect tables.any(lines => result == CommandResult { stdout: lines })
  })
}

test "whenever its files are replaced, a scan prints one store or says damaged" with scenarios {
  with_backup(tables => {
    result = run_while("scan grid t", change: () => write_files("grid", files_of("backup")))
    expect tables.any(lines => result == CommandResult { stdout: lines })
      or (result.exit_code == 4 and tables.any(lines => lines.starts_with(result.stdout)))
  })
}

test "whenever a store's folder is replaced, commits go to just one store" with scenarios {
  with_backup(tables => {
    // The second commit's root outgrows its file.
    changes = "put u k1 v\ncommit\nput u k2 v\nput {"n".repeat(5000)} k v\n"
    expect run_while("apply grid", changes, () => swap_folders()).exit_code == 0
    expect [output_of("scan retired t"), output_of("scan grid t")] == tables
    expect [output_of("scan retired u"), output_of("scan grid u")].sorted() == ["", "k1 v\nk2 v\n"]
  })
}
