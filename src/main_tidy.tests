// Tests of the command `tidy`, with and without `--all`.
import server/scenarios { CommandResult, check_concurrent, run_command, write_file }
import ./commands {
  files_of, on_new_machine, output_of, page_sized_puts, scans, with_strays, write_bare_root_store,
}

// Leaves four strays in the store `depot`. Two of them are in the home of the other two.
fn fill_depot() {
  changes = [
    "put breakers b17 {"open ".repeat(1680)}open\nput lines l40 {"live ".repeat(1680)}live\n",
    "put lines l40 {"dead ".repeat(1680)}dead\n",
    "put breakers b17 {"shut ".repeat(1680)}shut\n",
  ]
  expect output_of("apply depot --budget 0", changes.join("commit\n") + "commit\n") == """
    commit 1: copies=6 spills=0 map_writes=1 moves=0 extra_writes=0
    commit 2: copies=3 spills=2 map_writes=1 moves=0 extra_writes=0
    commit 3: copies=3 spills=2 map_writes=1 moves=0 extra_writes=0

    """
}

fn with_depot(scene: fn()) {
  on_new_machine(() => {
    _ = output_of("init depot --width 4 --spare 1")
    fill_depot()
    scene()
  })
}

const depot_scans: List<Text> = ["scan depot breakers", "scan depot lines"]

fn strays_in_depot() -> Int { output_of("show depot").count("^") }

test "tidy brings strays home and changes no record" with scenarios {
  with_strays(() => {
    before = output_of("scan grid lines")
    expect output_of("tidy grid --budget 0").ends_with("moves=0 extra_writes=0\n")
    expect output_of("tidy grid").ends_with("moves=2 extra_writes=3\n")
    expect output_of("tidy grid").ends_with("moves=0 extra_writes=0\n")
    expect output_of("scan grid lines") == before
  })
}

test "tidy --all commits until every stray is home, and not at all if they are" with scenarios {
  on_new_machine(() => {
    _ = output_of("init depot --width 4 --spare 1")
    expect output_of("tidy depot --all") == "moved=0\n"
    fill_depot()
    expect output_of("show depot") == "    0  ...#  breakers\n    1  ^^.#  lines\n    2  ^^..\n"
    expect output_of("tidy depot --all") == """
      commit 4: copies=0 spills=0 map_writes=0 moves=3 extra_writes=4
      commit 5: copies=0 spills=0 map_writes=0 moves=1 extra_writes=2
      moved=4

      """
    expect output_of("show depot") == "    0  ##.#  breakers\n    1  #.##  lines\n"
    settled = files_of("depot")
    expect output_of("tidy depot --all --budget {each(0, 1, 100)}") == "moved=0\n"
    expect files_of("depot") == settled
    expect output_of("tidy depot")
      == "commit 6: copies=0 spills=0 map_writes=0 moves=0 extra_writes=0\n"
  })
}

test "tidy --all makes no commit in a first-free store, or a bare-root one" with scenarios {
  on_new_machine(() => {
    _ = output_of("init plain --width 3 --spare 1 --placement first-free")
    for letter in ["a", "b"] { _ = output_of("apply plain", page_sized_puts(5, letter)) }
    write_bare_root_store()
    store = each("plain", "grid")
    expect output_of("tidy {store} --all") == "moved=0\n"
    expect output_of("tidy {store}").starts_with("commit 3:")
  })
}

test "tidy --all refuses a budget that can't move a stray, and a missing store" with scenarios {
  with_strays(() => {
    before = files_of("grid")
    expect run_command("tidy grid --all --budget {each(0, 1)}") == CommandResult {
      exit_code: 2,
      stderr: "shadow: --budget must be at least 2 to bring a stray home\n",
    }

    expect files_of("grid") == before
    missing = run_command("tidy elsewhere --all")
    expect (missing.exit_code, missing.stdout) == (3, "")
  })
}

test "whatever fails in tidy --all, no record changes, and the next carries on" with scenarios {
  set_time_limit(120s)
  with_depot(() => {
    before = depot_scans.map(scan => output_of(scan))
    result = simulate(() => run_command("tidy depot --all --budget 2"))
    if each(true, false) { scenarios.power_loss() }
    expect depot_scans.map(scan => output_of(scan)) == before

    // Each commit moves one stray. The next may be there too, if the fault came before its report.
    (reported, left) = (result.stdout.count("moves=1"), strays_in_depot())
    expect 4 - left == reported or (4 - left == reported + 1 and result.exit_code != 0)
    expect result.stdout.contains("moved=") == (result.exit_code == 0)
    if result.exit_code == 0 { expect left == 0 and result.stdout.ends_with("\nmoved=4\n") }

    // Until a writer opens the store, a late power cut may still undo that unreported commit.
    second = output_of("tidy depot --all")
    expect second.ends_with("moved={left}\n") or second.ends_with("moved={4 - reported}\n")

    // Even if it found nothing left to do, its success has to outlast the power.
    scenarios.power_loss()
    expect strays_in_depot() == 0 and depot_scans.map(scan => output_of(scan)) == before
  })
}

test "no other command gets in between the commits of tidy --all" with scenarios {
  set_time_limit(120s)
  other = each("tidy depot --all", "put depot lines l40 live", "show depot")
  with_depot(() => check_concurrent("tidy depot --all", other, reads: depot_scans + ["show depot"]))
}

test "tidy --all says if the map is damaged, and writes nothing" with scenarios {
  with_depot(() => {
    write_file("depot/map", "the map is lost\n")
    before = files_of("depot")
    expect run_command("tidy depot --all") == CommandResult {
      exit_code: 4,
      stderr: "shadow: the store is damaged at slot 2 of its map file\n",
    }

    expect files_of("depot") == before
  })
}

test "whatever fails while strays move, no record changes" with scenarios {
  with_strays(() => {
    before = scans.map(scan => output_of(scan))
    _ = simulate(() => run_command("tidy grid"))
    expect scans.map(scan => output_of(scan)) == before
    _ = output_of("tidy grid")
    scenarios.power_loss()
    expect scans.map(scan => output_of(scan)) == before
  })
}
