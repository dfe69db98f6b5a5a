// Tests of commits that meet a kill, a power loss or a failing disk.
import server/scenarios { check_all_or_nothing, read_file_bytes, run_command }
import ./commands {
  on_new_machine, output_of, page_sized_puts, scans, with_store, with_strays, write_bare_root_store,
}

test "a store from the bare-root release opens, and whatever fails, takes a commit" with scenarios {
  on_new_machine(() => {
    write_bare_root_store()
    expect output_of("scan grid breakers") == "b1 open\nb2 closed\n"
    reported = simulate(() => run_command("put grid breakers b1 tripped")).exit_code == 0
    scenarios.power_loss()
    found = output_of("scan grid breakers")
    expect found == "b1 tripped\nb2 closed\n" or (not reported and found == "b1 open\nb2 closed\n")
    _ = output_of("put grid breakers b2 open")
    expect output_of("get grid breakers b2") == "open\n"
  })
}

test "whatever fails, a put is all there or not at all" with scenarios {
  with_store(() => check_all_or_nothing("put grid breakers b2 tripped", reads: [
    "scan grid breakers",
  ]))
}

test "whatever fails during init, running it again leaves a store that works" with scenarios {
  on_new_machine(() => {
    _ = simulate(() => run_command("init grid --width 2 --spare 1"))
    has_root = read_file_bytes("grid/root") is not none
    expect run_command("init grid --width 2 --spare 1").exit_code == if has_root { 3 } else { 0 }
    _ = output_of("put grid breakers b1 open")
    scenarios.power_loss()
    expect output_of("scan grid breakers") == "b1 open\n"
  })
}

test "whatever fails, a commit to two tables that grows the file is all or nothing" with scenarios {
  with_strays(() => {
    changes = page_sized_puts(8, "c") + "delete breakers b1\n"
    check_all_or_nothing("apply grid", input: changes, reads: scans, ignored_files: [
      "grid/map.hints",
    ])
  })
}

test "whatever fails in a run of commits, those that were reported are kept" with scenarios {
  with_strays(() => {
    letters = ["b", "c", "d", "e"]
    changes = letters[1..].map(letter => page_sized_puts(2, letter)).join("commit\n")
    reported = simulate(() => run_command("apply grid", input: changes)).stdout.count("\n")
    scenarios.power_loss()

    // The next commit may be there too, if the fault came just before its report.
    found = output_of("scan grid lines --to l1")
    expect letters[reported..].first_items(2)
      .any(letter => found == page_sized_puts(2, letter).replace("put lines ", ""))
  })
}
