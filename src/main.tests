// Tests of the commands' everyday work. The main_*.tests files have the rest.
import file_details
import server/scenarios { CommandResult, run_command, write_file }
import ./commands { file_names, on_new_machine, output_of, with_store, with_strays }

test "records are put, read, scanned and deleted" with scenarios {
  with_store(() => {
    expect output_of("put grid breakers b3 -12.5")
      == "commit 3: copies=1 spills=0 map_writes=1 moves=0 extra_writes=0\n"
    expect output_of("get grid breakers b1") == "open since noon\n"
    expect output_of("scan grid breakers") == "b1 open since noon\nb2 closed\nb3 -12.5\n"
    expect output_of("scan grid breakers --from b10 --to b2") == "b2 closed\n"
    expect output_of("scan grid lines") == ""
    _ = output_of("delete grid breakers b1")
    expect run_command("get grid breakers b1")
      == CommandResult { exit_code: 1, stderr: "shadow: no such record\n" }
  })
}

test "a mistaken command is refused, and changes nothing" with scenarios {
  with_store(() => {
    expect run_command("init grid").exit_code == 3
    expect run_command("put elsewhere breakers b1 open").exit_code == 3
    expect run_command("init new --width 4 --spare 4").exit_code == 2
    expect run_command("put grid breakers 'b 1' open").exit_code == 2
    expect run_command("put grid breakers b1 'two\nlines'").exit_code == 2
    expect run_command("tidy grid --budget -1").exit_code == 2
    expect output_of("scan grid breakers") == "b1 open since noon\nb2 closed\n"
  })
}

test "a store that nobody may write can be read" with scenarios {
  with_store(() => {
    scenarios.main_host().run_function(() => {
      for name in file_names { file_details.chmod("grid/{name}", 0o444) }
      file_details.chmod("grid", 0o555)
    })

    expect output_of("get grid breakers b2") == "closed\n"
    expect output_of("scan grid breakers") == "b1 open since noon\nb2 closed\n"
    expect run_command("put grid breakers b2 open").exit_code == 3
  })
}

test "a script makes its commits in turn, and none if a line is wrong" with scenarios {
  with_store(() => {
    changes = "put lines l1 live\ndelete breakers b1\ncommit\nput lines l1 dead\n"
    expect run_command("apply grid", input: changes + "put lines\n") == CommandResult {
      exit_code: 2,
      stderr: "shadow: line 5: expected put TABLE KEY VALUE, delete TABLE KEY or commit\n",
    }

    expect output_of("scan grid lines") == ""
    expect output_of("apply grid", changes).lines().map(line => line[..18])
      == ["commit 3: copies=2", "commit 4: copies=1"]
    expect output_of("scan grid lines") == "l1 dead\n"
    expect output_of("scan grid breakers") == "b2 closed\n"
  })
}

test "a script that's cut in a put or a delete makes none of its commits" with scenarios {
  on_new_machine(() => {
    _ = output_of("init grid --width 4 --spare 1")
    write_file("cut.txt", "put lines l7 400 kV\r\ndelete lines l7\r")
    expect run_command("apply grid", input: "put lines l6 275 kV\ncommit\nput lines l7 40")
      == CommandResult { exit_code: 2, stderr: "shadow: line 3: its line end is missing\n" }
    expect run_command("apply grid cut.txt")
      == CommandResult { exit_code: 2, stderr: "shadow: line 2: its line end is missing\n" }
    expect output_of("scan grid lines") == ""

    last_line = each("commit", "# the end", " ")
    expect output_of("apply grid", "put lines l7 400 kV\n{last_line}").starts_with("commit 1:")
    expect output_of("scan grid lines") == "l7 400 kV\n"
  })
}

test "a small record after a large value joins the next page, and leaves it unwritten"
    with scenarios {
  on_new_machine(() => {
    _ = output_of("init plant")
    changes = [
      "put log diagram {"x".repeat(5000)}\nput log event-9 open\n"
        + "put log zone-1 {"y".repeat(4050)}\nput log zone-2 {"z".repeat(4050)}\n",
      "put log event-8 closed\ndelete log zone-1\n",
      "put log event-7 tripped\ndelete log zone-2\n",
    ]
    expect output_of("apply plant", changes.join("commit\n") + "commit\n") == """
      commit 1: copies=6 spills=0 map_writes=1 moves=0 extra_writes=0
      commit 2: copies=2 spills=0 map_writes=1 moves=0 extra_writes=0
      commit 3: copies=2 spills=0 map_writes=1 moves=0 extra_writes=0

      """
    expect output_of("stats plant") == """
      table  records  pages  strays  distance  seeks
      log          4      4       0         3      0

      """
    expect output_of("scan plant log --from e") == "event-7 tripped\nevent-8 closed\nevent-9 open\n"
  })
}

test "mixed tables with long keys are loaded, and a rewrite spills to the nearest room"
    with scenarios {
  on_new_machine(() => {
    _ = output_of("init mill --width 4 --spare 1")
    var changes = ""
    for (letter, state) in [("a", "armed"), ("b", "tripped")] {
      for i in 1..=6 {
        changes.add("put readings u{i}{"0".repeat(1400)} {letter.repeat(1000)}\n")
        if i is 1 | 4 { changes.add("put alarms u{i} {state}\n") }
      }

      changes.add("commit\n")
    }

    expect output_of("apply mill --budget 0", changes) == """
      commit 1: copies=12 spills=0 map_writes=1 moves=0 extra_writes=0
      commit 2: copies=7 spills=2 map_writes=1 moves=0 extra_writes=0

      """
    refused = run_command("tidy mill --all --budget 1")
    expect (refused.exit_code, refused.stdout) == (2, "") and refused.stderr.contains("budget")
    expect output_of("show mill") == """
          0  .#..  alarms
          1  ###v  readings
          2  ..##  readings
          3  ..##  readings
          4  ..##  readings
          5  ^...

      """
  })
}

test "stats and show tell where the strays are, and what they cost a scan" with scenarios {
  with_strays(() => {
    expect output_of("show grid") == """
          0  .#.  breakers
          1  #.#  lines
          2  ..#  lines
          3  ..#  lines
          4  ^^.

      """
    expect output_of("stats grid") == """
      table     records  pages  strays  distance  seeks
      breakers        2      1       0         0      0
      lines           5      6       2        12      4

      """
  })
}

test "a first-free store takes a script with odd lines and keys, but no repack" with scenarios {
  on_new_machine(() => {
    expect output_of("init plain --width 4 --spare 1 --placement first-free") == ""
    changes = "# shift change\r\nput breakers b1 open\r\nput breakers b1 closed\nput breakers B2 \n"
      + "put breakers é9 held\topen\n\nput lines l1 live\ncommit\ndelete breakers absent\n"
    expect output_of("apply plain", changes) == """
      commit 1: copies=2 spills=0 map_writes=1 moves=0 extra_writes=0
      commit 2: copies=0 spills=0 map_writes=0 moves=0 extra_writes=0

      """
    expect output_of("delete plain lines l1")
      == "commit 3: copies=0 spills=0 map_writes=1 moves=0 extra_writes=0\n"
    for (command, code, word) in [("init plain", 3, "exists"), ("repack plain", 2, "first-free")] {
      refused = run_command(command)
      expect (Int(refused.exit_code), refused.stdout) == (code, "")
        and refused.stderr.contains(word)
    }

    expect output_of("scan plain breakers --to é9") == "B2 \nb1 closed\né9 held\topen\n"
    expect output_of("show plain") == "    0  #...\n"
  })
}

test "simulate with no commits reports just the load" with scenarios {
  on_new_machine(() => {
    expect output_of("simulate --records 1 --commits 0 --width 4 --spare 1") == """
                                     first-free  near-home, no moves  near-home
      scan distance after 0 commits           0                    0          0
      seeks in the last scan                  0                    0          0
      pages in the last scan                  3                    3          3
      strays left                             -                    0          0
      pages written                           0                    0          0
      slots in the file                       4                   12         12

      """
  })
}

test "simulate prints a column for each policy" with scenarios {
  on_new_machine(() => {
    expect output_of("simulate --records 1 --commits 1 --updates 0") == """
                                     first-free  near-home, no moves  near-home
      scan distance after 0 commits           0                    0          0
      scan distance after 1 commit            0                    0          0
      seeks in the last scan                  0                    0          0
      pages in the last scan                  3                    3          3
      strays left                             -                    0          0
      pages written                           2                    2          2
      slots in the file                      32                   96         96

      """
  })
}
