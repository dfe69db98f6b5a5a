// Tests of what commands do when a store's files are damaged.
import server/scenarios { CommandResult, read_file_bytes, run_command, write_file }
import ./commands {
  contents_of, file_names, on_new_machine, output_of, scans, with_store, with_strays,
}

// Follows README.md's example as far as `show`, and damages the stray in slot 14. Another is in 15.
fn with_damaged_stray(scene: fn()) {
  on_new_machine(() => {
    _ = output_of("init grid --width 8 --spare 2")
    _ = output_of("put grid breakers b17 'open since noon'")
    for (first, count, value) in [(1, 3000, "live at 400 kV"), (700, 801, "tripped")] {
      puts = List.filled_by(count, i => "put lines line-{(first + i).zero_pad(4)} {value}\n")
      _ = output_of("apply grid", puts.join(""))
    }

    var pages = contents_of("grid/pages")
    pages[14 * 4096 + 9] ^= 1
    write_file("grid/pages", pages)
    scene()
  })
}

fn warning_of(slot: Size) -> Text {
  "shadow: warning: the stray at slot {slot} of the pages file is damaged, and stays there\n"
}

type Damage = zeroed | flipped | cut_off | lost_write

test "a scan of a damaged store says so" with scenarios {
  with_store(() => {
    (file, message) = each(
      ("root", "the store is damaged: its root can't be read"),
      ("map", "the store is damaged at slot 1 of its map file"),
      ("pages", "the store is damaged at slot 1 of its pages file"),
    )
    var contents = contents_of("grid/{file}")
    for block in 1..if file == "root" { 5 } else { 2 } { contents[block * 4096 + 9] ^= 1 }
    write_file("grid/{file}", contents)
    expect run_command("scan grid breakers")
      == CommandResult { exit_code: 4, stderr: "shadow: {message}\n" }
  })
}

test "a bad byte at the start of the root does no harm, and a writer mends it" with scenarios {
  with_store(() => {
    sound = contents_of("grid/root")
    var root = copy sound
    root[3] ^= 1
    write_file("grid/root", root)
    expect output_of("get grid breakers b1") == "open since noon\n"
    expect output_of("apply grid", "") == ""
    expect read_file_bytes("grid/root") == sound
    expect output_of("put grid breakers b1 closed").starts_with("commit 3:")
  })
}

test "a root that's mostly zeroed is damaged, and doesn't give an earlier value" with scenarios {
  on_new_machine(() => {
    _ = output_of("init s")
    for value in ["v1", "v2", "v3"] { _ = output_of("put s breakers b17 {value}") }
    if each(true, false) { scenarios.power_loss() }
    var root = contents_of("s/root")
    root[each(0, 4096)..each(16_384, root.size)].fill(0)
    write_file("s/root", root)
    for command in ["get s breakers b17", "stats s", "tidy s"] {
      expect run_command(command) == CommandResult {
        exit_code: 4,
        stderr: "shadow: the store is damaged: its root can't be read\n",
      }
    }
  })
}

test "a damaged stray stays where it is, and the sound one goes home" with scenarios {
  with_damaged_stray(() => {
    expect run_command("put grid breakers b17 closed --budget {each(1, 2, 16)}") == CommandResult {
      stdout: "commit 4: copies=1 spills=0 map_writes=1 moves=1 extra_writes=1\n",
      stderr: warning_of(14),
    }

    expect run_command("tidy grid --budget 2") == CommandResult {
      stdout: "commit 5: copies=0 spills=0 map_writes=0 moves=0 extra_writes=0\n",
      stderr: warning_of(14),
    }

    // However many of its commits meet the page, a command warns once.
    result = run_command("apply grid", input: "commit\nput breakers b18 open\ncommit\ncommit\n")
    expect (result.exit_code, result.stdout.count("\n"), result.stderr) == (0, 3, warning_of(14))

    deletes = List.filled_by(3000, i => "delete lines line-{(i + 1).zero_pad(4)}\n")
    write_file("deletes", deletes.join(""))
    for command in ["scan grid lines", "apply grid deletes", "stats grid", "show grid"] {
      refused = run_command(command)
      expect (refused.exit_code, refused.stderr)
        == (4, "shadow: the store is damaged at slot 14 of its pages file\n")
    }
  })
}

test "tidy --all brings the sound stray home, and then fails for the damaged one" with scenarios {
  with_damaged_stray(() => {
    stderr = warning_of(14) + "shadow: the store is damaged at slot 14 of its pages file\n"
    for stdout in [
      "commit 4: copies=0 spills=0 map_writes=0 moves=1 extra_writes=2\n",
      "commit 5: copies=0 spills=0 map_writes=0 moves=0 extra_writes=0\n",
    ] {
      expect run_command("tidy grid --all") == CommandResult { exit_code: 4, stdout, stderr }
    }
  })
}

test "a store that has lost all its pages still takes a new table" with scenarios {
  on_new_machine(() => {
    _ = output_of("init grid --width 4 --spare 1")
    changes = "put lines a {"x".repeat(2500)}\nput lines b {"y".repeat(2500)}\ncommit\n"
      + "put lines a live\nput lines b tripped\ncommit"
    expect output_of("apply grid", changes) == """
      commit 1: copies=3 spills=0 map_writes=1 moves=0 extra_writes=0
      commit 2: copies=2 spills=1 map_writes=1 moves=0 extra_writes=0

      """
    write_file("grid/pages", "every page is lost\n")
    expect run_command("put grid breakers b17 closed") == CommandResult {
      stdout: "commit 3: copies=1 spills=0 map_writes=1 moves=0 extra_writes=0\n",
      stderr: warning_of(4),
    }

    expect run_command("tidy grid") == CommandResult {
      stdout: "commit 4: copies=0 spills=0 map_writes=0 moves=0 extra_writes=0\n",
      stderr: warning_of(4),
    }

    expect output_of("get grid breakers b17") == "closed\n"
    refused = run_command("get grid lines b")
    expect (refused.exit_code, refused.stdout) == (4, "") and refused.stderr.contains("damaged")
  })
}

test "whichever block is damaged, a read gives what was committed or says so" with scenarios {
  with_strays(() => {
    name = "grid/{each(file_names)}"
    var earlier = contents_of(name)
    _ = output_of("apply grid", "put breakers b1 tripped\nput lines l3 dead\n")
    reads = scans + ["get grid breakers b1", "get grid lines l3"]
    committed = reads.map(command => output_of(command))
    sound = contents_of(name)
    earlier.grow_to(sound.size, 0)

    damage = each(Damage.all)
    for start in 0..sound.size by 4096 {
      var contents = copy sound
      end = min(start + 4096, sound.size)
      match damage {
        :zeroed => contents[start..end].fill(0)
        :flipped => contents[start + 9] ^= 1
        :cut_off => contents.truncate(start)
        :lost_write => contents[start..end].copy_from(earlier[start..end])
      }

      is_one_block = damage is not :cut_off or end == sound.size
      is_harmless = name == "grid/map.hints" or (name == "grid/root" and is_one_block)
      write_file(name, contents)
      for i, command in reads {
        result = run_command(command)
        if result.exit_code == 4 and not is_harmless {
          expect committed[i].starts_with(result.stdout) and result.stderr.contains("damaged")
        } else {
          expect result == CommandResult { exit_code: 0, stdout: committed[i] }
        }
      }
    }
  })
}
