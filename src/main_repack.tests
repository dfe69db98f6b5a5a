// Tests of the command `repack`.
import server/scenarios { CommandResult, read_file_bytes, run_command, write_file }
import ./commands {
  contents_of, files_of, on_new_machine, output_of, page_sized_puts, write_bare_root_store,
  write_files,
}

fn puts_of(name: Str, keys: [Text], value: Str) -> Text {
  keys.map(key => "put {name} {key} {value}\n").join("")
}

// In the store `yard`, `lines` has grown in the middle, `relays` has thinned and `spares` has gone.
fn with_yard(scene: fn()) {
  on_new_machine(() => {
    _ = output_of("init yard --width 4 --spare 1")
    spares = List.filled_by(6, i => "s{i + 1}")
    changes = [
      puts_of("lines", List.filled_by(12, i => "l{(10 * i + 10).zero_pad(3)}"), "x".repeat(1500)),
      "put meters m1 50 Hz\n",
      puts_of("relays", List.filled_by(8, i => "r0{i + 1}"), "y".repeat(1500)),
      puts_of("spares", spares, "z".repeat(1500)),
      "commit\n",
      puts_of("lines", List.filled_by(6, i => "l{(20 * i + 15).zero_pad(3)}"), "x".repeat(1500)),
      "commit\ncommit\n",
      [1, 3, 5, 7].map(i => "put relays r0{i} armed\ndelete relays r0{i + 1}\n").join(""),
      spares.map(key => "delete spares {key}\n").join(""),
      "commit\ncommit\n",
    ]
    _ = output_of("apply yard", changes.join(""))
    scene()
  })
}

// Makes a store whose repack has to go by another row, with a stray of `lines` in the way.
fn make_spilled_store(name: Str) {
  _ = output_of("init {name} --width 3 --spare 1")
  changes = page_sized_puts(3, "a") + "put relays r1 armed\ncommit\n" + page_sized_puts(3, "b")
  _ = output_of("apply {name}", changes)
}

fn records_in(store: Str) -> List<Text> {
  ["lines", "relays"].map(name => output_of("scan {store} {name}"))
}

fn layout_of(store: Str) -> (Text, Text, Int?) {
  (output_of("stats {store}"), output_of("show {store}"), read_file_bytes("{store}/pages")?.size)
}

// Passes on the repack for the store `grid`, and checks that the scene leaves that able to finish.
fn with_repack(scene: fn(Str)) {
  on_new_machine(() => {
    name = each("", "lines", "relays")
    for store in ["grid", "model"] { make_spilled_store(store) }
    _ = output_of("repack model {name}")
    scene("repack grid {name}")
    expect records_in("grid") == records_in("model")
    _ = output_of("stats grid")
    _ = output_of("repack grid {name}")
    scenarios.power_loss()
    expect layout_of("grid") == layout_of("model") and records_in("grid") == records_in("model")
  })
}

test "a table is repacked, and then the whole store" with scenarios {
  with_yard(() => {
    expect output_of("repack yard --dry-run") == """
      lines: pages=13->10 distance=152->13
      meters: pages=1->1 distance=0->0
      relays: pages=5->1 distance=11->0
      slots=44->24

      """
    expect output_of("repack yard lines") == "lines: pages=13->10 distance=152->13\nslots=44->40\n"
    expect output_of("show yard") == """
          0  ....
          1  ....
          2  ....
          3  #...  meters
          4  ##.#  relays
          5  ..##  relays
          6  ###.  lines
          7  ###.  lines
          8  ##..  lines
          9  ##..  lines

      """
    expect output_of("repack yard") == """
      lines: pages=10->10 distance=13->13
      meters: pages=1->1 distance=0->0
      relays: pages=5->1 distance=11->0
      slots=40->24

      """
    expect output_of("scan yard relays") == "r01 armed\nr03 armed\nr05 armed\nr07 armed\n"
    expect run_command("repack yard spares")
      == CommandResult { exit_code: 1, stderr: "shadow: no such table\n" }
  })
}

test "a dry run prints what the repack will, and neither it nor a repeat writes" with scenarios {
  with_yard(() => {
    command = each("repack yard", "repack yard lines", "repack yard meters", "repack yard relays")
    before = files_of("yard")
    predicted = output_of("{command} --dry-run")
    expect files_of("yard") == before
    expect output_of(command) == predicted
    after = files_of("yard")
    expect output_of(command) == output_of("{command} --dry-run") and files_of("yard") == after
  })
}

test "an empty store has nothing to repack, and a first-free one is refused" with scenarios {
  on_new_machine(() => {
    option = each("", "--dry-run")
    _ = output_of("init empty")
    expect output_of("repack empty {option}") == "slots=0->0\n"
    expect output_of("tidy empty").starts_with("commit 1:")
    _ = output_of("init plain --placement first-free")
    expect run_command("repack plain {option}") == CommandResult {
      exit_code: 2,
      stderr: "shadow: a first-free store has no homes to repack\n",
    }

    expect run_command("repack elsewhere {option}").exit_code == 3
    expect run_command("repack empty --budget 2 {option}").exit_code == 2
  })
}

test "a store from the bare-root release can be repacked" with scenarios {
  on_new_machine(() => {
    write_bare_root_store()
    predicted = output_of("repack grid --dry-run")
    expect read_file_bytes("grid/map.hints") is none
    expect output_of("repack grid") == predicted
    expect output_of("show grid") == "    0  #..  breakers\n"
    expect output_of("scan grid breakers") == "b1 open\nb2 closed\n"
  })
}

test "whichever block is damaged, a repack stops before it writes or leaves it be" with scenarios {
  with_yard(() => {
    (file, command) = (each("pages", "map"), each("repack yard", "repack yard relays"))
    sound = files_of("yard")
    lines = output_of("{command} --dry-run")
    contents = contents_of("yard/{file}")
    var stopped = 0
    for at in 9..contents.size by 4096 {
      write_files("yard", sound)
      var spoiled = copy contents
      spoiled[at] ^= 1
      write_file("yard/{file}", spoiled)
      (before, checked) = (files_of("yard"), run_command("stats yard"))
      is_needed = command == "repack yard" or run_command("scan yard relays").exit_code == 4
      predicted = run_command("{command} --dry-run")
      expect run_command(command) == predicted
      if checked.exit_code == 4 and is_needed {
        expect predicted == checked and files_of("yard") == before
        stopped += 1
      } else {
        expect predicted == CommandResult { stdout: lines }
        expect run_command("stats yard").stderr == checked.stderr
      }
    }

    expect stopped == if file == "map" { 1 } else if command == "repack yard" { 19 } else { 5 }
  })
}

test "whatever fails in a repack, no record changes, and the next one finishes it" with scenarios {
  set_time_limit(120s)
  with_repack(command => {
    predicted = output_of("{command} --dry-run")
    result = simulate(() => run_command(command))
    if result.exit_code == 0 {
      scenarios.power_loss()
      expect result.stdout == predicted and layout_of("grid") == layout_of("model")
    } else if result.exit_code == 3 {
      expect result.stdout == ""
    }
  })
}

test "wherever the disk fills up, a repack says so, and the next one finishes it" with scenarios {
  with_repack(command => {
    blocks = each(0..10)
    scenarios.main_host().edit_disk(disk => disk.free_bytes = 4096 * blocks)
    result = run_command(command)
    if result.exit_code != 0 or blocks == 0 {
      expect (result.exit_code, result.stdout) == (3, "") and result.stderr.contains("full")
    }

    expect records_in("grid") == records_in("model")
    scenarios.main_host().edit_disk(disk => disk.free_bytes = 1 << 30)
  })
}
