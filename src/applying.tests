import io
import sim
import system { FakeDisk }
import ./script { BadLine }
import ./simulated_store { empty_store }
import ./simulation { disk_of }

with Fs, Disk, FileInfo, FileControl = FakeDisk.new()

// Applies a script in batches, and checks that it does just what applying it whole does.
fn compare_with_plain(text: Str, block_size: BlockSize) {
  Fs.files["script"] = copy text.bytes
  commits = script.parse(text) catch e {
    expect CheckedScript.read("script", block_size) fails BadLine {
      number: e.number,
      problem: e.problem,
    }

    return
  }

  var pager = empty_store(), plain = empty_store(), receipts = List<Receipt>()
  CheckedScript.read("script", block_size).apply(edit pager, 4, receipt => receipts.push(receipt))
  expect receipts == commits.map(changes => tables.commit(edit plain, changes, 4))
  expect disk_of(pager) == disk_of(plain)
}

test "a script does the same however it's cut up" (lines: u8) {
  var text = ""
  for _ in 0..lines % 40 {
    (key, value) = (Sim.below(9), "é".repeat(Sim.below(20)))
    text.add(sim.one_of([
      "put a {key} {value}",
      "put b {key} {value}",
      "delete a {key}",
      "commit",
      "#",
    ]))
    text.add(if Sim.below(100) == 0 { "\u{1b}\n" } else { sim.one_of(["\n", "\r\n", "\n\n"]) })
  }

  if Sim.below(2) == 0 { _ = text.pop() }
  compare_with_plain(text, sim.one_of([1, 2, 9]))
}

test "wherever a script is cut, it's refused or does what its whole lines do" (lines: u8) {
  var text = ""
  for _ in 0..=lines % 12 {
    key = sim.one_of(["1", "12", "é"])
    text.add(sim.one_of(["put a {key} 400 kΩ", "put a {key} ", "delete a {key}", "commit", "# a"]))
    text.add(sim.one_of(["\n", "\r\n"]))
  }

  block_size = sim.one_of([1, 2, 9])
  for size in 0..text.size {
    kept = text.bytes[..size]
    whole = kept[..(kept.find_last('\n') else -1) + 1]
    Fs.files["script"] = kept
    checked = CheckedScript.read("script", block_size) catch BadLine(e) {
      expect whole != kept and e.number == whole.count(byte => byte == '\n') + 1
      continue
    }

    var pager = empty_store(), plain = empty_store()
    checked.apply(edit pager, 0, _ => {})
    _ = tables.commit(edit plain, script.parse(whole).flatten(), 0)
    for key in ["1", "12", "é"] {
      expect tables.get(edit pager, "a", key) == tables.get(edit plain, "a", key)
    }
  }
}

test "nothing is applied that wasn't checked, if a long script changes meanwhile" {
  Fs.files["script"] = copy "put a k v\ncommit\n".repeat(20).bytes
  checked = CheckedScript.read("script", 1)
  if each(true, false) {
    Fs.files["script"][17 * 10 + 8] = 'w'
  } else {
    Fs.files["script"].truncate(17 * 10)
  }

  var pager = empty_store()
  expect checked.apply(edit pager, 0, _ => {}) fails io.Error { reason: :changed, .. }
  expect pager.map.root.commits == 10 and tables.get(edit pager, "a", "k") == "v"
}

test "a load makes the same store as a plain commit, and so does what's nearly one" (size: u8) {
  var text: Text = sim.one_of(["", "put old 1 v\ncommit\n"]), next: Size = 0
  names = ["é", "a", "c"]
  is_interleaved = Sim.below(2) == 0
  key_size = sim.one_of([4, 4, 1500, 3000])
  for i in 0..Int(size) {
    name = names[if is_interleaved { Sim.below(3) } else { 3 * i / size }]
    next += 1
    key = next.zero_pad(4).pad_end(key_size, 'k')
    text.add("put {name} {key} {"v".repeat(sim.one_of([0, 100, 700, 1058]))}")
    text.add(sim.one_of(["\n", "\n", "\r\n", "\n# a comment\n"]))
    if Sim.below(400) == 0 {
      text.add(sim.one_of([
        "put {name} {key} again\n",
        "delete {name} {key}\n",
        "put old 2 v\n",
        "put z 1 {"v".repeat(5000)}\n",
        "commit\n",
      ]))
    }
  }

  compare_with_plain(text + sim.one_of(["", "commit\nput a 1 v\n"]), sim.one_of([3, 64]))
}

test "only sorted puts to new tables are loaded" {
  puts = List.filled_by(600, i => "put t {i.zero_pad(3)} {"v".repeat(2100)}\n").join("")
  (last_line, is_load) =
    each(("", true), ("put t 599 v\n", false), ("delete t 600\n", false), ("put old k v\n", false))
  Fs.files["script"] = copy (puts + last_line).bytes
  var pager = empty_store()
  _ = tables.commit(edit pager, [tables.Change { table: "old", key: "k", value: "v" }], 0)
  expect loading.suits(pager, CheckedScript.read("script").outline.runs[0]) == is_load
  compare_with_plain(puts + last_line, 8192)
}

// Loads a script, and returns the most bytes of it that were read at once.
fn largest_read_to_load(text: Str, block_size: BlockSize) -> Size {
  Fs.files["script"] = copy text.bytes
  var pager = empty_store()
  checked = CheckedScript.read("script", block_size)
  expect loading.suits(pager, checked.outline.runs[0])
  checked.apply(edit pager, 0, _ => {})
  Disk.read_at.calls.map(call => if call.result is :ok(size) { Size(size) } else { 0 }).max() else 0
}

test "a small table's lines among a large one's don't make a load hold the script" {
  var text = ""
  for i in 0..5000 {
    text.add("put readings u{i.zero_pad(4)} {"0".repeat(100)}\n")
    if i % 1000 == 0 { text.add("put alarms u{i.zero_pad(4)} tripped\n") }
  }

  expect 0 < largest_read_to_load(text, 64) <= text.size / 8
}

test "a load reads a bounded part at a time, whatever is between a table's lines" (_run: u8) {
  // A table may have many lines or few, and blank lines or comments may come between them all.
  shares: List<Size> = List.filled_by(1 + Sim.below(4), _ => sim.one_of([1, 20, 500]))
  filler = sim.one_of(["", "\n".repeat(500), "# nothing to report\n".repeat(25)])
  var text = ""
  for i in 0..if filler.is_empty() { 3000 } else { 600 } {
    for number, share in shares {
      if i % share == 0 {
        text.add("put t{number} u{i.zero_pad(4)} {"v".repeat(50)}\n")
      }
    }

    text.add(
      if filler.is_empty() { "put readings u{i.zero_pad(4)} {"0".repeat(50)}\n" } else { filler }
    )
  }

  // That's a few chunks, however long the script is.
  block_size = sim.one_of([64, 200])
  expect 0 < largest_read_to_load(text, block_size) <= 4 * blocks_per_chunk * block_size
  compare_with_plain(text, block_size)
}
