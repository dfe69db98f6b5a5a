// Runs the real main on a simulated machine, for the tests of whole commands.
import codec
import server/scenarios { run_command, read_file_bytes, write_file }
import ./main

pub fn on_new_machine(scene: fn()) { scenarios.run(main.main, autostart: false, scene) }

// Runs a command that has to succeed, and returns what it prints.
pub fn output_of(arguments: Str, input: Str = "") -> Text {
  result = run_command(arguments, input: input)
  expect (result.exit_code, result.stderr) == (0, "")
  result.stdout
}

pub const file_names: List<Text> = ["root", "pages", "map", "map.hints"]

pub fn contents_of(path: Str) -> List<u8> {
  read_file_bytes(path) else panic("a store has this file")
}

pub fn files_of(store: Str) -> List<List<u8>> {
  file_names.map(name => contents_of("{store}/{name}"))
}

// Takes what `files_of` has returned.
pub fn write_files(store: Str, files: [List<u8>]) {
  for i, name in file_names { write_file("{store}/{name}", files[i]) }
}

// Runs a test's commands on a machine that has a small store in the folder `grid`.
pub fn with_store(scene: fn()) {
  on_new_machine(() => {
    _ = output_of("init grid --width 3 --spare 1")
    _ = output_of("put grid breakers b2 closed")
    _ = output_of("put grid breakers b1 'open since noon'")
    scene()
  })
}

// A script that fills a page with each of the first `count` records of the table `lines`.
pub fn page_sized_puts(count: Size, letter: Str) -> Text {
  List.filled_by(count, i => "put lines l{i} {letter.repeat(3000)}\n").join("")
}

// Rewrites more pages at once than there are spare slots for.
pub fn with_strays(scene: fn()) {
  with_store(() => {
    _ = output_of("apply grid", page_sized_puts(5, "a"))
    expect output_of("apply grid", page_sized_puts(5, "b")).contains("spills=2")
    scene()
  })
}

pub const scans: List<Text> = ["scan grid breakers", "scan grid lines"]

// These are the files that the bare-root release left after `init grid --width 3 --spare 1` and two
// puts.
pub fn write_bare_root_store() {
  pages = [
    "c11deba102949179a046636c6f736564426232",
    "c11deba202949179a0446f70656e42623146636c6f736564426232",
    "",
  ]
  map = ["81abeda1044610e4372b7b87ab0000001b77a00f8c", "81abeda1044610e4372b7b87ab0001001b5bd779ae"]
  root = "8176184e85441e4d2fda543eb656de026248627265616b657273410001834f3abd4a98fb01c0adfc03620082"
    + "e43787ab011b7dfe8919"
  write_file("grid/pages", from_hex(pages.map(page => page.pad_end(8192, '0')).join("")))
  write_file("grid/map", from_hex(map.map(page => page.pad_end(8192, '0')).join("")))
  write_file("grid/root", from_hex(root))
}

fn from_hex(digits: Str) -> List<u8> { codec.from_hex(digits) else panic("these are hex digits") }
