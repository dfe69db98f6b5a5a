// Changes as the command takes them, in words and lines.
import system
import ./tables { Change }

// A table's name or a record's key.
pub type Word = Text
  where is_word(it) and was_utf8(it), "must be one word of UTF-8, with no control characters"

pub type Value = Text
  where is_value(it) and was_utf8(it),
    "must be one line of UTF-8, with no control characters but tabs"

fn is_word(text: Str) -> Bool {
  not text.is_empty() and text.bytes.all(byte => byte != ' ' and not is_control(byte))
}

fn is_value(text: Str) -> Bool { text.bytes.all(byte => byte == '\t' or not is_control(byte)) }

// An argument's other bytes arrive escaped, and wouldn't read back as they were given.
fn was_utf8(argument: Str) -> Bool { system.raw_name_bytes(argument) == argument.bytes }

fn is_control(byte: u8) -> Bool { byte < ' ' or byte == 0x7f }

pub data BadLine { number: Size }

// Reads a script's lines into commits. A `commit` line ends one, and so does the end of the script
// if there are changes since the last.
pub fn parse(script: [u8]) -> List<List<Change>> {
  var commits = List<List<Change>>(), changes = List<Change>(), number: Size = 0
  for raw_line in script.split('\n') {
    number += 1
    line = raw_line.utf8()?.trim_suffix("\r") else fail BadLine { number }
    if line.is_blank() or line.starts_with("#") { continue }
    if line == "commit" {
      commits.push(replace(edit changes, []))
    } else {
      changes.push(parse_change(line) else fail BadLine { number })
    }
  }

  if not changes.is_empty() { commits.push(changes) }
  commits
}

fn parse_change(line: Str) -> Change? {
  (verb, operands) = line.cut(' ')
  (name, rest) = (try operands).cut(' ')
  (key, value) = (try rest).cut(' ')
  is_valid = if value is some(text) { verb == "put" and is_value(text) } else { verb == "delete" }
  if is_valid and is_word(name) and is_word(key) {
    Change { table: name, key, value }
  } else {
    none
  }
}
