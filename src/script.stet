// Changes as the command takes them, in words and lines.
import system
import ./node { Record }
import ./tables { Change }

// A table's name or a record's key.
pub type Word = Text
  where is_word(it) and was_utf8(it), "must be one word of UTF-8, with no control characters"

pub type Value = Text
  where is_value(it) and was_utf8(it),
    "must be one line of UTF-8, with no control characters but tabs"

fn is_word(text: Str) -> Bool {
  not text.is_empty() and text.bytes.all(byte => byte != ' ' and not is_control(byte))
}

fn is_value(text: Str) -> Bool { text.bytes.all(byte => byte == '\t' or not is_control(byte)) }

// An argument's other bytes arrive escaped, and wouldn't read back as they were given.
fn was_utf8(argument: Str) -> Bool { system.raw_name_bytes(argument) == argument.bytes }

fn is_control(byte: u8) -> Bool { byte < ' ' or byte == 0x7f }

pub data BadLine { number: Size, problem: Problem }

pub table Problem | message: LogLine {
  malformed       | "expected put TABLE KEY VALUE, delete TABLE KEY or commit"
  cut_short       | "its line end is missing"
}

pub type Line = change(Change) | commit | nothing

// Reads a script's lines into commits. A `commit` line ends one, and so does the end of the script
// if there are changes since the last.
pub fn parse(script: [u8]) -> List<List<Change>> {
  var commits = List<List<Change>>(), changes = List<Change>()
  var lines = Lines(script)
  while lines.next() is some(line) {
    match line {
      :change(change) => changes.push(change)
      :commit => commits.push(changes.take())
      :nothing => {}
    }
  }

  if not changes.is_empty() { commits.push(changes) }
  commits
}

pub type Lines {
  text: Str,      // up to the first line that isn't UTF-8
  invalid: [u8],  // from that line on
  pub readonly at: Size = 0,
  pub readonly count: Size = 0,  // of those that have been returned
}

pub fn Lines.new(script: [u8]) -> Lines {
  if script.utf8() is some(text) { return Lines { text, invalid: [] } }
  valid = script[..script.find_invalid_utf8() else 0]
  whole = if valid.find_last('\n') is some(last) { valid[..last + 1] } else { [] }
  text = whole.utf8() else panic("these bytes are before the invalid ones")
  Lines { text, invalid: script[whole.size..] }
}

const controls = ascii_set_where(is_control)

pub inline fn Lines.next(edit self) -> Line? {
  // A change comes from one whole line, with its line feed.
  claim if succeeds and result is some(:change(_)) { is_one_line(@text.bytes[old @at..@at]) }

  rest = @text[@at..]
  if rest.is_empty() {
    if @invalid.is_empty() { return none }
    fail @refusal(@invalid)
  }

  // Most lines are puts whose first control character is the one that ends them.
  size = rest.bytes.find_in_or_end(controls)
  if rest.get(size) == '\n' and plain_put(rest[..size]) is some(change) {
    (@at, @count) = (@at + size + 1, @count + 1)
    return :change(change)
  }

  (text, after) = rest.cut('\n')
  line = parse_line(text) else fail @refusal(rest)
  if line is :change(_) and after is none { fail @refusal(rest) }
  (@at, @count) = (@at + min(text.size + 1, rest.size), @count + 1)
  line
}

// Says what's wrong with the line that `rest` starts with. A cut may fall anywhere in a change,
// even in its first word or inside a character.
fn Lines.refusal(self, rest: [u8]) -> BadLine {
  is_change =
    ["put ", "delete "].any(verb => rest.starts_with(verb) or verb.bytes.starts_with(rest))
  is_cut_short = is_change and not rest.has('\n')
  BadLine { number: @count + 1, problem: if is_cut_short { :cut_short } else { :malformed } }
}

spec fn is_one_line(bytes: [u8]) -> Bool {
  bytes.last() == '\n' and every i in 0..bytes.size - 1 { bytes[i] != '\n' }
}

// Returns the next record that's put in a table, and where its line starts.
pub inline fn Lines.next_record(edit self, name: Str) -> (Record, Size)? {
  from self

  loop {
    start = @at
    if (try @next()) is :change(change) and change.table == name and change.value is some(value) {
      return (Record { key: change.key, value }, start)
    }
  }
}

// The line has no control characters.
inline fn plain_put(line: Str) -> Change? {
  (name, rest) = (try line.strip_prefix("put ")).cut(' ')
  (key, value) = (try rest).cut(' ')
  if name.is_empty() or key.is_empty() or value is none { return none }
  Change { table: name, key, value }
}

fn parse_line(text: Str) -> Line? {
  line = text.trim_suffix("\r")
  if line.is_blank() or line.starts_with("#") { return :nothing }
  if line == "commit" { :commit } else { :change(try parse_change(line)) }
}

fn parse_change(line: Str) -> Change? {
  (verb, operands) = line.cut(' ')
  (name, rest) = (try operands).cut(' ')
  (key, value) = (try rest).cut(' ')
  is_valid = if value is some(text) { verb == "put" and is_value(text) } else { verb == "delete" }
  if is_valid and is_word(name) and is_word(key) {
    Change { table: name, key, value }
  } else {
    none
  }
}
