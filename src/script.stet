// Changes as the command takes them, in words and lines.
import system

// A table's name or a record's key.
pub type Word = Text
  where is_word(it) and was_utf8(it), "must be one word of UTF-8, with no control characters"

pub type Value = Text
  where is_value(it) and was_utf8(it),
    "must be one line of UTF-8, with no control characters but tabs"

pub fn is_word(text: Str) -> Bool {
  not text.is_empty() and text.bytes.all(byte => byte != ' ' and not is_control(byte))
}

pub fn is_value(text: Str) -> Bool { text.bytes.all(byte => byte == '\t' or not is_control(byte)) }

// An argument's other bytes arrive escaped, and wouldn't read back as they were given.
fn was_utf8(argument: Str) -> Bool { system.raw_name_bytes(argument) == argument.bytes }

fn is_control(byte: u8) -> Bool { byte < ' ' or byte == 0x7f }
