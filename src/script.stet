// Changes as the command takes them, in words and lines.

// A table's name or a record's key.
pub type Word = Text where is_word(it), "must be one word, with no control characters"

pub type Value = Text where is_value(it), "must be one line, with no control characters but tabs"

pub fn is_word(text: Str) -> Bool {
  not text.is_empty() and text.bytes.all(byte => byte != ' ' and not is_control(byte))
}

pub fn is_value(text: Str) -> Bool { text.bytes.all(byte => byte == '\t' or not is_control(byte)) }

fn is_control(byte: u8) -> Bool { byte < ' ' or byte == 0x7f }
