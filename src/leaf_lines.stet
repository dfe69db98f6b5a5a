// Turns a leaf's page straight into the lines that a scan prints, without decoding its records.
import ./device { page_size }
import ./tables { KeyRange }

// Text is copied this many bytes at a time, so both buffers need as many to spare at their ends.
pub const slack = 64

// This is how std/bytes writes a leaf (`stet doc BYTES.binary`): the case, the number of records,
// their fields' names, and then each record's value and key.
const leaf_case: [u8] = [0xc1, 0x1d, 0xeb]
const field_names: [u8] = [2, 0x94, 0x91, 0x79, 0xa0]
const list_of_records = 160
const text = 64

// `page` has the slack after it. Writes the lines in `out`, and returns their size.
// Returns none if the page isn't a whole leaf. The caller has to check that the lines are UTF-8.
pub simd fn write_lines(page: [u8], range: KeyRange, edit out: [u8]) -> Size? {
  require page.size == page_size + slack, out.size == page_size + slack

  if not page.starts_with(leaf_case) { return none }
  (count, names_at) = try number_at(page, leaf_case.size, list_of_records)
  if not page[names_at..].starts_with(field_names) { return none }

  is_limited = not range.from.is_empty() or range.to is not none
  var at = names_at + field_names.size, end: Size = 0
  for _ in 0..count {
    (value_size, value_at) = try number_at(page, at, text)
    (key_size, key_at) = try number_at(page, value_at + value_size, text)
    at = key_at + key_size
    if at > page_size { return none }
    if is_limited and not range.has(page[key_at..at]) { continue }

    copy_roughly(page[key_at..], key_size, edit out[end..])
    end += key_size + 1
    out[end - 1] = ' '
    copy_roughly(page[value_at..], value_size, edit out[end..])
    end += value_size + 1
    out[end - 1] = '\n'
  }

  end
}

// Reads the count or the size that starts a value of this kind, and returns where the rest starts.
inline fn number_at(page: [u8], at: Size, kind: u8) -> (Size, Size)? {
  if at >= page_size { return none }
  first = page[at] -% kind
  if first < 24 { return (first, at + 1) }
  if first == 24 and page[at + 1] >= 24 { return (page[at + 1], at + 2) }
  if first == 25 and page[at + 2] > 0 { return (page.load_le16(at + 1), at + 3) }
  none
}

// Copies `size` bytes, and up to `slack` more.
inline fn copy_roughly(from: [u8], size: Size, edit to: [u8]) {
  for at in 0..size by slack { to[at..at + slack].copy_from(from[at..at + slack]) }
}
