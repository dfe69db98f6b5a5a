// Turns a leaf's page straight into the lines that a scan prints, without decoding its records.
import ./device { page_size }
import ./node { field_names, leaf_case, list_of_records, text_kind }
import ./tables { KeyRange }

// Text is copied this many bytes at a time, so both buffers need as many to spare at their ends.
pub const slack = 64

spec fn byte_of(leaf: [u8], at: Int) -> Int { leaf.get(at) else 0 }

// Where a count or a size ends, and what it is.
spec fn after_number(leaf: [u8], at: Int) -> Int { at + 1 + max(byte_of(leaf, at) % 32 - 23, 0) }

spec fn number(leaf: [u8], at: Int) -> Int {
  match byte_of(leaf, at) % 32 {
    24 => byte_of(leaf, at + 1)
    25 => byte_of(leaf, at + 1) + 256 * byte_of(leaf, at + 2)
    else => byte_of(leaf, at) % 32
  }
}

spec fn after_text(leaf: [u8], at: Int) -> Int { after_number(leaf, at) + number(leaf, at) }

spec fn text_at(leaf: [u8], at: Int) -> [u8] {
  (start, end) = (after_number(leaf, at), after_text(leaf, at))
  if 0 <= start <= end <= leaf.size { leaf[start..end] } else { [] }
}

spec fn record_start(leaf: [u8], record: Int) -> Int {
  if record <= 0 { return after_number(leaf, leaf_case.size) + field_names.size }
  after_text(leaf, after_text(leaf, record_start(leaf, record - 1)))
}

spec fn line_at(leaf: [u8], at: Int, range: KeyRange) -> [u8] {
  (value, key) = (text_at(leaf, at), text_at(leaf, after_text(leaf, at)))
  is_after_end = range.to is some(last) and last.bytes.less(key)
  if key.less(range.from) or is_after_end { [] } else { key + [' '] + value + ['\n'] }
}

spec fn first_lines(leaf: [u8], range: KeyRange, count: Int) -> [u8] {
  if count <= 0 { return [] }
  first_lines(leaf, range, count - 1) + line_at(leaf, record_start(leaf, count - 1), range)
}

// A line for each of a leaf's records that's in the range, in order.
pub spec fn lines_of(leaf: [u8], range: KeyRange) -> [u8] {
  opaque
  first_lines(leaf, range, number(leaf, leaf_case.size))
}

// `page` has the slack after it. Writes the lines in `out`, and returns their size.
// Returns none if the page isn't a whole leaf. The caller has to check that the lines are UTF-8.
pub simd fn write_lines(page: [u8], range: KeyRange, edit out: [u8]) -> Size? {
  require page.size == page_size + slack, out.size == page_size + slack

  // Nothing from the slack, which no checksum covers, gets into the lines.
  claim if result is some(size) {
    size <= out.size and out[..size] == lines_of(page[..page_size], range)
  }

  spec leaf = page[..page_size]
  if not page.starts_with(leaf_case) { return none }
  (count, names_at) = try number_at(page, leaf_case.size, list_of_records)
  if not page[names_at..].starts_with(field_names) { return none }

  is_limited = not range.from.is_empty() or range.to is not none
  var at = names_at + field_names.size, end: Size = 0
  for done in 0..count {
    invariant end <= at and (done == 0 or at <= page_size)
    invariant if at <= page_size {
      at == record_start(leaf, done) and count == number(leaf, leaf_case.size)
    }

    invariant end <= out.size and out[..end] == first_lines(leaf, range, done)

    (value_size, value_at) = try number_at(page, at, text_kind)
    (key_size, key_at) = try number_at(page, value_at + value_size, text_kind)
    at = key_at + key_size
    if at > page_size { return none }
    if is_limited and not range.has(page[key_at..at]) { continue }

    copy_roughly(page[key_at..], key_size, edit out[end..])
    end += key_size + 1
    out[end - 1] = ' '
    copy_roughly(page[value_at..], value_size, edit out[end..])
    end += value_size + 1
    out[end - 1] = '\n'
  }

  end
}

// Reads the count or the size that starts a value of this kind, and returns where the rest starts.
inline fn number_at(page: [u8], at: Size, kind: u8) -> (Size, Size)? {
  proved require kind % 32 == 0 and kind <= 224 and page.size > page_size
  claim if result is some((value, end)) {
    at < end <= at + 3
      and if end <= page_size {
        value == number(page[..page_size], at) and end == after_number(page[..page_size], at)
      }
  }

  if at >= page_size { return none }
  first = page[at] -% kind
  if first < 24 { return (first, at + 1) }
  if first == 24 and page[at + 1] >= 24 { return (page[at + 1], at + 2) }
  if first == 25 and page[at + 2] > 0 { return (page.load_le16(at + 1), at + 3) }
  none
}

// Copies `size` bytes, and up to `slack` more.
inline fn copy_roughly(from: [u8], size: Size, edit to: [u8]) {
  claim size <= to.size and size <= from.size and to[..size] == from[..size]

  for at in 0..size by slack { to[at..at + slack].copy_from(from[at..at + slack]) }
}
