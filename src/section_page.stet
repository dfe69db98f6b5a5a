// How a section of the page map is saved in a page. These are the bytes that std/bytes gives a
// SavedSection (`stet doc BYTES.binary`), written and read by hand for speed.
import bytes { Bytes }
import ./device { Location, page_size }
import ./page_ids { PageId }
import ./placement { Neighborhood, Slot }

pub data Entry { page: PageId, home: Neighborhood, slot: Slot, checksum: u32 }
data SavedSection { entries: List<Entry> }

SavedSection is Bytes { is_saved = true }

pub fn Entry.location(self) -> Location { Location { slot: @slot, checksum: @checksum } }

// A section has its one field's name, the number of entries, their fields' names, and then each
// one's home, slot, page and checksum. An empty one has a plain list, and no names.
const section_start: [u8] = [0x81, 0xab, 0xed]
const entry_fields: [u8] = [4, 0x46, 0x10, 0xe4, 0x37, 0x2b, 0x7b, 0x87, 0xab]
const empty_list = 96
const list_of_records = 160

// The top three bits of a number's first byte.
type Kind = u8 where it == 0 or it == list_of_records

spec fn size_of(number: Size) -> Int {
  claim 1 <= result <= 8

  for size in 1..8 {
    if number < 1 << (8 * size) { return size }
  }

  8
}

spec fn number_bytes(number: Size, kind: Kind) -> [u8] {
  opaque
  if number < 24 { return [u8(kind + number)] }
  [u8(kind + 23 + size_of(number))] + u64(number).le_bytes()[..size_of(number)]
}

spec fn entry_bytes(entry: Entry) -> [u8] {
  opaque
  number_bytes(entry.home, 0)
    + number_bytes(entry.slot, 0)
    + number_bytes(entry.page, 0)
    + number_bytes(entry.checksum, 0)
}

spec fn header_bytes(count: Size) -> [u8] {
  if count == 0 { return section_start + [empty_list] }
  section_start + number_bytes(count, list_of_records) + entry_fields
}

pub spec fn section_bytes(entries: List<Entry>) -> [u8] {
  opaque
  header_bytes(Size(entries.size)) + entries.flat_map(entry_bytes)
}

pub fn encode(entries: List<Entry>) -> List<u8> {
  claim result == section_bytes(entries)

  var out = List.filled(page_size, u8(0))
  var end = put_header(edit out, entries.size)
  for i, entry in entries {
    invariant out[..end] == header_bytes(entries.size) + entries[..i].flat_map(entry_bytes)

    end = put_entry(edit out, end, entry)
  }

  out.truncate(end)
  out
}

// Each of these returns where its bytes end, and may write zeros after that.
fn put_header(edit out: [u8], count: Size) -> Size {
  claim result <= out.size and out[..result] == header_bytes(count)

  out[..section_start.size].copy_from(section_start)
  if count == 0 {
    out[section_start.size] = empty_list
    return section_start.size + 1
  }

  end = put_number(edit out, section_start.size, count, list_of_records)
  out[end..end + entry_fields.size].copy_from(entry_fields)
  end + entry_fields.size
}

inline fn put_entry(edit out: [u8], at: Size, entry: Entry) -> Size {
  claim at <= result <= out.size and out[..result] == (old out)[..at] + entry_bytes(entry)

  var end = put_number(edit out, at, entry.home)
  end = put_number(edit out, end, entry.slot)
  end = put_number(edit out, end, entry.page)
  put_number(edit out, end, entry.checksum)
}

inline fn put_number(edit out: [u8], at: Size, number: Size, kind: Kind = 0) -> Size {
  claim at <= result <= out.size and out[..result] == (old out)[..at] + number_bytes(number, kind)

  if number < 24 {
    out[at] = kind + u8(number)
    return at + 1
  }

  size = (u64(number).bit_width() + 7) / 8
  out[at] = kind + 23 + u8(size)
  out.store_le64(at + 1, u64(number))
  at + 1 + size
}

// A section reads back as it was saved, whatever comes after it in its page.
pub fn decode(page: [u8]) -> List<Entry>? {
  claim every entries: List<Entry> {
    if page.starts_with(section_bytes(entries)) { result == entries }
  }

  if read_entries(page) is some(entries) { return entries }

  // std/bytes has other ways to write the same section, and has the last word.
  var at = 0
  saved = try bytes.try_decode_at<SavedSection>(page, edit at)
  saved.entries
}

fn read_entries(page: [u8]) -> List<Entry>? {
  claim every entries: List<Entry> {
    if page.starts_with(section_bytes(entries)) { result == entries }
  }

  (count, start) = try read_header(page)
  var found = List<Entry>(), at = start
  found.reserve(min(count, page.size / 4))
  for i in 0..count {
    invariant at <= page.size and found.size == i
    invariant every entries: List<Entry> {
      if page.starts_with(section_bytes(entries)) {
        count == entries.size
          and found == entries[..i]
          and page[at..].starts_with(entries[i..].flat_map(entry_bytes))
      }
    }

    (entry, end) = try read_entry(page, at)
    found.push(entry)
    at = end
  }

  found
}

// Each of these also returns where its bytes end.
fn read_header(page: [u8]) -> (Size, Size)? {
  claim if result is some((_, end)) { end <= page.size }
  claim every count: Size {
    if page.starts_with(header_bytes(count)) { is_read(result, count, header_bytes(count).size) }
  }

  if not page.starts_with(section_start) { return none }
  if page.get(section_start.size) == empty_list { return (0, section_start.size + 1) }
  (count, end) = try read_number(page, section_start.size, list_of_records)
  if not page[end..].starts_with(entry_fields) { return none }
  (count, end + entry_fields.size)
}

spec fn is_read<T: Exact + Equal>(found: (T, Size)?, value: T, end: Int) -> Bool {
  found is some((read_value, read_end)) and read_value == value and read_end == end
}

inline fn read_entry(page: [u8], at: Size) -> (Entry, Size)? {
  proved require at <= page.size
  claim if result is some((_, end)) { end <= page.size }
  claim every entry: Entry {
    if page[at..].starts_with(entry_bytes(entry)) {
      is_read(result, entry, at + entry_bytes(entry).size)
    }
  }

  (home, slot_at) = try read_number(page, at)
  (slot, id_at) = try read_number(page, slot_at)
  (id, checksum_at) = try read_number(page, id_at)
  (checksum, end) = try read_number(page, checksum_at)
  (Entry { page: id, home, slot, checksum: try u32.of(checksum) }, end)
}

inline fn read_number(page: [u8], at: Size, kind: Kind = 0) -> (Size, Size)? {
  proved require at <= page.size
  claim if result is some((_, end)) { end <= page.size }
  claim every number: Size {
    if page[at..].starts_with(number_bytes(number, kind)) {
      is_read(result, number, at + number_bytes(number, kind).size)
    }
  }

  first = Int((try page.get(at)) -% kind)
  if first < 24 { return (first, at + 1) }
  if first > 31 { return none }

  digits = try page.slice(at + 1, at + first - 22)
  var number: u64 = 0
  for i, digit in reverse digits {
    invariant number == little_endian(digits[i..])

    number = 256 * number + digit
  }

  (try Size.of(number), at + 1 + digits.size)
}
