import ./page_map { section_capacity }

test "a section is written as std/bytes writes it" (pages: List<(u8, u8, u32)>, count: u8) {
  var entries = List<Entry>()
  for i in 0..if pages.is_empty() { 0 } else { Int(count) % 129 } {
    (page_bits, slot_bits, checksum) = pages[i % pages.size]
    entries.push(Entry {
      page: ((1 << (page_bits % 48)) - 1) * 128 + i,
      home: 2 * Int(count) + i / 60,
      slot: (1 << (slot_bits % 56)) - i % 2,
      checksum,
    })
  }

  expect encode(entries) == bytes.encode(SavedSection { entries })
}

test "the largest section fits in a page" {
  most = (1 << 56) - 1
  largest = Entry { page: most, home: most, slot: most, checksum: u32.max_value() }
  entries = List.filled(section_capacity, largest)
  expect encode(entries).size <= page_size and decode(encode(entries)) == entries
}

const entry = Entry { page: 300, home: 1, slot: 70_000, checksum: 9 }

test "a section that's cut short is refused" {
  saved = encode(each([], [entry, entry]))
  for size in 0..saved.size { expect decode(saved[..size]) is none }
}

test "no page makes the reader panic" (count: u8, rest: List<u8>) {
  _ = decode(concat([section_start, [count], entry_fields, rest]))
  _ = decode(concat([section_start, [list_of_records + count % 32], rest]))
}
