import ./simulated_disk { SimulatedDisk }

// Each section holds two of these neighborhoods.
const layout = Layout { width: 64, spare: 4, placement: :near_home }

fn sample_map() -> PageMap {
  var map = PageMap { root: Root { layout }, homes: Homes(60) }
  for (page, home, slot) in [(7, 0, 1), (3, 0, 64), (5, 1, 65), (4, 3, 0)] {
    map.homes.restore(page, home)
    map.relocate(page, Location { slot, checksum: u32(page) })
  }

  map
}

test "a map that's saved loads the same" {
  var map = sample_map(), disk = Device.simulated(SimulatedDisk {})
  disk.resize(:map, 2)
  for section in 0..2 {
    map.root.sections.push(disk.write_page(:map, 1 - section, map.encode_section(section)))
  }

  disk.switch_root(map.root.encode())
  var loaded = PageMap.open(disk)
  loaded.read_whole(edit disk)
  expect (loaded.root, loaded.homes, loaded.away) == (map.root, map.homes, map.away)
  expect Map.of_pairs(loaded.locations.entries) == Map.of_pairs(map.locations.entries)
}

test "a section is written as std/bytes writes it" (pages: List<(u8, u8, u32)>, count: u8) {
  var map = PageMap { root: Root { layout }, homes: Homes(60) }, entries = List<Entry>()
  first_home = 2 * Int(count)
  for i in 0..if pages.is_empty() { 0 } else { Int(count) % 121 } {
    (page_bits, slot_bits, checksum) = pages[i % pages.size]
    entry = Entry {
      page: ((1 << (page_bits % 48)) - 1) * 128 + i,
      home: first_home + i / 60,
      slot: (1 << (slot_bits % 56)) - i % 2,
      checksum,
    }

    entries.push(entry)
  }

  map.add_entries(entries)
  expect map.encode_section(Int(count)) == bytes.encode(SavedSection { entries })
}

test "the strays are the pages outside their homes" {
  expect sample_map().strays() == [
    Stray { page: 3, slot: 64, home: 0, section: 0 },
    Stray { page: 4, slot: 0, home: 3, section: 1 },
  ]
}

test "the largest section fits in a page" {
  most = (1 << 56) - 1
  entry = Entry { page: most, home: most, slot: most, checksum: u32.max_value() }
  expect bytes.encode(SavedSection { entries: List.filled(section_capacity, entry) }).size
    <= device.page_size
}

test "a root that's changed or cut short anywhere is refused" {
  saved = Root { layout, commits: 9 }.encode()
  for at in 0..saved.size {
    var changed = copy saved
    changed[at] ^= 1
    expect Root.decode(changed) is none and Root.decode(saved[..at]) is none
  }
}
