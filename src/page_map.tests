import ./simulated_disk { SimulatedDisk }

// Each section holds two of these neighborhoods.
const layout = Layout { width: 64, spare: 4, placement: :near_home }

fn sample_map() -> PageMap {
  var map = PageMap { root: Root { layout }, homes: Homes(60) }
  for (page, home, slot) in [(7, 0, 1), (3, 0, 64), (5, 1, 65), (4, 3, 0)] {
    map.homes.restore(page, home)
    map.relocate(page, Location { slot, checksum: u32(page) })
  }

  map
}

test "a map that's saved loads the same" {
  var map = sample_map(), disk = Device.simulated(SimulatedDisk {})
  disk.resize(:map, 2)
  for section in 0..2 {
    map.root.sections.push(disk.write_page(:map, 1 - section, map.encode_section(section)))
  }

  disk.switch_root(map.root.encode())
  var loaded = PageMap.open(disk)
  loaded.read_whole(edit disk)
  expect (loaded.root, loaded.homes, loaded.away) == (map.root, map.homes, map.away)
  expect Map.of_pairs(loaded.locations.entries) == Map.of_pairs(map.locations.entries)
}

test "a section has its homes' pages, in the order that a scan reads them" {
  expect sample_map().entries_of(0).map(entry => (entry.page, entry.home, entry.slot))
    == [(7, 0, 1), (3, 0, 64), (5, 1, 65)]
  expect sample_map().entries_of(1) == [Entry { page: 4, home: 3, slot: 0, checksum: 4 }]
  expect sample_map().entries_of(2) == []
}

test "the strays are the pages outside their homes" {
  expect sample_map().strays() == [
    Stray { page: 3, slot: 64, home: 0, section: 0 },
    Stray { page: 4, slot: 0, home: 3, section: 1 },
  ]
}

type Flaw = wrong_section | listed_twice | stray_though_settled | home_past_the_end

test "a section that contradicts the root is damaged, though its checksum is right" {
  sound = Entry { page: 1, home: 0, slot: 5, checksum: 0 }
  flawed = match each(Flaw.all) {
    :wrong_section => Entry { ..sound, page: 2, home: 2, slot: 128 }
    :listed_twice => Entry { ..sound, slot: 6 }
    :stray_though_settled => Entry { ..sound, page: 2, slot: 64 }
    :home_past_the_end => Entry { ..sound, page: 2, home: 1, slot: 64 }
  }

  var disk = Device.simulated(SimulatedDisk {})
  disk.resize(:map, 1)
  location = disk.write_page(:map, 0, section_page.encode([sound, flawed]))
  settled_homes: Size? = if flawed.home == 2 { none } else { 1 }
  var map = PageMap.unread(Root { layout, sections: [location], settled_homes })
  expect map.read_whole(edit disk) fails Damaged.slot(:map, 0)
  expect map.locations.entries.is_empty()
}
