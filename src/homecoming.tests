import ./device { Device }
import ./page_map { Layout }
import ./pager { Pager }
import ./root { Root }
import ./section_page { Entry }
import ./simulated_disk { SimulatedDisk }
import ./simulation { disk_of }

// Neighborhoods have two slots here, so the second section starts with the home 64.
const layout = Layout { width: 2, spare: 1, placement: :near_home }
const near = Stray { page: 1, slot: 2, home: 0, section: 0 }
const far = Stray { page: 2, slot: 9, home: 0, section: 0 }
const other_section = Stray { page: 3, slot: 132, home: 64, section: 1 }

// Opens a store that has these pages, each with its slot and its home.
fn store_of(pages: [(PageId, Slot, Neighborhood)], damaged: [PageId]) -> Pager {
  var disk = Device.simulated(SimulatedDisk {}), sections: [List<Entry>; 2] = [[], []]
  disk.resize(:pages, 256)
  disk.resize(:map, 2)
  for (page, slot, home) in pages {
    checksum = disk.write_page(:pages, slot, "sound").checksum
    sections[layout.section_of(home)].push(Entry { page, home, slot, checksum })
    if damaged.has(page) { _ = disk.write_page(:pages, slot, "spoiled") }
  }

  saved = List.filled_by(2, i => disk.write_page(:map, i, section_page.encode(sections[i])))
  disk.switch_root(Root { layout, next_page: 20, sections: saved }.encode())
  Pager.open(disk)
}

// Makes a commit that changes a page in each of the `changed` sections, while other pages are at
// home in the `live` slots. Returns the strays that it reads and moves, in that order.
fn pages_moved(
  budget: Size,
  live: [Slot] = [],
  changed: [Section] = [],
  damaged: [PageId] = [],
) -> List<PageId> {
  strays = [near, far, other_section]
  var pages = strays.map(stray => (stray.page, stray.slot, stray.home))
  for slot in live { pages.push((4 + slot, slot, slot / 2)) }
  pages.extend([(10, 20, 10), (11, 140, 70)])
  var pager = store_of(pages, damaged), draft = pager.draft()
  for section in changed { draft.contents[10 + section] = [] }
  _ = pager.commit(draft, budget)

  disk_of(pager).slots_read
    .filter_map(slot => strays.first_where(stray => stray.slot == slot)?.page)
    .filter(page => not pager.map.away.has(page))
}

test "the farthest stray goes first" { expect pages_moved(9) == [2, 3, 1] }

test "the budget pays for the map's pages too, each of them once" {
  expect pages_moved(0) == []
  expect pages_moved(1) == []
  expect pages_moved(2) == [2]
  expect pages_moved(3) == [2, 1]
  expect pages_moved(4) == [2, 3]
  expect pages_moved(5) == [2, 3, 1]
}

test "a map page that the commit writes anyway costs nothing more" {
  expect pages_moved(1, changed: [1]) == [3]
}

test "a stray whose home is full waits, and doesn't hold up the others" {
  expect pages_moved(9, live: [0]) == [2, 3]
  expect pages_moved(2, live: [0, 1]) == [3]
}

test "a damaged stray takes none of the budget, and no slot at home" {
  expect pages_moved(2, damaged: [2]) == [3]
  expect pages_moved(2, damaged: [2, 3]) == [1]
  expect pages_moved(9, live: [0], damaged: [2]) == [3, 1]
  expect pages_moved(1, changed: [0], damaged: [2]) == [1]
}

test "a tie goes to the first in the map, where the last page takes the place of one removed" {
  var pager = store_of([(1, 0, 0), (2, 10, 3), (3, 12, 4)], [])
  _ = pager.commit(pager.draft(), 0)
  var draft = pager.draft()
  removes = each(true, false)
  if removes { draft.remove([1]) } else { draft.contents[1] = [] }
  _ = pager.commit(draft, 1)
  expect pager.map.away.keys() == [if removes { 2 } else { 3 }]
}
