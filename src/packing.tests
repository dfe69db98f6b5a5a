import system { FakeDisk }
import ./device { Location }
import ./simulation { disk_of }
import ./worn_store { any_store, loaded_from, names_in }

with Fs, Disk, FileInfo, FileControl = FakeDisk.new()

test "a packing has the ids, slots and bytes that a load gives the same records" (rounds: u8) {
  var pager = any_store(rounds), loaded = loaded_from(pager, names_in(pager))
  var device = pager.device.open_again()
  surveys = survey.survey(edit pager)
  packing = pack(pager.map, edit device, surveys, [])
  expect packing.length * pager.map.root.layout.width == disk_of(loaded).slots(:pages).size
  expect packing.next_page == loaded.map.root.next_page

  var maker = PageMaker(pager.map, packing)
  for i, found in survey.survey(edit loaded) {
    packed = packing.tables[i]
    expect packed.pages.map(page => page.id) == found.pages
    expect packed.top == loaded.map.root.tables[found.name]
    for page in packed.pages {
      expect loaded.locate(page.id) == Location { slot: page.slot, checksum: page.checksum }
      expect loaded.read(page.id).starts_with(maker.make(packing, edit device, page.id))
    }
  }
}

test "a packing takes the lowest ids that aren't in use, and leaves the rest free" (
  rounds: u8,
  in_use: Set<u8>,
) {
  var pager = any_store(rounds), device = pager.device.open_again()
  surveys = survey.survey(edit pager)
  var ids = in_use.map(id => PageId(id))
  packing = pack(pager.map, edit device, surveys, ids)
  taken = packing.homes_from(0, 1).map(pair => pair.0)
  expect packing.free_ids.all(row => taken.all(id => id < row.first))
  ids.append(taken)
  for row in packing.free_ids {
    for id in row.first..row.first + row.count { ids.push(id) }
  }

  expect ids.sorted() == List.filled_by(packing.next_page, id => id)
}

test "a packing keeps only the longest rows of free ids" {
  pager = any_store(0)
  var device = pager.device.open_again()
  packing = pack(pager.map, edit device, [], List.filled_by(300, i => i * i))
  expect packing.free_ids.map(row => row.count) == List.filled_by(256, i => 596 - 2 * i)
}
