import system { FakeDisk }
import ./device { Location }
import ./worn_store { any_store, disk_of, loaded_from, names_in }

with Fs, Disk, FileInfo, FileControl = FakeDisk.new()

test "a packing has the ids, slots and bytes that a load gives the same records" (rounds: u8) {
  var pager = any_store(rounds), loaded = loaded_from(pager, names_in(pager))
  var device = pager.device.open_again()
  surveys = survey.survey(edit pager)
  packing = pack(pager.map, edit device, surveys, Set())
  expect packing.length * pager.map.root.layout.width == disk_of(loaded).slots(:pages).size
  expect packing.next_page == loaded.map.root.next_page

  var maker = PageMaker(pager.map, packing)
  for i, found in survey.survey(edit loaded) {
    packed = packing.tables[i]
    expect packed.pages.map(page => page.id) == found.pages
    expect packed.top == loaded.map.root.tables[found.name]
    for page in packed.pages {
      expect loaded.locate(page.id) == Location { slot: page.slot, checksum: page.checksum }
      expect loaded.read(page.id).starts_with(maker.make(packing, edit device, page.id))
    }
  }
}

test "a packing takes the lowest ids that aren't in use" (rounds: u8, in_use: Set<u8>) {
  var pager = any_store(rounds), device = pager.device.open_again()
  surveys = survey.survey(edit pager)
  packing = pack(pager.map, edit device, surveys, Set.of(in_use.map(id => PageId(id))))
  ids = packing.homes_from(0, 1).map(pair => pair.0)
  expect ids.sorted()
    == List.filled_by(packing.next_page, id => id).filter(id => id > 255 or not in_use.has(u8(id)))
}
