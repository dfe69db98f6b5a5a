// What the store needs from a disk, and checked reads and writes of its pages.
import crc
import ./page_ids { PageId, Section }
import ./placement { Slot }
import ./root_file { RootFile }
import ./simulated_disk { SimulatedDisk }
import ./slot_file { SlotFile }
import ./store_files { StoreFiles }

pub const page_size = 4096

// The map's pages are kept apart from the tables', so they never use up a spare slot.
pub type Area = pages | map

// A device holds two rows of slots, and a root that says which of their pages are committed.
pub type Device = files(StoreFiles) | simulated(SimulatedDisk)

// Returns a device for another reader of the same slots.
pub fn Device.open_again(self) -> Device {
  match self {
    :files(files) => :files(files.open_again())
    :simulated(simulated) => :simulated(simulated)
  }
}

// Returns none for a slot past the end.
fn Device.read(edit self, area: Area, slot: Slot) -> List<u8>? {
  match edit self {
    :files(files) => files.file(area).read(slot)
    :simulated(simulated) => simulated.read(area, slot)
  }
}

fn Device.write(edit self, area: Area, slot: Slot, page: [u8]) {
  claim if succeeds and self is :files(files) { files.file(area).has_page(slot, page) }
  claim before SlotFile.write(file, at, _) {
    at == slot and old self is :files(files) and identical(file, files.file(area))
  }

  match edit self {
    :files(files) => files.file(area).write(slot, page)
    :simulated(simulated) => simulated.write(area, slot, page)
  }
}

// In bytes. A crash may have left a part of a slot.
pub fn Device.size(self, area: Area) -> Size {
  match self {
    :files(files) => files.file(area).size
    :simulated(simulated) => simulated.slots(area).size * page_size
  }
}

// Adds empty slots, or drops the last ones, so that the area has this many.
pub fn Device.resize(edit self, area: Area, slots: Size) {
  claim before SlotFile.resize(file, size) {
    size == slots and old self is :files(files) and identical(file, files.file(area))
  }

  match edit self {
    :files(files) => files.file(area).resize(slots)
    :simulated(simulated) => simulated.resize(area, slots)
  }
}

// Makes all the writes so far survive a power loss.
pub fn Device.sync(edit self) {
  claim if succeeds and self is :files(_) { StoreFiles.sync returned _ }

  if edit self is :files(files) { files.sync() }
}

// Makes the size that an area was found with survive a power loss.
pub fn Device.sync_size(self, area: Area) {
  if self is :files(files) { files.file(area).sync_as_it_is() }
}

pub fn Device.read_root(self) -> List<u8> {
  match self {
    :files(files) => files.read_root()
    :simulated(simulated) => simulated.root
  }
}

// Replaces the root all at once. When this returns, the new root survives a power loss.
pub fn Device.switch_root(edit self, root: [u8]) {
  claim if succeeds and self is :files(_) { RootFile.switch(root: root) returned _ }

  match edit self {
    :files(files) => files.switch_root(root)
    :simulated(simulated) => simulated.root = root
  }
}

// Returns a guess at the section of the map that has a page. It may be wrong.
pub fn Device.read_hint(self, page: PageId) -> Section? {
  match self {
    :files(files) => files.read_hint(page)
    :simulated(simulated) => simulated.hints.get(page)
  }
}

// Sets the hints for the pages from `first` on.
pub fn Device.write_hints(edit self, first: PageId, hints: [Section]) {
  match edit self {
    :files(files) => files.write_hints(first, hints)
    :simulated(simulated) => for i, hint in hints { simulated.hints[first + i] = hint }
  }
}

// The checksum is kept with the pointer and not in the page, so that it also catches a write that
// was lost or went to the wrong slot.
pub data Location { slot: Slot, checksum: u32 }

pub type Damaged = root | slot(Area, Slot) | lost_pages

pub Damaged is Shown {
  fn text(self) -> LogLine {
    match self {
      :root => "the store is damaged: its root can't be read"
      :slot(area, slot) => "the store is damaged at slot {slot} of its {area} file"
      :lost_pages => "the store is damaged: its map has pages that are in no table"
    }
  }
}

pub fn checksum(contents: [u8]) -> u32 { crc.crc32c(0, contents) }

pub fn Device.read_page(edit self, area: Area, location: Location) -> List<u8> {
  claim if succeeds {
    result.size == page_size and checksum(result) == location.checksum
  }

  page = @read(area, location.slot) else fail Damaged.slot(area, location.slot)
  if page.size != page_size or checksum(page) != location.checksum {
    fail Damaged.slot(area, location.slot)
  }

  page
}

// Fills a buffer from the slots that start at `first`, unchecked. Several cores can do that at
// once. It returns false if anything is wrong, and `read_page` then says what. A simulated disk
// always does, since it has to count each read.
pub fn Device.peek(self, area: Area, first: Slot, edit buffer: [u8]) -> Bool {
  self is :files(files) and files.file(area).peek(first, edit buffer)
}

pub fn Device.peek_page(self, area: Area, location: Location) -> List<u8>? {
  claim if result is some(page) {
    page.size == page_size and checksum(page) == location.checksum
  }

  var page = List.filled(page_size, u8(0))
  if @peek(area, location.slot, edit page) and checksum(page) == location.checksum {
    page
  } else {
    none
  }
}

spec fn is_page_of(page: [u8], contents: [u8]) -> Bool {
  page.size == page_size
    and page.starts_with(contents)
    and every byte in page[contents.size..] { byte == 0 }
}

// Writes `contents`, and zeros to the end of the page.
pub fn Device.write_page(edit self, area: Area, slot: Slot, contents: [u8]) -> Location {
  require contents.size <= page_size
  claim if succeeds { result.slot == slot and Device.write returned _ }
  claim before Device.write(_, to_area, to_slot, page) {
    to_area == area and to_slot == slot and is_page_of(page, contents)
  }

  claim if succeeds {
    every Device.write(_, _, _, page) returned _ { checksum(page) == result.checksum }
  }

  var page = [u8(0); page_size]
  page[..contents.size].copy_from(contents)
  @write(area, slot, page)
  Location { slot, checksum: checksum(page) }
}

// Copies one of the tables' pages to another slot. A page that reads back damaged isn't copied.
pub fn Device.move_page(edit self, from: Location, to: Slot) -> Location {
  claim if succeeds { result == Location { slot: to, checksum: from.checksum } }
  claim if succeeds { Device.write returned _ }
  claim before Device.write(_, area, slot, page) {
    area == :pages
      and slot == to
      and checksum(page) == from.checksum
      and any Device.read(_, read_area, read_slot) returned found {
        read_area == :pages and read_slot == from.slot and found == page
      }
  }

  page = @read_page(:pages, from)
  @write(:pages, to, page)
  Location { ..from, slot: to }
}
