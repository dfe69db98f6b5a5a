// A disk in memory, which measures how far its head travels to read the tables' pages.
import ./device { Area }
import ./page_ids { PageId, Section }
import ./placement { Slot }

// The head's path over some reads. The trip to the first of them doesn't count.
pub data Travel {
  pages: Size,
  distance: Size,  // in slots, so pages in a row add 1 each
  seeks: Size,     // steps from one neighborhood to another, like those between a disk's cylinders
}

pub fn Travel.over(slots: [Slot], width: Size) -> Travel {
  require width > 0

  var travel = Travel { pages: slots.size, distance: 0, seeks: 0 }
  for i in 1..slots.size {
    travel.distance += (slots[i] - slots[i - 1]).abs()
    if slots[i] / width != slots[i - 1] / width { travel.seeks += 1 }
  }

  travel
}

pub data SimulatedDisk {
  areas: [List<List<u8>>; 2] = [[], []],
  root: List<u8> = [],
  hints: Map<PageId, Section> = Map(),
  slots_read: List<Slot> = [],  // of the tables' pages only
  writes: Size = 0,             // of pages in either area
}

pub fn SimulatedDisk.slots(self, area: Area) -> edit List<List<u8>> { @areas[Int(area)] }

pub fn SimulatedDisk.read(edit self, area: Area, slot: Slot) -> List<u8>? {
  if area is :pages { @slots_read.push(slot) }
  @slots(area).get(slot)
}

pub fn SimulatedDisk.write(edit self, area: Area, slot: Slot, page: [u8]) {
  @slots(area)[slot] = page
  @writes += 1
}

pub fn SimulatedDisk.resize(edit self, area: Area, slots: Size) {
  edit pages = @slots(area)
  pages.truncate(slots)
  pages.grow_to(slots, [])
}
