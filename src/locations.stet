// Where each page is. This is a Map in all but its index, and keeps a Map's order.
import ./device { Location }
import ./page_ids { PageId }
import ./page_numbers { PageNumbers }
import ./placement { Slot }

pub type Locations {
  pub readonly entries: List<(PageId, Location)> = [],
  positions: PageNumbers = PageNumbers(),
}
  claim every at, entry in @entries { @positions.at(entry.0) == at }
  claim every page: PageId {
    if @positions.at(page) is some(at) { at < @entries.size and @entries[at].0 == page }
  }

pub fn Locations.new() -> Locations {
  claim every page: PageId { result.at(page) is none }

  Locations {}
}

pub spec fn Locations.at(self, page: PageId) -> Location? {
  opaque
  entry = try @entries.get(try @positions.at(page))
  entry.1
}

pub fn Locations.position(self, page: PageId) -> Size? {
  claim (result is none) == (@at(page) is none)
  claim if result is some(at) {
    at < @entries.size and @entries[at].0 == page and @at(page) == @entries[at].1
  }

  @positions.get(page)
}

pub fn Locations.get(self, page: PageId) -> Location? {
  claim result == @at(page)

  @entries[try @position(page)].1
}

// Returns the slot that the page has left, if it had one.
pub fn Locations.put(edit self, page: PageId, location: Location) -> Slot? {
  claim result == (old self).at(page)?.slot
  claim every other: PageId {
    @at(other) == if other == page { location } else { (old self).at(other) }
  }

  if @positions.get(page) is some(at) { return replace(edit @entries[at].1, location).slot }
  @positions.put(page, @entries.size)
  @entries.push((page, location))
  none
}

// Returns the page's slot, if it had one. The last entry moves into the gap.
pub fn Locations.remove(edit self, page: PageId) -> Slot? {
  claim result == (old self).at(page)?.slot
  claim every other: PageId {
    @at(other) == if other == page { none } else { (old self).at(other) }
  }

  at = try @positions.get(page)
  (_, location) = @entries.swap_remove(at)
  @positions.remove(page)
  if at < @entries.size { @positions.put(@entries[at].0, at) }
  location.slot
}
