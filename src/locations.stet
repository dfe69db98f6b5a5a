// Where each page is. This is a Map in all but its index, and keeps a Map's order.
import ./device { Location }
import ./homecoming { PageId }
import ./page_numbers { PageNumbers }
import ./placement { Slot }

pub type Locations {
  pub readonly entries: List<(PageId, Location)> = [],
  positions: PageNumbers = PageNumbers(),
}

pub fn Locations.new() -> Locations { Locations {} }

pub fn Locations.position(self, page: PageId) -> Size? { @positions.get(page) }
pub fn Locations.get(self, page: PageId) -> Location? { @entries[try @position(page)].1 }

// Returns the slot that the page has left, if it had one.
pub fn Locations.put(edit self, page: PageId, location: Location) -> Slot? {
  if @position(page) is some(at) { return replace(edit @entries[at].1, location).slot }
  @positions.put(page, @entries.size)
  @entries.push((page, location))
  none
}

// Returns the page's slot, if it had one. The last entry moves into the gap.
pub fn Locations.remove(edit self, page: PageId) -> Slot? {
  at = try @position(page)
  (_, location) = @entries.swap_remove(at)
  @positions.remove(page)
  if at < @entries.size { @positions.put(@entries[at].0, at) }
  location.slot
}
