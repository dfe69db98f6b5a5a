// Chooses which strays a commit brings home. A stray is a page that's outside its home
// neighborhood.
import ./placement { Neighborhood, Slot, distance_from_home }

pub type PageId = Size

// A part of the page map that's saved as one page.
pub type Section = Size

pub data Stray { page: PageId, slot: Slot, home: Neighborhood, section: Section }

// The farthest go first, as they cost a scan the most.
pub fn in_turn(strays: [Stray], width: Size) -> List<Stray> {
  require width > 0

  strays.sorted_by(stray => -distance_from_home(stray.slot, stray.home, width))
}

// `changed` holds the sections of the map that the commit has to write. A move costs one write for
// its page, and another if it adds its section to those.
pub fn cost(section: Section, changed: Set<Section>) -> Size {
  if changed.has(section) { 1 } else { 2 }
}
