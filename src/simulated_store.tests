// Stores on a simulated disk, for other modules' tests.
import ./page_map { Layout, PageMap, Placement }
import ./pager { Pager }
import ./simulated_disk { SimulatedDisk }
import ./simulation { disk_of }

pub fn new_store(layout: Layout) -> Pager { Pager.create(:simulated(SimulatedDisk {}), layout) }

// Its neighborhoods have three pages and a spare.
pub fn empty_store(placement: Placement = :near_home) -> Pager {
  new_store(Layout { width: 4, spare: 1, placement })
}

pub fn reopened(pager: Pager) -> Pager { Pager.open(:simulated(disk_of(pager))) }

// The map as it's saved.
pub fn whole_map_of(pager: Pager) -> PageMap {
  var reader = reopened(pager)
  reader.read_whole_map()
  reader.map
}
