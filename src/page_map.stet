// The page map says where each page is and where its home is. It's saved in sections of one page
// each, so that a commit only writes those that it changes. The root says where the sections are.
import bytes { Bytes }
import ./device { Area, Damaged, Device, Location, checksum }
import ./draft { Draft }
import ./homecoming { PageId, Section, Stray }
import ./homes { Homes }
import ./locations { Locations }
import ./placement { Neighborhood, Slot }

// An entry takes 29 bytes at most, so this many always fit in a page.
const section_capacity = 128

// A section holds whole neighborhoods, and a neighborhood holds a page and a spare at least.
pub type Width = Int where 2 <= it <= section_capacity

// `first_free` ignores homes. It's the baseline that `near_home` is measured against.
pub type Placement = near_home | first_free

// What's chosen when a store is made. `width` and `spare` count a neighborhood's slots.
pub data Layout { width: Width, spare: Size, placement: Placement } where 0 < spare < width

// The pages that hold the top node of each table's tree, by the table's name.
pub type Tables = Map<Text, List<PageId>>

pub data Root {
  layout: Layout,
  commits: Size = 0,
  next_page: PageId = 0,
  tables: Tables = Map(),
  sections: Map<Section, Location> = Map(),
}

Root is Bytes { is_saved = true }

// Those with the same home are in the order that a scan reads them.
data Entry { page: PageId, home: Neighborhood, slot: Slot, checksum: u32 }
data SavedSection { entries: List<Entry> }

SavedSection is Bytes { is_saved = true }

pub fn Root.encode(self) -> List<u8> {
  body = bytes.encode(self)
  concat([checksum(body).le_bytes(), body])
}

fn Root.decode(saved: [u8]) -> Root? {
  if try saved.le32(0) != checksum(saved[4..]) { return none }
  bytes.try_decode<Root>(saved[4..])
}

pub data PageMap {
  root: Root,
  homes: Homes,
  locations: Locations = Locations(),
  away: Set<PageId> = Set(),  // the strays
  vacated: List<Slot> = [],   // by the commit that's under way
}

// Reads the last committed map. There's nothing to repair after a crash, since whatever an
// unfinished commit wrote is in slots that this map doesn't name.
pub fn PageMap.load(edit device: Device) -> PageMap {
  root = Root.decode(device.read_root()) else fail Damaged.root
  var map = PageMap { root, homes: Homes(root.layout.width - root.layout.spare) }
  for _, location in root.sections {
    var at = 0
    section = bytes.try_decode_at<SavedSection>(device.read_page(:map, location), edit at)
      else fail Damaged.slot(:map, location.slot)
    for entry in section.entries {
      map.homes.restore(entry.page, entry.home)
      map.relocate(entry.page, Location { slot: entry.slot, checksum: entry.checksum })
    }
  }

  map
}

fn Layout.homes_per_section(self) -> Size { section_capacity / @width }
pub fn Layout.section_of(self, home: Neighborhood) -> Section { home / @homes_per_section() }

pub fn PageMap.encode_section(self, section: Section) -> List<u8> {
  count = @root.layout.homes_per_section()
  var entries = List<Entry>()
  for home in section * count..min((section + 1) * count, @homes.residents.size) {
    for page in @homes.residents[home] {
      location = @location_of(page)
      entries.push(Entry { page, home, slot: location.slot, checksum: location.checksum })
    }
  }

  bytes.encode(SavedSection { entries })
}

pub fn PageMap.location_of(self, page: PageId) -> Location {
  @locations.get(page) else panic("every page of a table is in the map")
}

// Records where a page is now. It has to have its home already.
pub fn PageMap.relocate(edit self, page: PageId, location: Location) {
  if @locations.put(page, location) is some(slot) { @vacated.push(slot) }
  @note_if_away(page, location.slot)
}

fn PageMap.note_if_away(edit self, page: PageId, slot: Slot) {
  layout = @root.layout
  if layout.placement is :first_free { return }
  if slot / layout.width == @homes.home_of(page) {
    @away.swap_remove(page)
  } else {
    @away.add(page)
  }
}

// Whether a slot holds one of this state's pages.
pub spec fn PageMap.is_live(self, area: Area, slot: Int) -> Bool {
  match area {
    :pages => any entry in @locations.entries { entry.1.slot == slot }
    :map => any _, location in @root.sections { location.slot == slot }
  }
}

pub fn PageMap.live_slots(self, area: Area) -> List<Slot> {
  claim every slot: Int { @is_live(area, slot) == result.any(each => each == slot) }

  match area {
    :pages => @locations.entries.map(entry => entry.1.slot)
    :map => @root.sections.map((_, location) => location.slot)
  }
}

// They're in the map's order, which decides between those that are equally far from home.
pub fn PageMap.strays(self) -> List<Stray> {
  var positions = @away.map(page => @locations.position(page) else panic("a stray is in the map"))
  positions.sort_by_int(at => at)
  positions.map(at => {
    (page, location) = @locations.entries[at]
    home = @homes.home_of(page)
    Stray { page, slot: location.slot, home, section: @root.layout.section_of(home) }
  })
}

// Takes in a draft's tables, gives its new pages homes and forgets those that it removes. Returns
// the sections that have to be saved, once its pages have their new locations.
pub fn PageMap.rearrange(edit self, draft: Draft) -> Set<Section> {
  (@root.tables, @root.next_page) = (draft.tables, draft.next_page)

  // Additions come first, since a page may be placed beside one that the draft goes on to remove.
  for (page, position) in draft.added { @homes.add(page, position) }
  for page in draft.removed {
    @homes.remove(page)
    @away.swap_remove(page)
    if @locations.remove(page) is some(slot) { @vacated.push(slot) }
  }

  // Pages that have been given new homes are still where they were.
  var changed = @homes.settle()
  for home in changed {
    for page in copy @homes.residents.get(home) else [] {
      if @locations.get(page) is some(location) { @note_if_away(page, location.slot) }
    }
  }

  for page, _ in draft.contents { changed.add(@homes.home_of(page)) }
  Set.of(changed.map(home => @root.layout.section_of(home)))
}
