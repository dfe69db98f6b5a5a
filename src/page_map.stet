// The page map says where each page is and where its home is. It's saved in sections of one page
// each, so that a commit only writes those that it changes. The root says where the sections are.
//
// Sections are read as they're needed, and the device's hints say which one has a page. A hint is
// never trusted, or synced: if the page isn't in its section, the whole map is read.
part page_map_rules

import ./device { Area, Damaged, Device, Location }
import ./draft { Draft }
import ./homecoming { Stray }
import ./homes { Homes, adds_beside, has_no_repeats, homes_follow_lists }
import ./locations { Locations }
import ./page_ids { PageId, Section }
import ./placement { Neighborhood, Slot, Space }
import ./root { Root }
import ./section_page { Entry }

// An entry takes 29 bytes at most, so this many always fit in a page.
pub const section_capacity = 128

// A section holds whole neighborhoods, and a neighborhood holds a page and a spare at least.
pub type Width = Int where 2 <= it <= section_capacity

// `first_free` ignores homes. It's the baseline that `near_home` is measured against.
pub type Placement = near_home | first_free

// What's chosen when a store is made. `width` and `spare` count a neighborhood's slots.
pub data Layout { width: Width, spare: Size, placement: Placement } where 0 < spare < width

// Hints are written for this many page ids at a time.
const hints_per_block = 1024

pub data PageMap {
  root: Root,

  // Until the map is whole, these have just the pages of the sections that have been read.
  homes: Homes,
  locations: Locations = Locations(),
  away: Set<PageId> = Set(),  // the strays
  is_whole: Bool = false,
  sections_read: ProofOnly<List<Section>> = proof_only([]),

  vacated: List<Slot> = [],        // by the commit that's under way
  stale_hints: Set<Size> = Set(),  // the blocks of them that the next commit is to write

  // The homes that the queue of strays has to look at again: their strays or room have changed.
  stale_homes: Set<Neighborhood> = Set(),
}

// Reads the last committed root. There's nothing to repair after a crash, since whatever an
// unfinished commit wrote is in slots that its map doesn't name.
pub fn PageMap.open(device: Device) -> PageMap {
  claim if succeeds { result.is_unread() }

  PageMap.unread(Root.decode(device.read_root()) else fail Damaged.root)
}

pub fn PageMap.unread(take root: Root) -> PageMap {
  claim identical(result.root, root) and result.is_unread()

  PageMap { homes: Homes(root.layout.width - root.layout.spare), root }
}

// This starts afresh, so that the pages' order doesn't depend on which of them were read first.
pub fn PageMap.read_whole(edit self, edit device: Device) {
  claim if (old self).is_sound() { @is_sound() and @has_read_on_from(old self) }
  claim if succeeds { @is_whole }
  claim if old @is_whole { succeeds and identical(self, old self) }

  if @is_whole { return }
  self = PageMap.unread(@root)
  for section in 0..@root.sections.size {
    invariant @is_sound() and @has_read_on_from(old self) and not @is_whole
    invariant every earlier: Section { @has_read(earlier) == (earlier < section) }

    @add_section(section, @read_section(edit device, section))
  }

  @is_whole = true
}

fn PageMap.read_section(self, edit device: Device, section: Section) -> List<Entry> {
  // It gives just the entries that were saved where the root says.
  claim if succeeds {
    any Device.read_page(_, area, location) returned page {
      area == :map and @root.sections.get(section) == location and every saved: List<Entry> {
        if page.starts_with(section_page.section_bytes(saved)) { result == saved }
      }
    }
  }

  location = @root.sections[section]
  section_page.decode(device.read_page(:map, location)) else fail Damaged.slot(:map, location.slot)
}

// A section that contradicts the root or the rest of the map is damaged, whatever its checksum.
fn PageMap.add_section(edit self, section: Section, entries: [Entry]) {
  require section < @root.sections.size
  claim identical(@root, old @root)
  claim if fails { @is_unread() }
  claim if succeeds and (old self).is_sound() { @is_sound() }
  claim if succeeds {
    @is_whole == old @is_whole
      and @sections_read == old @sections_read + [section]
      and @has_gained(old self, entries)
  }

  @sections_read = proof_only(@sections_read + [section])
  for entry in entries {
    if not @root.is_right_for(section, entry) or @homes.find(entry.page) is not none {
      self = PageMap.unread(@root)
      fail Damaged.slot(:map, @root.sections[section].slot)
    }

    @homes.restore(entry.page, entry.home)
    @relocate(entry.page, entry.location())
  }
}

// Reads as much of the map as it takes to find a page.
pub fn PageMap.locate(edit self, edit device: Device, page: PageId) -> Location {
  claim if (old self).is_sound() { @is_sound() and @has_read_on_from(old self) }
  claim if succeeds { @locations.at(page) == result }
  claim if succeeds and old @is_whole { identical(self, old self) }
  claim if old @is_whole { succeeds }
  claim if succeeds and not @is_whole {
    every other: PageId {
      if (old @homes).at(other) is some(home) { @homes.at(other) == home }
    }
  }

  if @locations.get(page) is some(location) { return location }

  if not @is_whole and device.read_hint(page) is some(section) and section < @root.sections.size {
    entries = @read_section(edit device, section)
    if entries.any(entry => entry.page == page) {
      @add_section(section, entries)
      return @location_of(page)
    }
  }

  @read_whole(edit device)
  for (each, _) in @locations.entries { @stale_hints.add(each / hints_per_block) }
  @location_of(page)
}

// Finds pages without changing the map, so that several cores can. It keeps only one section, and
// is quickest if the pages come in a scan's order.
pub data Finder { entries: List<Entry> = [], next: Size = 0 }

// Returns none if a hint is wrong or a section can't be read.
pub fn Finder.find(edit self, map: PageMap, device: Device, page: PageId) -> Location? {
  claim if result is some(location) and not map.is_whole {
    any entry in @entries { entry.page == page and entry.location() == location }
  }

  if map.is_whole { return map.locations.get(page) }

  if @entries.get(@next)?.page != page {
    if not @entries.any(entry => entry.page == page) {
      location = try map.root.sections.get(try (device.read_hint(page) catch _ { none }))
      @entries = try section_page.decode(try device.peek_page(:map, location))
    }

    @next = try @entries.find_where(entry => entry.page == page)
  }

  entry = @entries[@next]
  @next += 1
  entry.location()
}

pub fn PageMap.write_hints(edit self, edit device: Device) {
  claim identical(self, PageMap { ..old self, stale_hints: @stale_hints })

  for block in @stale_hints {
    first = block * hints_per_block
    device.write_hints(first, List.filled_by(min(hints_per_block, @root.next_page - first), i => {
      @root.layout.section_of(@homes.find(first + i) else 0)
    }))
  }

  @stale_hints.clear()
}

// Returns the slots that a draft's copies mustn't take, if that can be told without reading the
// whole map: there are no strays, and the draft only changes pages, whose copies all fit at home.
// Every other neighborhood is taken to be full.
pub fn PageMap.space_at_home(edit self, edit device: Device, draft: Draft) -> Space? {
  proved require @is_sound()
  claim @is_sound() and @has_read_on_from(old self)
  claim if old @is_whole { identical(self, old self) }
  claim if succeeds and result is some(space) { not @is_whole and @is_ready_for(draft, space) }

  homes = try @root.settled_homes
  if draft.reshapes() { return none }

  pages = draft.contents.keys()
  @locate_all(edit device, pages)
  if @is_whole { return none }

  var copies = Map<Neighborhood, Int>()
  for i, page in pages {
    invariant every home, _ in copies { @has_read(@root.layout.section_of(home)) }
    invariant every home: Neighborhood {
      (copies.get(home) else 0) == pages[..i].count(each => @homes.at(each) == home)
    }

    copies.increment(@homes.home_of(page))
  }

  var free = List<Slot>()
  for home, _ in copies {
    invariant every entry: Entry {
      if @may_have(entry) { not free.has(entry.slot) }
    }

    free.append(@free_slots_in(home))
  }

  space = Space.full(homes, @root.layout.width).without(free)
  if copies.all((home, count) => count <= space.count_free(home)) { space } else { none }
}

fn PageMap.locate_all(edit self, edit device: Device, pages: [PageId]) {
  proved require @is_sound()
  claim @is_sound() and @has_read_on_from(old self)
  claim if old @is_whole { identical(self, old self) }

  for page in pages {
    invariant @is_sound() and @has_read_on_from(old self)

    _ = @locate(edit device, page)
  }
}

// With no strays, only a neighborhood's own residents can be in its slots.
fn PageMap.free_slots_in(self, home: Neighborhood) -> List<Slot> {
  proved require @root.settled_homes is not none and @has_read(@root.layout.section_of(home))
  claim every entry: Entry {
    if @may_have(entry) { not result.has(entry.slot) }
  }

  width = @root.layout.width
  live = @homes.residents[home].map(page => @location_of(page).slot)
  var free = List<Slot>()
  for slot in home * width..(home + 1) * width {
    if not live.has(slot) { free.push(slot) }
  }

  free
}

// Returns a Space in which just the pages' slots are taken.
pub fn PageMap.whole_space(self) -> Space {
  claim if succeeds and @vacated.is_empty() { @accounts_for(result, []) }

  live = @live_slots(:pages)

  // Otherwise a slot that one page leaves would be called free while another is in it.
  if placement.find_repeat(live) is some(slot) { fail Damaged.slot(:pages, slot) }
  Space.around(live, @root.layout.width)
}

// How many neighborhoods the file needs for the pages' homes.
pub fn PageMap.home_count(self) -> Size {
  if @root.layout.placement is :first_free { return 0 }
  if @is_whole { return @homes.residents.size }
  @root.settled_homes else panic("a map with strays is read whole before it's changed")
}

// How many sections it takes to hold the homes.
pub fn PageMap.sections_needed(self) -> Size {
  @homes.residents.size.ceil_div(@root.layout.homes_per_section())
}

// Drops the sections that are past the last home. Only a whole map knows where that is.
pub fn PageMap.trim(edit self) {
  claim @has_trimmed(old self)
  claim if (old self).is_complete() { @is_complete() }

  if @is_whole { @root.sections.truncate(@sections_needed()) }
}

// Returns the root that commits this map, once its sections have their new locations.
pub fn PageMap.next_root(edit self) -> List<u8> {
  claim if (old self).is_complete() and @vacated.is_empty() { @is_sound() }
  claim result == @root.encode() and identical(@root.tables, old @root.tables)
  claim @root.layout == old @root.layout and @root.sections == old @root.sections
  claim if @root.settled_homes is some(count) {
    @root.layout.placement is :near_home
      and @away.is_empty()
      and if @is_whole { count == @homes.residents.size } else { count == old @root.settled_homes }
  }

  is_settled = @root.layout.placement is :near_home and @away.is_empty()
  @root.settled_homes = if is_settled { @home_count() } else { none }
  @root.commits += 1
  @root.encode()
}

pub fn Layout.homes_per_section(self) -> Size { section_capacity / @width }
pub fn Layout.section_of(self, home: Neighborhood) -> Section { home / @homes_per_section() }

pub fn PageMap.encode_section(self, section: Section) -> List<u8> {
  claim is_page_for(result, section, @root.layout, @homes, @locations)
  claim every page: PageId {
    if @is_in_section(page, section) { @locations.at(page) is not none }
  }

  section_page.encode(@entries_of(section))
}

// Returns a section's entries. Those with the same home are in the order that a scan reads them.
pub fn PageMap.entries_of(self, section: Section) -> List<Entry> {
  claim are_entries_for(result, section, @root.layout, @homes, @locations)

  first_home = section * @root.layout.homes_per_section()
  end = min(first_home + @root.layout.homes_per_section(), @homes.residents.size)
  var entries = List<Entry>(), position: Size = 0
  entries.reserve(section_capacity)
  for home in first_home..end {
    invariant every entry in entries { @holds(entry) and first_home <= entry.home < end }
    invariant every page: PageId {
      if @homes.at(page) is some(at) and first_home <= at < home {
        any entry in entries { entry.page == page }
      }
    }

    spec before = entries
    for i, page in @homes.residents[home] {
      invariant before.is_prefix_of(entries) and entries.size == before.size + i
      invariant every j in 0..i { entries[before.size + j].page == @homes.residents[home][j] }

      // Pages that are neighbors here mostly are in `locations` too.
      if @locations.entries.get(position)?.0 != page {
        position = @locations.position(page) else panic("every page of a table is in the map")
      }

      Location { slot, checksum } = @locations.entries[position].1
      entries.push(Entry { page, home, slot, checksum })
      position += 1
    }
  }

  entries
}

// The page has to be in a section that has been read.
pub fn PageMap.location_of(self, page: PageId) -> Location {
  @locations.get(page) else panic("every page of a table is in the map")
}

// Records where a page is now. It has to have its home already.
pub fn PageMap.relocate(edit self, page: PageId, location: Location) {
  claim @homes.at(page) is not none and @has_relocated(old self, page, location)
  claim if (old self).knows_its_strays() { @knows_its_strays() }

  if @locations.put(page, location) is some(slot) { @vacated.push(slot) }
  @note_if_away(page, location.slot)
}

fn PageMap.note_if_away(edit self, page: PageId, slot: Slot) {
  claim every other: PageId {
    @away.has(other)
      == if other == page and @root.layout.placement is :near_home {
        @homes.at(page) != slot / @root.layout.width
      } else {
        (old @away).has(other)
      }
  }

  claim @homes.at(page) is not none

  (layout, home) = (@root.layout, @homes.home_of(page))
  if layout.placement is :first_free { return }
  is_away = slot / layout.width != home
  if is_away or @away.has(page) { @stale_homes.add(home) }
  if is_away { @away.add(page) } else { @away.swap_remove(page) }
}

pub fn PageMap.live_slots(self, area: Area) -> List<Slot> {
  claim if area is :map {
    every location in @root.sections { result.has(location.slot) }
  }

  match area {
    :pages => @locations.entries.map(entry => entry.1.slot)
    :map => @root.sections.map(location => location.slot)
  }
}

// They're in the map's order. This is for reports, since it's too slow for each commit.
pub fn PageMap.strays(self) -> List<Stray> {
  claim every stray in result {
    @away.has(stray.page)
      and @homes.at(stray.page) == stray.home
      and stray.section == @root.layout.section_of(stray.home)
  }

  claim every i in 0..result.size {
    every j in 0..i { result[i].page != result[j].page }
  }

  var listed =
    @away.keys().map(page => (page, @locations.position(page) else panic("a stray is in the map")))
  listed.sort_by_int(pair => pair.1)
  listed.map(((page, position)) => {
    (slot, home) = (@locations.entries[position].1.slot, @homes.home_of(page))
    Stray { page, slot, home, section: @root.layout.section_of(home) }
  })
}

// Takes in a draft's tables, gives its new pages homes and forgets those that it removes. Returns
// the sections that have to be saved, once its pages have their new locations.
pub fn PageMap.rearrange(edit self, draft: Draft) -> Set<Section> {
  claim @root.layout == old @root.layout and @root.sections == old @root.sections
  claim @root.settled_homes == old @root.settled_homes and identical(@root.tables, draft.tables)
  claim @is_whole == old @is_whole and @sections_read == old @sections_read
  claim if not draft.reshapes() { identical(@homes, old @homes) }
  claim if (old self).is_sound() { @is_rearranged(old self, draft) }

  // It lists each section whose entries will change, and none that the draft doesn't touch.
  claim if (old self).is_sound() { @lists_all_changes(old self, draft, result) }
  claim if (old self).is_sound() {
    every section in result { @is_touched(old self, draft, section) }
  }

  (@root.tables, @root.next_page, @root.free_ids) = (draft.tables, draft.next_page, draft.free_ids)
  var changed = if draft.reshapes() { @reshape(draft) } else { Set<Neighborhood>() }
  add_homes_of_copies(edit changed, @homes, draft)
  prove if (old self).is_sound() {
    every home in changed {
      @is_touched((old self), draft, @root.layout.section_of(home))
    }
  }

  @root.layout.sections_of(changed.keys())
}

fn Layout.sections_of(self, homes: [Neighborhood]) -> Set<Section> {
  claim every home in homes { result.has(@section_of(home)) }
  claim every section in result {
    any home in homes { @section_of(home) == section }
  }

  var sections = Set<Section>()
  for home in homes { sections.add(@section_of(home)) }
  sections
}

fn add_homes_of_copies(edit changed: Set<Neighborhood>, homes: Homes, draft: Draft) {
  claim changed.has_all(old changed)
  claim every page: PageId {
    if draft.writes(page) { homes.at(page) is some(home) and changed.has(home) }
  }

  claim every home in changed {
    (old changed).has(home) or any page: PageId { draft.writes(page) and homes.at(page) == home }
  }

  pages = draft.copies()
  for i, page in pages {
    invariant every done in pages[..i] { homes.at(done) is some(home) and changed.has(home) }

    changed.add(homes.home_of(page))
  }
}

// Returns the neighborhoods that have gained or lost a page.
fn PageMap.reshape(edit self, draft: Draft) -> Set<Neighborhood> {
  claim if (old self).is_sound() {
    @is_rearranged(old self, draft) and every home: Neighborhood {
      if result.has(home) {
        is_reshaped(old @homes, @homes, draft, home)
      } else {
        @homes.pages_at(home) == (old @homes).pages_at(home)
      }
    }
  }

  claim if (old self).is_sound() {
    every page: PageId {
      (before, after) = ((old @homes).at(page), @homes.at(page))
      if before != after {
        (if before is some(home) { result.has(home) })
          and if after is some(home) { result.has(home) }
      }
    }
  }

  // The last entries will fill the gaps that removals leave, which changes their turns.
  for (page, _) in @locations.entries.last_items(draft.removed.size) {
    @stale_homes.add(@homes.home_of(page))
  }

  // Additions come first, since a page may be placed beside one that the draft goes on to remove.
  @homes.add_all(draft.added, draft.promised)
  assign_homes(edit @homes, draft)
  spec after_additions = @homes
  for i, page in draft.removed {
    invariant @homes.follows(after_additions)
    invariant every other: PageId {
      if draft.removed[..i].has(other) {
        @homes.at(other) is none and @locations.at(other) is none and not @away.has(other)
      } else {
        @homes.at(other) == after_additions.at(other)
          and @locations.at(other) == (old @locations).at(other)
          and @away.has(other) == (old @away).has(other)
      }
    }

    invariant every home: Neighborhood {
      if @homes.has_changed(home) and not after_additions.has_changed(home) {
        any gone in draft.removed { after_additions.at(gone) == home }
      }
    }

    invariant if i == 0 { identical(@homes, after_additions) }
    invariant if (old @vacated).is_empty() { @has_vacated(old self, draft.removed[..i]) }

    @homes.remove(page)
    @away.swap_remove(page)
    if @locations.remove(page) is some(slot) { @vacated.push(slot) }
  }

  changed = @homes.settle()
  proof homes_follow_lists(old @homes, @homes)
  @note_new_homes(changed.keys())
  changed
}

fn assign_homes(edit homes: Homes, draft: Draft) {
  claim homes.follows(old homes)
  claim every page: PageId { (old homes).at(page) is none or homes.at(page) is not none }
  claim if draft.assigned.is_empty() { identical(homes, old homes) }

  for (page, home) in draft.assigned { homes.assign(page, home) }
}

// Pages that have been given new homes are still where they were.
fn PageMap.note_new_homes(edit self, changed: [Neighborhood]) {
  claim @has_noted(old self, changed)

  @stale_homes.extend(changed)
  for home in changed {
    pages = copy @homes.residents.get(home) else []
    spec before = @away
    for j, page in pages {
      invariant every other: PageId {
        @away.has(other)
          == if pages[..j].has(other) and @may_be_stray(other) {
            @is_stray(other)
          } else {
            before.has(other)
          }
      }

      @stale_hints.add(page / hints_per_block)
      if @locations.get(page) is some(location) { @note_if_away(page, location.slot) }
    }
  }
}
