// Shadow paging. A commit writes a copy of each page that it changes, and of the sections of the
// map that point to those, all in free slots. Once they're safe, it switches the root.
import ./device { Area, Device }
import ./draft { Draft }
import ./homecoming { PageId, Section }
import ./page_map { Layout, PageMap, Root }
import ./placement { Neighborhood, Space }

pub type Pager {
  pub readonly device: Device,
  pub readonly map: PageMap,

  // A commit that fails may or may not have switched the root, so only a new Pager can go on.
  is_in_doubt: Bool = false,
}

// The pages that a commit wrote.
pub data Receipt {
  commit: Size,        // its number, from 1
  copies: Size,        // of pages that it added or changed
  spills: Size,        // those copies that aren't at home
  map_writes: Size,    // sections of the map that those changes touched
  moves: Size,         // strays brought home
  extra_writes: Size,  // those moves, and the sections that only they touched
}

pub fn Pager.create(take device: Device, layout: Layout) -> Pager {
  device.switch_root(Root { layout }.encode())
  Pager.open(device)
}

pub fn Pager.open(take device: Device) -> Pager {
  map = PageMap.load(edit device)
  Pager { device, map }
}

// Reads a page of the last committed state.
pub fn Pager.read(edit self, page: PageId) -> List<u8> {
  if @is_in_doubt { panic("a store has to be opened again after a commit fails") }
  @device.read_page(:pages, @map.location_of(page))
}

pub fn Pager.draft(self) -> Draft {
  Draft { tables: @map.root.tables, next_page: @map.root.next_page }
}

// Commits the draft, and spends up to `budget` more writes on bringing strays home.
pub fn Pager.commit(edit self, draft: Draft, budget: Size) -> Receipt {
  // No page of the last committed state is overwritten, or cut off the end of its file.
  claim before Device.write(_, area, slot, _) { not (old @map).is_live(area, slot) }
  claim before Device.resize(_, area, slots) {
    every slot: Int {
      if (old @map).is_live(area, slot) { slot < slots }
    }
  }

  // The root is switched only when all that it points to is safe, and success means that it was.
  claim before Device.write(_, _, _, _) { not Device.sync called }
  claim before Device.switch_root(_, _) { Device.sync returned _ }
  claim if succeeds { Device.switch_root returned _ }

  // Beyond the draft's own pages and their sections, it writes no more pages than the budget.
  claim if succeeds {
    result.extra_writes <= budget
      and Device.write.calls.size == draft.contents.size + result.map_writes + result.extra_writes
      and any PageMap.rearrange(_, _) returned sections { result.map_writes == sections.size }
  }

  if @is_in_doubt { panic("a store has to be opened again after a commit fails") }
  @is_in_doubt = true
  var space = Space.around(@map.live_slots(:pages), @map.root.layout.width)
  var map_space = Space.around(@map.live_slots(:map), 1)

  // This cuts off slots that are no longer used. Those include any that a failed commit added,
  // which the file system may never save, even if they're written again.
  @fit_file(:pages, space)
  @fit_file(:map, map_space)

  var changed = @map.rearrange(draft)
  map_writes = changed.size
  spills = @write_copies(draft, edit space)

  // The moves come second, so that they only get slots that no copy needs.
  moves = @bring_home(budget, edit space, edit changed)
  @write_sections(changed.keys(), edit map_space)

  @map.root.commits += 1
  @device.sync()
  @device.switch_root(@map.root.encode())
  @is_in_doubt = false
  Receipt {
    commit: @map.root.commits,
    copies: draft.contents.size,
    spills,
    map_writes,
    moves,
    extra_writes: moves + changed.size - map_writes,
  }
}

// Sizes a file to hold the taken slots, and every neighborhood that's a home.
fn Pager.fit_file(edit self, area: Area, space: Space) {
  layout = @map.root.layout
  has_homes = area is :pages and layout.placement is :near_home
  home_slots = if has_homes { @map.homes.residents.size * layout.width } else { 0 }
  @device.resize(area, max(space.extent(), home_slots))
}

// Returns how many of the copies had to spill.
fn Pager.write_copies(edit self, draft: Draft, edit space: Space) -> Size {
  // In this order, pages that are written together lie in a row.
  var pages = draft.contents.keys()
  pages.sort_by_int(page => @map.homes.order_of(page))

  // The first free slot of the file is the one that's nearest to the first neighborhood.
  is_near_home = @map.root.layout.placement is :near_home
  targets: List<Neighborhood> =
    pages.map(page => if is_near_home { @map.homes.home_of(page) } else { 0 })
  slots = space.place(targets)
  @fit_file(:pages, space)

  var spills: Size = 0
  for i, page in pages {
    @map.locations[page] = @device.write_page(:pages, slots[i], draft.contents[page])
    if is_near_home and slots[i] / space.width != targets[i] { spills += 1 }
  }

  spills
}

// Returns how many strays it moved.
fn Pager.bring_home(
  edit self,
  budget: Size,
  edit space: Space,
  edit changed: Set<Section>,
) -> Size {
  moves = homecoming.plan(@map.strays(), budget, edit space, edit changed)
  for move in moves {
    page = move.stray.page
    @map.locations[page] = @device.move_page(@map.location_of(page), move.to)
  }

  moves.size
}

// A scan never reads the map's sections, so they just take the first free slots of their file.
fn Pager.write_sections(edit self, sections: [Section], edit map_space: Space) {
  slots = map_space.place(List.filled(sections.size, Neighborhood(0)))
  @fit_file(:map, map_space)
  for i, section in sections {
    @map.root.sections[section] = @device.write_page(:map, slots[i], @map.encode_section(section))
  }
}
