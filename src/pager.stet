// Shadow paging. A commit writes a copy of each page that it changes, and of the sections of the
// map that point to those, all in free slots. Once they're safe, it switches the root.
import ./branch_index { BranchIndex }
import ./device { Device, Location }
import ./draft { Draft }
import ./homecoming { PageId, Section }
import ./page_map { Layout, PageMap, Root }
import ./placement { Neighborhood, Slot, Space }
import ./section_page

pub type Pager {
  pub readonly device: Device,
  pub readonly map: PageMap,

  // The branches that updates have passed through, by their first pages. A commit forgets those
  // that it changes.
  pub branches: Map<PageId, BranchIndex> = Map(),

  // A commit that fails may or may not have switched the root, so only a new Pager can go on.
  is_in_doubt: Bool = false,

  space: Space? = none,  // the tables' live slots, kept from the last commit
  next_map_slot: Slot = 0,
  map_slots: Size = 0,  // the most that this Pager has needed
}

// A disk takes one long write much faster than many short ones, so each commit's sections follow
// the last one's, around a file that's this many times as long as the map. By the time that a slot
// comes around again, it's nearly always free.
const map_file_factor = 4

// How many promised pages are held at a time.
const pages_per_supply = 128

// The pages that a commit wrote.
pub data Receipt {
  commit: Size,        // its number, from 1
  copies: Size,        // of pages that it added or changed
  spills: Size,        // those copies that aren't at home
  map_writes: Size,    // sections of the map that those changes touched
  moves: Size,         // strays brought home
  extra_writes: Size,  // those moves, and the sections that only they touched
}

pub fn Pager.create(take device: Device, layout: Layout) -> Pager {
  device.switch_root(Root { layout }.encode())
  Pager.open(device)
}

pub fn Pager.open(take device: Device) -> Pager {
  map = PageMap.open(device)
  Pager { device, map }
}

// Reads a page of the last committed state.
pub fn Pager.read(edit self, page: PageId) -> List<u8> {
  location = @locate(page)
  @device.read_page(:pages, location)
}

pub fn Pager.locate(edit self, page: PageId) -> Location {
  if @is_in_doubt { panic("a store has to be opened again after a commit fails") }
  @map.locate(edit @device, page)
}

pub fn Pager.read_whole_map(edit self) { @map.read_whole(edit @device) }

pub fn Pager.draft(self) -> Draft {
  Draft { tables: @map.root.tables, next_page: @map.root.next_page }
}

// Commits the draft, and spends up to `budget` more writes on bringing strays home. `supply`
// returns the contents of any pages that the draft has promised.
pub fn Pager.commit<E>(
  edit self,
  draft: Draft,
  budget: Size,
  supply: fn([PageId]) -> List<List<u8>> fails E = nothing_promised,
) -> Receipt {
  // No page of the last committed state is overwritten, or cut off the end of its file.
  tested claim before Device.write(_, area, slot, _) { not (old @map).is_live(area, slot) }
  tested claim before Device.resize(_, area, slots) {
    every slot: Int {
      if (old @map).is_live(area, slot) { slot < slots }
    }
  }

  // That's proved of the map's own pages. Of the tables' pages, it's proved of the slots that
  // `space_for` calls taken, and only tested that those include all the live ones.
  claim before Device.write(_, area, slot, _) {
    match area {
      :map => not (old @map).is_live(:map, slot)
      :pages => any Pager.space_for(_, _) returned taken { not taken.is_taken(slot) }
    }
  }

  claim before Device.resize(_, area, slots) {
    match area {
      :map => every slot: Int {
        if (old @map).is_live(:map, slot) { slot < slots }
      }
      :pages => any Pager.space_for(_, _) returned taken {
        every slot: Int {
          if taken.is_taken(slot) { slot < slots }
        }
      }
    }
  }

  // The root is switched only when all that it points to is safe, and success means that it was.
  claim before Device.write(_, _, _, _) { not Device.sync called }
  claim before Device.switch_root(_, _) { Device.sync returned _ }
  claim if succeeds { Device.switch_root returned _ }

  // Beyond the draft's own pages and their sections, it writes no more pages than the budget.
  claim if succeeds {
    result.extra_writes <= budget
      and result.copies == draft.contents.size + draft.promised.values().sum()
      and Device.write.calls.size == result.copies + result.map_writes + result.extra_writes
      and any PageMap.rearrange(_, _) returned sections { result.map_writes == sections.size }
  }

  if @is_in_doubt { panic("a store has to be opened again after a commit fails") }
  @is_in_doubt = true
  @forget_branches(draft)
  var map_space = Space.around(@map.live_slots(:map), 1)
  var space = @space_for(draft)

  // This cuts off slots that are no longer used. Those include any that a failed commit added,
  // which the file system may never save, even if they're written again.
  @fit_pages_file(space)
  @fit_map_file(map_space)

  var changed = @map.rearrange(draft)
  map_writes = changed.size
  (copies, spills) = @write_copies(draft, edit space, supply)

  // The moves come second, so that they only get slots that no copy needs.
  moves = @bring_home(budget, edit space, edit changed)
  @write_sections(changed.keys(), edit map_space)

  @map.write_hints(edit @device)
  @device.sync()
  @device.switch_root(@map.next_root())
  vacated = @map.vacated.take()
  if @map.is_whole { @space = space.without(vacated) }
  @is_in_doubt = false
  Receipt {
    commit: @map.root.commits,
    copies,
    spills,
    map_writes,
    moves,
    extra_writes: moves + changed.size - map_writes,
  }
}

pub fn nothing_promised(_pages: [PageId]) -> List<List<u8>> {
  panic("this draft promises no pages")
}

fn Pager.forget_branches(edit self, draft: Draft) {
  for page, _ in draft.contents { @branches.swap_remove(page) }
  for page in draft.removed { @branches.swap_remove(page) }
}

fn Pager.space_for(edit self, draft: Draft) -> Space {
  if @space.take() is some(kept) { return kept }
  if @map.space_at_home(edit @device, draft) is some(partial) { return partial }
  @read_whole_map()
  Space.around(@map.live_slots(:pages), @map.root.layout.width)
}

// Sizes the file to hold the taken slots, and every neighborhood that's a home.
fn Pager.fit_pages_file(edit self, space: Space) {
  @device.resize(:pages, max(space.extent(), @map.home_count() * space.width))
}

// Only a Pager's first commit shrinks the file, or it would have to grow again each time around.
fn Pager.fit_map_file(edit self, map_space: Space) {
  @map_slots = max(@map_slots, map_space.extent())
  @device.resize(:map, @map_slots)
}

// Returns how many copies it wrote, and how many of them had to spill.
fn Pager.write_copies<E>(
  edit self,
  draft: Draft,
  edit space: Space,
  supply: fn([PageId]) -> List<List<u8>> fails E,
) -> (Size, Size) {
  claim if succeeds {
    result.0 == draft.contents.size + draft.promised.values().sum()
      and Device.write.calls.size == result.0
  }

  // In this order, pages that are written together lie in a row.
  var pages = draft.copies()
  pages.sort_by_int(page => @map.homes.order_of(page))

  // The first free slot of the file is the one that's nearest to the first neighborhood.
  is_near_home = @map.root.layout.placement is :near_home
  targets: List<Neighborhood> =
    pages.map(page => if is_near_home { @map.homes.home_of(page) } else { 0 })
  slots = space.place(targets)
  @fit_pages_file(space)

  var spills: Size = 0
  var supplied = List<List<u8>>()  // last first
  for i, page in pages {
    invariant Device.write.calls.size == i

    if not draft.contents.has(page) and supplied.is_empty() {
      supplied = supply(
        pages[i..].first_items(pages_per_supply).filter(each => not draft.contents.has(each))
      )
      supplied.reverse()
    }

    contents = draft.contents.get(page) else supplied.remove(supplied.size - 1)
    @map.relocate(page, @device.write_page(:pages, slots[i], contents))
    if is_near_home and slots[i] / space.width != targets[i] { spills += 1 }
  }

  (pages.size, spills)
}

// Returns how many strays it moved.
fn Pager.bring_home(
  edit self,
  budget: Size,
  edit space: Space,
  edit changed: Set<Section>,
) -> Size {
  moves = homecoming.plan(@map.strays(), budget, edit space, edit changed)
  for move in moves {
    page = move.stray.page
    @map.relocate(page, @device.move_page(@map.location_of(page), move.to))
  }

  moves.size
}

fn Pager.write_sections(edit self, sections: [Section], edit map_space: Space) {
  if @next_map_slot + sections.size > map_file_factor * @map.root.sections.size {
    @next_map_slot = 0
  }

  slots = map_space.take_from(@next_map_slot, sections.size)
  if slots.last() is some(last) { @next_map_slot = last + 1 }
  @fit_map_file(map_space)
  for i, section in sections {
    location = @device.write_page(:map, slots[i], section_page.encode(@map.entries_of(section)))
    @map.root.sections.grow_to(section + 1, location)
    @map.root.sections[section] = location
  }
}
