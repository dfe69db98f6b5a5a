// Shadow paging. A commit writes a copy of each page that it changes, and of the sections of the
// map that point to those, all in free slots. Once they're safe, it switches the root.
import io
import ./branch_index { BranchIndex }
import ./device { Area, Damaged, Device, Location }
import ./draft { Draft }
import ./homecoming { Queue }
import ./homes { Homes, has_no_repeats }
import ./page_ids { PageId, Section }
import ./page_map { Layout, PageMap }
import ./placement { Neighborhood, Slot, Space }
import ./root { Root }
import ./section_page { Entry }

pub type Pager {
  pub readonly device: Device,
  pub readonly map: PageMap,

  // The branches that updates have passed through, by their first pages. A commit forgets those
  // that it changes.
  pub branches: Map<PageId, BranchIndex> = Map(),

  // A commit that fails may or may not have switched the root, so only a new Pager can go on.
  pub readonly is_in_doubt: Bool = false,

  queue: Queue = Queue(),
  space: Space? = none,  // the tables' live slots, kept from the last commit
  next_map_slot: Slot = 0,
  map_slots: Size = 0,  // the most that this Pager has needed
}
  // The slots that are kept from one commit to the next are just those of the map's pages.
  claim @is_in_doubt or (@map.is_sound() and keeps_account(@map, @space))

spec fn keeps_account(map: PageMap, kept: Space?) -> Bool {
  if kept is some(space) { map.is_whole and map.accounts_for(space, []) } else { true }
}

// A disk takes one long write much faster than many short ones, so each commit's sections follow
// the last one's, around a file that's this many times as long as the map. By the time that a slot
// comes around again, it's nearly always free.
const map_file_factor = 4

// How many promised pages are held at a time.
const pages_per_supply = 128

// The pages that a commit wrote.
pub data Receipt {
  commit: Size,        // its number, from 1
  copies: Size,        // of pages that it added or changed
  spills: Size,        // those copies that aren't at home
  map_writes: Size,    // sections of the map that those changes touched
  moves: Size,         // strays brought home
  extra_writes: Size,  // those moves, and the sections that only they touched

  // The strays that it would have moved but found damaged. A Pager lists each only once.
  damaged: List<Slot> = [],
}

pub fn Pager.create(take device: Device, layout: Layout) -> Pager {
  device.switch_root(Root { layout }.encode())
  Pager.open(device)
}

pub fn Pager.open(take device: Device) -> Pager {
  map = PageMap.open(device)
  Pager { device, map }
}

// Returns another reader of this reader's state. It has the same root, whatever the files hold by
// now, so any other state's page fails its checksum.
pub fn Pager.open_again(self) -> Pager {
  claim if succeeds { identical(result.map.root, @map.root) }

  Pager { device: @device.open_again(), map: PageMap.unread(@map.root) }
}

// Reads a page of the last committed state.
pub fn Pager.read(edit self, page: PageId) -> List<u8> {
  location = @locate(page)
  @device.read_page(:pages, location)
}

pub fn Pager.locate(edit self, page: PageId) -> Location {
  if @is_in_doubt { panic("a store has to be opened again after a commit fails") }
  @map.locate(edit @device, page)
}

pub fn Pager.read_whole_map(edit self) { @map.read_whole(edit @device) }

pub fn Pager.draft(self) -> Draft {
  Draft { tables: @map.root.tables, next_page: @map.root.next_page, free_ids: @map.root.free_ids }
}

// Commits the draft, and spends up to `budget` more writes on bringing strays home. `supply`
// returns the contents of any pages that the draft has promised.
pub fn Pager.commit<E>(
  edit self,
  draft: Draft,
  budget: Size,
  supply: fn([PageId]) -> List<List<u8>> fails E = nothing_promised,
) -> Receipt {
  // No page of the last committed state is overwritten, or cut off the end of its file.
  claim before Device.write(_, area, slot, _) { not (old @map).is_live(area, slot) }
  claim before Device.resize(_, area, slots) {
    every slot: Int {
      if (old @map).is_live(area, slot) { slot < slots }
    }
  }

  // The root is switched only when all that it points to is safe, and success means that it was.
  claim before Device.write(_, _, _, _) { not Device.sync called }
  claim before Device.switch_root(_, _) { Device.sync returned _ }
  claim if succeeds { Device.switch_root returned _ }

  // Beyond the draft's own pages and their sections, it writes no more pages than the budget.
  claim if succeeds {
    result.extra_writes <= budget
      and result.copies == draft.contents.size + draft.promised.values().sum()
      and Device.write.calls.size == result.copies + result.map_writes + result.extra_writes
      and any PageMap.rearrange(_, _) returned sections { result.map_writes == sections.size }
  }

  // A draft that changes nothing only brings strays home.
  claim if succeeds and old @map.is_whole and draft.changes_nothing(old @map.root.tables) {
    @map.is_tidied_from(old @map)
  }

  // No branch that it changes is left in the cache.
  claim every page, _ in @branches { not draft.writes(page) and not draft.removed.has(page) }

  // The other rules are `carry_out`'s, which gets the last state with more of its map read.
  claim before Pager.carry_out(pager, given, _, limit, _) {
    identical(given, draft) and limit == budget and pager.map.has_read_on_from(old @map)
  }

  claim if succeeds {
    Pager.carry_out.calls.size == 1
      and any Pager.carry_out(pager, _, _, _, _) returned receipt {
        receipt == result and identical(pager.map, @map)
      }
  }

  if @is_in_doubt { panic("a store has to be opened again after a commit fails") }
  @is_in_doubt = true
  @forget_changed_pages(draft)
  receipt = @carry_out(draft, @space_for(draft), budget, supply)
  @is_in_doubt = false
  receipt
}

// Makes the commit, now that the map has all the sections that it needs. No damage can stop it from
// here on, so `Damaged` isn't among its failures.
fn Pager.carry_out<E>(
  edit self,
  draft: Draft,
  take space: Space,
  budget: Size,
  supply: fn([PageId]) -> List<List<u8>> fails E,
) -> Receipt fails io.Error | E {
  proved require @is_in_doubt and @space is none and @map.is_ready_for(draft, space)
  claim before Device.write(_, area, slot, _) {
    match area {
      :pages => not space.is_taken(slot)
      :map => every location in old @map.root.sections { location.slot != slot }
    }
  }

  claim before Device.resize(_, area, slots) {
    match area {
      :pages => every slot: Int {
        if space.is_taken(slot) { slot < slots }
      }
      :map => every location in old @map.root.sections { location.slot < slots }
    }
  }

  // A copy is at home, unless every slot that's nearer holds a page of the last committed state or
  // another of these copies.
  claim if succeeds and @map.root.layout.placement is :near_home {
    every page: PageId {
      every slot: Slot {
        if draft.writes(page) and @map.is_nearer_home(page, slot) {
          (old @map).uses(slot) or @map.has_copy_in(draft, slot)
        }
      }
    }
  }

  // The map follows each copy and each move, drops what the draft removes, and changes nothing
  // else.
  claim if succeeds {
    every page: PageId {
      (before, after) = ((old @map).locations.at(page), @map.locations.at(page))
      if draft.writes(page) {
        was_copied(draft, page, after)
      } else if draft.removed.has(page) {
        after is none
      } else {
        after == before or was_moved(before, after)
      }
    }
  }

  // The new root names, for each section, a page that was written with the map's entries for it, or
  // else the page that it named before, whose entries still hold. A draft that trims the map may
  // also drop sections that have no pages.
  claim if succeeds and not draft.trims_map {
    @map.root.sections.size >= old @map.root.sections.size
  }

  claim if succeeds {
    every section: Section {
      ((old @map).has_read(section) and was_saved(@map, section))
        or @map.keeps_section(old @map, section)
        or (draft.trims_map and @map.has_dropped(section))
    }
  }

  claim if succeeds {
    @map.root.tables == draft.tables
      and any Device.switch_root(_, saved) returned _ { saved == @map.root.encode() }
  }

  // The sections that the budget doesn't pay for are ones that the draft itself touches.
  claim if succeeds {
    any PageMap.rearrange(_, _) returned sections {
      result.map_writes == sections.size
        and every section in sections { @map.is_touched(old @map, draft, section) }
    }
  }

  // It never writes over what it has just written, or cuts that off.
  claim before Device.write(_, area, slot, _) { is_unwritten(area, slot) }
  claim before Device.resize(_, area, _) {
    every Device.write(_, written, _, _) returned _ { written != area }
  }

  // With no budget, it moves nothing.
  claim if budget == 0 { Device.move_page never called }

  // These are what `commit`'s own claims rest on.
  claim before Device.write(_, _, _, _) { not Device.sync called }
  claim before Device.switch_root(_, _) { Device.sync returned _ }
  claim if succeeds { Device.switch_root returned _ }
  claim PageMap.read_section never called
  claim if succeeds and draft.changes_nothing(old @map.root.tables) {
    @map.is_tidied_from(old @map)
  }

  claim if succeeds { @map.is_sound() and keeps_account(@map, @space) }
  claim if succeeds {
    result.extra_writes <= budget
      and result.copies == draft.contents.size + draft.promised.values().sum()
      and Device.write.calls.size == result.copies + result.map_writes + result.extra_writes
      and any PageMap.rearrange(_, _) returned sections { result.map_writes == sections.size }
  }

  var map_space = Space.around(@map.live_slots(:map), 1)

  // This cuts off slots that are no longer used. Those include any that a failed commit added,
  // which the file system may never save, even if they're written again.
  @fit_pages_file(space)
  @fit_map_file(map_space)

  spec start = @map
  var changed = @map.rearrange(draft)
  spec arranged = @map
  proof if start.is_whole { page_map.accounts_after_removals(start, @map, draft, space) }
  map_writes = changed.size
  copies = place_copies(@map, draft, edit space)
  proof page_map.accounts_after_taking(@map, old space, space, copies.slots)
  @fit_pages_file(space)
  @write_copies(draft, copies, proof_only(space), supply)

  spec copied = @map
  prove if start.root.layout.placement is :near_home {
    every page in copies.pages {
      copied.is_as_near_as(space, page) and (start.is_whole or not copied.is_stray(page))
    }
  }

  prove every slot in copies.slots { copied.has_copy_in(draft, slot) }
  proof if start.is_whole { page_map.a_taken_slot_is_used(start, old space) }
  prove if start.root.layout.placement is :near_home {
    every page: PageId {
      every slot: Slot {
        if draft.writes(page) and copied.is_nearer_home(page, slot) {
          start.uses(slot) or copied.has_copy_in(draft, slot)
        }
      }
    }
  }

  // The moves come second, so that they only get slots that no copy needs.
  (moves, damaged) = @bring_home(budget, edit space, edit changed)
  spec placed = @map
  prove every page: PageId {
    if draft.writes(page) { placed.locations.at(page) == copied.locations.at(page) }
  }

  prove if draft.changes_nothing(start.root.tables) { placed.is_tidied_from(start) }
  prove every section in changed { start.has_read(section) }
  prove every entry: Entry {
    changed.has(start.root.layout.section_of(entry.home))
      or placed.holds(entry) == start.holds(entry)
  }

  @write_sections(changed.keys(), edit map_space)
  proof page_map.saving_completes(start, arranged, placed, @map, draft, changed)
  spec untrimmed = @map
  prove every section: Section {
    (start.has_read(section) and was_saved(untrimmed, section))
      or untrimmed.keeps_section(start, section)
  }

  if draft.trims_map { @map.trim() }
  prove every section: Section {
    @map.root.sections.get(section) == untrimmed.root.sections.get(section)
      or (draft.trims_map and @map.has_dropped(section))
  }

  @map.write_hints(edit @device)
  vacated = @map.vacated.take()
  for slot in vacated { @map.stale_homes.add(slot / space.width) }
  prove @map.is_complete()
  @device.sync()
  @device.switch_root(@map.next_root())
  if @map.is_whole {
    spec held = space
    freed = space.without(vacated)
    proof page_map.accounts_after_freeing(placed, @map, held, freed)
    @space = freed
  }

  Receipt {
    commit: @map.root.commits,
    copies: copies.pages.size,
    spills: copies.spills,
    map_writes,
    moves,
    extra_writes: moves + changed.size - map_writes,
    damaged,
  }
}

// Whether a page was written at this location, with the contents that the draft has for it, if any.
spec fn was_copied(draft: Draft, page: PageId, location: Location?) -> Bool {
  any Device.write_page(_, area, _, contents) returned written {
    area == :pages
      and written == location
      and (draft.contents.get(page) is none or draft.contents.get(page) == contents)
  }
}

spec fn is_unwritten(area: Area, slot: Slot) -> Bool {
  every Device.write(_, other_area, other_slot, _) returned _ {
    other_area != area or other_slot != slot
  }
}

spec fn was_moved(from: Location?, to: Location?) -> Bool {
  any Device.move_page(_, source, _) returned moved { source == from and moved == to }
}

spec fn was_saved(map: PageMap, section: Section) -> Bool {
  any Device.write_page(_, area, _, contents) returned written {
    area == :map
      and map.root.sections.get(section) == written
      and page_map.is_page_for(contents, section, map.root.layout, map.homes, map.locations)
  }
}

pub fn nothing_promised(_pages: [PageId]) -> List<List<u8>> {
  panic("this draft promises no pages")
}

fn Pager.forget_changed_pages(edit self, draft: Draft) {
  claim every page, _ in @branches { not draft.writes(page) and not draft.removed.has(page) }

  pages = draft.copies()
  for i, page in pages {
    invariant every done in pages[..i] { not @branches.has(done) }

    @branches.swap_remove(page)
    @queue.damaged.swap_remove(page)
  }

  for i, page in draft.removed {
    invariant every done in pages { not @branches.has(done) }
    invariant every done in draft.removed[..i] { not @branches.has(done) }

    @branches.swap_remove(page)
  }
}

fn Pager.space_for(edit self, draft: Draft) -> Space {
  proved require @is_in_doubt and @map.is_sound() and keeps_account(@map, @space)
  claim @map.has_read_on_from(old @map)
  claim if old @map.is_whole { identical(@map, old @map) }
  claim if succeeds { @space is none and @map.is_ready_for(draft, result) }

  if @space.take() is some(kept) {
    // The last commit left every live slot taken.
    proof page_map.an_account_guards(@map, kept)
    return kept
  }

  if @map.space_at_home(edit @device, draft) is some(partial) { return partial }
  @map.read_whole(edit @device)
  @map.whole_space()
}

// Sizes the file to hold the taken slots, and every neighborhood that's a home.
fn Pager.fit_pages_file(edit self, space: Space) {
  @device.resize(:pages, max(space.extent(), @map.home_count() * space.width))
}

// Only a Pager's first commit shrinks the file, or it would have to grow again each time around.
fn Pager.fit_map_file(edit self, map_space: Space) {
  @map_slots = max(@map_slots, map_space.extent())
  @device.resize(:map, @map_slots)
}

// The pages that a commit writes, the slot of each, and how many of those aren't at home.
data Copies { pages: List<PageId>, slots: List<Slot>, spills: Size }

spec fn Copies.are_for(self, draft: Draft) -> Bool {
  @slots.size == @pages.size
    and has_no_repeats(@pages)
    and every page: PageId { @pages.has(page) == draft.writes(page) }
}

fn place_copies(map: PageMap, draft: Draft, edit space: Space) -> Copies {
  claim result.are_for(draft) and space.has_taken(old space, result.slots)
  claim result.pages.size == draft.contents.size + draft.promised.values().sum()
  claim if map.root.layout.placement is :near_home {
    every i, page in result.pages {
      map.homes.at(page) is some(home)
        and space.is_full_within(home, (result.slots[i] / space.width - home).abs())
        and if page_map.fits_at_home(draft, map.homes, old space) {
          result.slots[i] / space.width == home
        }
    }
  }

  // In this order, pages that are written together lie in a row.
  var pages = draft.copies()
  pages.sort_by_int(page => map.homes.order_of(page))

  // The first free slot of the file is the one that's nearest to the first neighborhood.
  if map.root.layout.placement is :first_free {
    return Copies { slots: space.place(List.filled(pages.size, Neighborhood(0))), pages, spills: 0 }
  }

  homes = homes_of(map.homes, pages)
  slots = space.place(homes)
  var spills: Size = 0
  for i, slot in slots {
    if slot / space.width != homes[i] { spills += 1 }
  }

  Copies { pages, slots, spills }
}

fn homes_of(homes: Homes, pages: [PageId]) -> List<Neighborhood> {
  claim result.size == pages.size and every i, page in pages { homes.at(page) == result[i] }
  claim every home: Neighborhood {
    result.count_of(home) == pages.count(page => homes.at(page) == home)
  }

  var found = List<Neighborhood>()
  found.reserve(pages.size)
  for page in pages { found.push(homes.home_of(page)) }
  found
}

// `space` has their slots taken already.
fn Pager.write_copies<E>(
  edit self,
  draft: Draft,
  copies: Copies,
  space: ProofOnly<Space>,
  supply: fn([PageId]) -> List<List<u8>> fails E,
) {
  proved require @is_in_doubt and @map.knows_its_strays() and copies.are_for(draft)
  proved require has_no_repeats(copies.slots)
  claim every Device.write(_, area, slot, _) returned _ {
    area == :pages and copies.slots.has(slot)
  }

  claim before Device.write(_, area, slot, _) { area == :pages and copies.slots.has(slot) }
  claim before Device.write(_, area, slot, _) { is_unwritten(area, slot) }
  claim if succeeds {
    Device.write.calls.size == copies.pages.size and @map.has_only_relocated(old @map)
  }

  claim if succeeds and (old @map).accounts_for(space, copies.slots) {
    @map.accounts_for(space, [])
  }

  claim if succeeds {
    every i, page in copies.pages { @map.locations.at(page)?.slot == copies.slots[i] }
  }

  claim if succeeds {
    every page in copies.pages { was_copied(draft, page, @map.locations.at(page)) }
  }

  claim if succeeds {
    every page: PageId {
      draft.writes(page) or @map.locations.at(page) == (old @map).locations.at(page)
    }
  }

  Copies { pages, slots, .. } = copies
  var supplied = List<List<u8>>()  // last first
  for i, page in pages {
    // The slots that are still to be written are reserved, and belong to no page yet.
    invariant if (old @map).accounts_for(space, slots) { @map.accounts_for(space, slots[i..]) }
    invariant every j in i..slots.size { is_unwritten(:pages, slots[j]) }

    if not draft.contents.has(page) and supplied.is_empty() {
      supplied = supply(
        pages[i..].first_items(pages_per_supply).filter(each => not draft.contents.has(each))
      )
      supplied.reverse()
    }

    contents = draft.contents.get(page) else supplied.remove(supplied.size - 1)
    location = @device.write_page(:pages, slots[i], contents)
    spec before = @map
    @map.relocate(page, location)
    proof page_map.accounts_after_relocating(before, @map, page, location, space, slots[i..])
  }
}

// Moves as many strays as the budget pays for, and adds their sections to `changed`. Returns how
// many it moved, and the slots of those that it found damaged.
fn Pager.bring_home(
  edit self,
  budget: Size,
  edit space: Space,
  edit changed: Set<Section>,
) -> (Size, List<Slot>) {
  proved require @is_in_doubt and @map.knows_its_strays() and space.width == @map.root.layout.width
  claim before Device.write(_, area, slot, _) { area == :pages and not (old space).is_taken(slot) }
  claim if succeeds {
    Device.write.calls.size == result.0 and result.0 + changed.size <= old changed.size + budget
  }

  claim before Device.write(_, area, slot, _) { is_unwritten(area, slot) }
  claim if succeeds {
    every section in changed {
      (old changed).has(section) or any page: PageId { @map.is_in_section(page, section) }
    }
  }

  claim if budget == 0 { Device.move_page never called }
  claim every Device.write(_, area, _, _) returned _ { area == :pages }
  claim changed.has_all(old changed) and changed.size >= old changed.size
  claim if succeeds { @map.has_only_relocated(old @map) }
  claim if succeeds and (old @map).accounts_for(old space, []) { @map.accounts_for(space, []) }
  claim if succeeds { @map.has_changed_only(old @map, changed) }

  // Only a stray moves, and it ends at home, in a slot that was free.
  claim if succeeds { has_only_moved_home(old @map, @map, old space) }

  for home in replace(edit @map.stale_homes, Set()) { @queue.update(@map, home) }

  var moves: Size = 0, unspent = budget, damaged = List<Slot>()
  while @queue.next(@map, space, changed, unspent) is some((stray, to)) {
    invariant Device.write.calls.size == moves and @map.has_only_relocated(old @map)
    invariant moves + changed.size + unspent == old changed.size + budget
    invariant if (old @map).accounts_for(old space, []) { @map.accounts_for(space, []) }
    invariant @map.has_changed_only(old @map, changed) and space.covers(old space)
    invariant every Device.write(_, area, slot, _) returned _ {
      area == :pages and space.is_taken(slot)
    }

    invariant has_only_moved_home(old @map, @map, old space)
    invariant every section in changed {
      (old changed).has(section) or any page: PageId { @map.is_in_section(page, section) }
    }

    if @try_move(stray.page, to, edit space) {
      (moves, unspent) = (moves + 1, unspent - homecoming.cost(stray.section, changed))
      changed.add(stray.section)
    } else {
      @queue.damaged.add(stray.page)
      damaged.push(stray.slot)
    }

    @queue.update(@map, stray.home)
  }

  (moves, damaged)
}

spec fn has_only_moved_home(before: PageMap, after: PageMap, space: Space) -> Bool {
  every page: PageId {
    after.locations.at(page) == before.locations.at(page)
      or (before.is_stray(page)
        and after.locations.at(page) is some(location)
        and after.homes.at(page) == location.slot / space.width
        and before.locations.at(page)?.checksum == location.checksum
        and not space.is_taken(location.slot)
        and not space.is_full(location.slot / space.width)
        and was_moved(before.locations.at(page), location))
  }
}

// Returns false if the page is damaged.
fn Pager.try_move(edit self, page: PageId, to: Slot, edit space: Space) -> Bool {
  proved require @is_in_doubt and @map.knows_its_strays() and not space.is_taken(to)
  claim before Device.write(_, area, slot, _) {
    area == :pages and slot == to and not Device.write called
  }

  claim every Device.write(_, area, slot, _) returned _ { area == :pages and slot == to }
  claim if succeeds {
    Device.write.calls.size == (if result { 1 } else { 0 }) and @map.has_only_relocated(old @map)
  }

  claim if succeeds and (old @map).accounts_for(old space, []) { @map.accounts_for(space, []) }
  claim if succeeds and result {
    space.has_taken(old space, [to])
      and @map.locations.at(page) is some(location)
      and location.slot == to
      and (old @map).locations.at(page)?.checksum == location.checksum
      and @map.has_relocated(old @map, page, location)
      and was_moved((old @map).locations.at(page), location)
  }

  // A damaged page stays where it is, and takes no slot.
  claim if succeeds and not result { identical(@map, old @map) and space == old space }

  location = @device.move_page(@map.location_of(page), to) catch Damaged(_) { return false }
  space.occupy(to)
  proof page_map.accounts_after_taking(@map, old space, space, [to])
  @map.relocate(page, location)
  proof page_map.accounts_after_relocating(old @map, @map, page, location, space, [to])
  true
}

fn Pager.write_sections(edit self, sections: [Section], edit map_space: Space) {
  proved require @is_in_doubt
  claim before Device.write(_, area, slot, _) {
    area == :map and not (old map_space).is_taken(slot)
  }

  claim before Device.resize(_, area, slots) {
    area == :map and every slot: Int {
      if (old map_space).is_taken(slot) { slot < slots }
    }
  }

  claim if succeeds {
    Device.write.calls.size == sections.size and @map.has_saved(old @map, sections)
  }

  claim before Device.write(_, area, slot, _) { is_unwritten(area, slot) }
  claim before Device.resize(_, _, _) { not Device.write called }
  claim if succeeds {
    every section in sections { was_saved(@map, section) }
  }

  claim if succeeds {
    every section: Section {
      sections.has(section)
        or @map.root.sections.get(section) == old @map.root.sections.get(section)
    }
  }

  if @next_map_slot + sections.size > map_file_factor * @map.root.sections.size {
    @next_map_slot = 0
  }

  slots = map_space.take_from(@next_map_slot, sections.size)
  if slots.last() is some(last) { @next_map_slot = last + 1 }
  @fit_map_file(map_space)
  known = @map.root.sections.size
  for i, section in sections {
    invariant every done in sections[..i] { was_saved(@map, done) }
    invariant every j in i..slots.size { is_unwritten(:map, slots[j]) }

    location = @device.write_page(:map, slots[i], @map.encode_section(section))
    @map.root.sections.grow_to(section + 1, location)
    @map.root.sections[section] = location
  }

  for section in known..@map.root.sections.size {
    if not sections.has(section) { panic("new sections come in a row") }
  }
}
