// The plain version of the pager's bookkeeping, which the real one is compared with. It has the
// whole map in memory, and works everything out afresh in each commit.
import ./draft { Draft }
import ./homecoming { Stray }
import ./homes { Homes }
import ./page_ids { PageId }
import ./page_map { Layout }
import ./pager { Receipt }
import ./placement { Neighborhood, Slot, Space }

// Of two strays that are equally far from home, the one that comes first in `slots` moves first.
pub data PlainPager {
  layout: Layout,
  homes: Homes,
  slots: Map<PageId, Slot> = Map(),
  damaged: Set<PageId> = Set(),
  warned_of: Set<PageId> = Set(),  // since it was opened
  commits: Size = 0,
  file_slots: Size = 0,
}

pub fn PlainPager.new(layout: Layout) -> PlainPager {
  PlainPager { layout, homes: Homes(layout.width - layout.spare) }
}

// A saved map lists the pages by their homes.
pub fn PlainPager.reopen(edit self) {
  @slots = Map.of(@homes.residents.flatten(), page => (page, @slots[page]))
  @warned_of.clear()
}

pub fn PlainPager.commit(edit self, draft: Draft, budget: Size) -> Receipt {
  (width, is_near_home) = (@layout.width, @layout.placement is :near_home)
  var space = Space.around(@slots.values(), width)
  @homes.add_all(draft.added)
  for page in draft.removed {
    @homes.remove(page)
    _ = @slots.swap_remove(page)
  }

  pages = draft.contents.keys()
  homes = @homes.settle().keys() + pages.map(page => @homes.home_of(page))
  var changed = Set.of(homes.map(home => @layout.section_of(home)))
  map_writes = changed.size

  in_order = pages.sorted_by(page => @homes.order_of(page))
  targets: List<Neighborhood> =
    in_order.map(page => if is_near_home { @homes.home_of(page) } else { 0 })
  for i, slot in space.place(targets) { @slots[in_order[i]] = slot }
  @damaged.retain(page => @slots.has(page) and not draft.contents.has(page))
  @warned_of = @warned_of.intersection(@damaged)

  strays = @strays()
  var moves: Size = 0, damaged = List<Slot>()
  for stray in strays.sorted_by(stray => -(stray.slot / width - stray.home).abs()) {
    spent = moves + changed.size - map_writes
    cost = if changed.has(stray.section) { 1 } else { 2 }
    if spent + cost > budget or space.count_free(stray.home) == 0 { continue }
    if @damaged.has(stray.page) {
      if not @warned_of.has(stray.page) { damaged.push(stray.slot) }
      @warned_of.add(stray.page)
    } else {
      @slots[stray.page] = space.take_in(stray.home) else panic("its home has room")
      changed.add(stray.section)
      moves += 1
    }
  }

  @commits += 1
  @file_slots = max(space.extent(), if is_near_home { @homes.residents.size * width } else { 0 })
  Receipt {
    commit: @commits,
    copies: pages.size,
    spills: strays.count(stray => draft.contents.has(stray.page)),
    map_writes,
    moves,
    extra_writes: moves + changed.size - map_writes,
    damaged,
  }
}

fn PlainPager.strays(self) -> List<Stray> {
  if @layout.placement is :first_free { return [] }

  @slots.filter_map((page, slot) => {
    home = @homes.home_of(page)
    if slot / @layout.width == home { return none }
    Stray { page, slot, home, section: @layout.section_of(home) }
  })
}
