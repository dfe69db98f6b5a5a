// Lays tables out as a load would. A plan only reads, and checks all that the repack will need.
//
// No live page may be overwritten, so if any is in the tables' place, they're first packed in
// another row. Each commit leaves an ordinary store, and a plan that's made from it has the same
// end.
import ./device { Location, page_size }
import ./draft { Draft }
import ./packing { Packing, PageMaker }
import ./page_ids { PageId }
import ./page_map { PageMap }
import ./pager { Pager, nothing_promised }
import ./placement { Neighborhood }
import ./simulated_disk { Travel }
import ./survey

pub type Refusal = no_homes | no_such_table

pub type Plan {
  packing: Packing,
  others: Set<PageId>,      // the pages of the tables that aren't repacked
  kept: Set<Neighborhood>,  // where those are, or have their homes
  start: Neighborhood,      // of the row that the tables end up in
  slots: Size,              // in the file, at the end
}

// With no name, it's for the whole store.
pub fn plan(edit pager: Pager, name: Str?) -> Plan {
  layout = pager.map.root.layout
  if layout.placement is :first_free { fail Refusal.no_homes }
  if name is some(wanted) and not pager.map.root.tables.has(wanted) { fail Refusal.no_such_table }

  surveys = survey.survey(edit pager, name)
  _ = pager.map.whole_space()  // A commit would find the same damage.
  others = pages_outside(pager.map, surveys)
  var kept = Set<Neighborhood>()
  for page in others {
    kept.add(pager.map.homes.home_of(page))
    kept.add(pager.map.location_of(page).slot / layout.width)
  }

  var device = pager.device.open_again()
  packed = packing.pack(pager.map, edit device, surveys, others)
  start = lowest_row(kept, packed.length)
  Plan {
    start,
    slots: max(start + packed.length, end_of(kept.keys())) * layout.width,
    packing: packed,
    others: Set.of(others),
    kept,
  }
}

fn pages_outside(map: PageMap, surveys: [survey.TableSurvey]) -> List<PageId> {
  claim every entry in map.locations.entries {
    result.has(entry.0) or any found in surveys { found.pages.has(entry.0) }
  }

  own = Set.of(surveys.flat_map(found => found.pages))
  map.locations.entries.map(entry => entry.0).filter(page => not own.has(page))
}

// The first number that's past all of these.
fn end_of(numbers: [Size]) -> Size {
  if numbers.max() is some(last) { last + 1 } else { 0 }
}

// Returns where the lowest row of this many neighborhoods starts that has none of those.
fn lowest_row(taken: Set<Neighborhood>, length: Size) -> Neighborhood {
  claim every near in result..result + length { not taken.has(near) }
  claim every lower in 0..result {
    any near in lower..lower + length { taken.has(near) }
  }

  var start: Neighborhood = 0, end: Neighborhood = 0
  while end < start + length {
    if taken.has(end) { start = end + 1 }
    end += 1
  }

  start
}

// Makes no commit if there's nothing left to do. The pager has to be as the plan found it.
pub fn Plan.carry_out(self, edit pager: Pager) {
  // Its commits write and remove no other table's pages, and have no budget to move any.
  claim before Pager.commit(_, draft, budget, _) {
    budget == 0 and every page in @others { not draft.writes(page) and not draft.removed.has(page) }
  }

  if not @is_in_place(pager.map) {
    row = @first_row(pager.map)
    @rebuild(edit pager, row)
    if row != @start { @shift(edit pager) }
    if not @is_in_place(pager.map) { panic("a repack puts each page where it was planned") }
  }

  // The slots that a commit vacates can only be cut off by the next.
  map = pager.map
  if pager.device.size(:pages) != @slots * page_size
      or map.root.next_page != @packing.next_page
      or map.root.free_ids != @packing.free_ids
      or map.root.sections.size != map.sections_needed() {
    @commit(edit pager, Draft { ..@draft(pager), trims_map: true })
  } else {
    // An earlier repack may have died after it cut the file, and before that was safe.
    pager.device.sync_size(:pages)
  }
}

fn Plan.commit<E>(
  self,
  edit pager: Pager,
  draft: Draft,
  supply: fn([PageId]) -> List<List<u8>> fails E = nothing_promised,
) {
  if draft.copies().any(page => @others.has(page)) or draft.removed.any(page => @others.has(page)) {
    panic("a repack leaves other tables' pages alone")
  }

  _ = pager.commit(draft, 0, supply)
}

fn Plan.draft(self, pager: Pager) -> Draft {
  Draft { ..pager.draft(), next_page: @packing.next_page, free_ids: @packing.free_ids }
}

fn Plan.is_in_place(self, map: PageMap) -> Bool {
  width = map.root.layout.width
  @packing.tables.all(packed => {
    map.root.tables[packed.found.name] == packed.top and packed.pages.all(page => {
      slot = @start * width + page.slot
      map.locations.get(page.id) == Location { slot, checksum: page.checksum }
        and map.homes.find(page.id) == slot / width
    })
  })
}

// It's the tables' own row if no page is there, and otherwise the lowest that's clear of it.
fn Plan.first_row(self, map: PageMap) -> Neighborhood {
  var taken = copy @kept
  for slot in map.live_slots(:pages) { taken.add(slot / map.root.layout.width) }
  if not taken.any(near => @start <= near < @start + @packing.length) { return @start }
  for near in @start..@start + @packing.length { taken.add(near) }
  lowest_row(taken, @packing.length)
}

// Commits the packed tables in place of the old ones, whose ids they may take.
fn Plan.rebuild(self, edit pager: Pager, row: Neighborhood) {
  var draft = @draft(pager)
  draft.assign(@packing.homes_from(row, pager.map.root.layout.width))
  for packed in @packing.tables {
    draft.tables[packed.found.name] = packed.top
    draft.remove(packed.found.pages.filter(page => not draft.promised.has(page)))
  }

  var maker = PageMaker(pager.map, @packing), device = pager.device.open_again()
  @commit(edit pager, draft, pages => pages.map(page => maker.make(@packing, edit device, page)))
}

// Commits copies of the packed pages in their own row.
fn Plan.shift(self, edit pager: Pager) {
  var draft = @draft(pager), device = pager.device.open_again()
  draft.assign(@packing.homes_from(@start, pager.map.root.layout.width))
  locations = copy pager.map.locations
  @commit(edit pager, draft, pages => {
    pages.map(page => device.read_page(:pages, locations.get(page) else panic("it's been packed")))
  })
}

// What the repack will change. The pager has to be as the plan found it.
pub fn Plan.report(self, pager: Pager) -> Text {
  width = pager.map.root.layout.width
  var lines = ""
  for packed in @packing.tables {
    before = Travel.over(packed.found.pages.map(page => pager.map.location_of(page).slot), width)
    after = Travel.over(packed.pages.map(page => page.slot), width)
    lines.add("{packed.found.name}: pages={before.pages}->{after.pages} ")
    lines.add("distance={before.distance}->{after.distance}\n")
  }

  lines + "slots={pager.device.size(:pages).ceil_div(page_size)}->{@slots}\n"
}
