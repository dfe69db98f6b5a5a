// Lays tables out as a load would. A plan only reads, and checks all that the repack will need.
import ./device { page_size }
import ./homecoming { PageId }
import ./packing { Packing }
import ./page_map { PageMap }
import ./pager { Pager }
import ./placement { Neighborhood }
import ./simulated_disk { Travel }
import ./survey

pub type Refusal = no_homes | no_such_table

pub type Plan {
  packing: Packing,
  start: Neighborhood,  // of the row that the tables end up in
  next_page: PageId,
  slots: Size,  // in the file, at the end
}

// With no name, it's for the whole store.
pub fn plan(edit pager: Pager, name: Str?) -> Plan {
  layout = pager.map.root.layout
  if layout.placement is :first_free { fail Refusal.no_homes }
  if name is some(wanted) and not pager.map.root.tables.has(wanted) { fail Refusal.no_such_table }

  surveys = survey.survey(edit pager, name)
  _ = pager.map.whole_space()  // A commit would find the same damage.
  others = pages_outside(pager.map, surveys)
  var kept = Set<Neighborhood>()
  for page in others {
    kept.add(pager.map.homes.home_of(page))
    kept.add(pager.map.location_of(page).slot / layout.width)
  }

  var device = pager.device.open_again()
  packed = packing.pack(pager.map, edit device, surveys, Set.of(others))
  start = lowest_row(kept, packed.length)
  Plan {
    start,
    next_page: max(packed.next_page, end_of(others)),
    slots: max(start + packed.length, end_of(kept.keys())) * layout.width,
    packing: packed,
  }
}

fn pages_outside(map: PageMap, surveys: [survey.TableSurvey]) -> List<PageId> {
  own = Set.of(surveys.flat_map(found => found.pages))
  map.locations.entries.map(entry => entry.0).filter(page => not own.has(page))
}

// The first number that's past all of these.
fn end_of(numbers: [Size]) -> Size {
  if numbers.max() is some(last) { last + 1 } else { 0 }
}

// Returns where the lowest row of this many neighborhoods starts that has none of those.
fn lowest_row(taken: Set<Neighborhood>, length: Size) -> Neighborhood {
  claim every near in result..result + length { not taken.has(near) }
  claim every lower in 0..result {
    any near in lower..lower + length { taken.has(near) }
  }

  var start: Neighborhood = 0, end: Neighborhood = 0
  while end < start + length {
    if taken.has(end) { start = end + 1 }
    end += 1
  }

  start
}

// What the repack will change. The pager has to be as the plan found it.
pub fn Plan.report(self, pager: Pager) -> Text {
  width = pager.map.root.layout.width
  var lines = ""
  for packed in @packing.tables {
    before = Travel.over(packed.found.pages.map(page => pager.map.location_of(page).slot), width)
    after = Travel.over(packed.pages.map(page => page.slot), width)
    lines.add("{packed.found.name}: pages={before.pages}->{after.pages} ")
    lines.add("distance={before.distance}->{after.distance}\n")
  }

  lines + "slots={pager.device.size(:pages).ceil_div(page_size)}->{@slots}\n"
}
