// Reports on how a store's tables lie on the disk, and checks that they're sound.
import unicode
import ./device { Damaged }
import ./node { Child, StoredNode }
import ./page_ids { PageId }
import ./pager { Pager }
import ./simulated_disk { Travel }

pub data TableSurvey {
  name: Text,
  records: Size = 0,
  weight: Size = 0,                 // of all its records
  pages: List<PageId> = [],         // in the order that a scan reads them
  leaves: List<(Size, Size)> = [],  // where each starts and ends among those
}

// Reads every page. Fails unless each table's keys are in order, and each page of the map is in
// one table and has a slot to itself. With `only`, it leaves out all the other tables.
pub fn survey(edit pager: Pager, only: Str? = none) -> List<TableSurvey> {
  pager.read_whole_map()
  var surveys = List<TableSurvey>(), slots = Set<Size>()
  for name in pager.map.root.tables.keys().sorted() {
    if only is some(wanted) and name != wanted { continue }
    found = survey_table(edit pager, name)
    for page in found.pages {
      slot = pager.map.location_of(page).slot
      if slots.has(slot) { fail Damaged.slot(:pages, slot) }
      slots.add(slot)
    }

    surveys.push(found)
  }

  if only is none and slots.size != pager.map.locations.entries.size { fail Damaged.lost_pages }
  surveys
}

fn survey_table(edit pager: Pager, name: Str) -> TableSurvey {
  var found = TableSurvey { name }, last_key: Text? = none

  // The nodes that are still to be read. The top has no parent to give it a key.
  var pending: List<Child> = [Child { lowest_key: "", pages: pager.map.root.tables[name] }]
  while pending.pop() is some(next) {
    pages = next.pages
    is_top = found.pages.is_empty()
    found.pages.extend(pages)
    stored = StoredNode.read(edit pager, pages)
    decoded = stored.decode()
    if not (is_top or next.has_right_key(decoded, last_key)) { fail stored.damage() }

    match decoded {
      :leaf(records) => {
        found.leaves.push((found.pages.size - pages.size, found.pages.size))
        for record in records {
          if last_key is some(last) and last >= record.key { fail stored.damage() }
          last_key = record.key
          found.records += 1
          found.weight += record.weight()
        }
      }
      :branch(children) => for child in reverse children { pending.push(child) }
    }
  }

  found
}

// A row for each table, with what a scan of it costs on the simulated disk.
pub fn statistics(pager: Pager, surveys: [TableSurvey]) -> Text {
  strays = Set.of(pager.map.strays().map(stray => stray.page))
  var rows: List<List<Text>> = [["table", "records", "pages", "strays", "distance", "seeks"]]
  for found in surveys {
    slots = found.pages.map(page => pager.map.location_of(page).slot)
    travel = Travel.over(slots, pager.map.root.layout.width)
    numbers: List<Int> = [
      found.records,
      travel.pages,
      found.pages.count(page => strays.has(page)),
      travel.distance,
      travel.seeks,
    ]
    var row: List<Text> = [found.name]
    row.append(numbers.map(number => "{number}"))
    rows.push(row)
  }

  unicode.format_table(rows, [:left, :right, :right, :right, :right, :right])
}

// A line for each neighborhood, with a mark for each of its slots and the table whose home it is.
pub fn picture(pager: Pager, surveys: [TableSurvey]) -> Text {
  map = pager.map
  width = map.root.layout.width
  var marks = List<Char>(), owners = Map<Size, Text>()
  for found in surveys {
    for page in found.pages {
      slot = map.location_of(page).slot
      marks.grow_to((slot + 1).round_up(width), '.')
      marks[slot] = '#'
      if map.root.layout.placement is :near_home {
        home = map.homes.home_of(page)
        marks.grow_to((home + 1) * width, '.')
        owners[home] = found.name
      }
    }
  }

  for stray in map.strays() {
    marks[stray.slot] = if stray.home < stray.slot / width { '^' } else { 'v' }
  }

  var lines = ""
  for neighborhood in 0..marks.size / width {
    lines.add("{neighborhood}  ".pad_start(7))
    for mark in marks[neighborhood * width..(neighborhood + 1) * width] { lines.push_char(mark) }
    if owners.get(neighborhood) is some(name) { lines.add("  {name}") }
    lines.push('\n')
  }

  lines
}
