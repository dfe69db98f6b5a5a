// The pages that a load would give a table's records, and where it would put them. Only the
// branches are held. The leaves are made once to plan them, and again when they're written.
import ./device { Device, checksum, page_size }
import ./draft { Draft }
import ./homes { Homes, Position }
import ./node { Child }
import ./page_ids { IdRow, PageId }
import ./page_map { Layout, PageMap }
import ./placement { Neighborhood, Slot }
import ./refilling { Refill }
import ./survey { TableSurvey }
import ./tables

// Every commit writes the root, so that only keeps the longest rows of free ids. This many take
// about half a block. The next repack finds the others again.
const most_free_rows = 256

pub data PackedPage { id: PageId, slot: Slot, checksum: u32 }

pub data PackedTable {
  found: TableSurvey,  // the table as it is
  top: List<PageId>,
  pages: List<PackedPage>,  // in the order of a scan
  branches: Map<PageId, List<u8>>,
}

// Some tables, in a row of neighborhoods that starts at the file's first.
pub data Packing {
  tables: List<PackedTable>,
  length: Size,

  // The ids that are left for later pages.
  next_page: PageId,
  free_ids: List<IdRow>,
}

// Their pages get the lowest ids that aren't `in_use`, which are a load's own if none are.
pub fn pack(
  map: PageMap,
  edit device: Device,
  take surveys: List<TableSurvey>,
  in_use: [PageId],
) -> Packing {
  layout = map.root.layout
  var packed = List<PackedTable>(), length: Size = 0
  var draft = draft_around(in_use)
  for found in take surveys {
    (leaves, checksums) = add_leaves(edit draft, Refill(map, found), edit device)
    tables.set_table(edit draft, found.name, leaves)
    var branches = replace(edit draft.contents, Map())
    branches.retain((page, _) => not checksums.has(page))

    var pages = List<PackedPage>()
    for residents in homes_for(draft.added.take(), layout).residents {
      for rank, id in residents {
        sum = checksums.get(id) else checksum_of(branches[id])
        pages.push(PackedPage { id, slot: length * layout.width + rank, checksum: sum })
      }

      length += 1
    }

    packed.push(PackedTable { top: draft.tables[found.name], found, pages, branches })
  }

  var free_ids = draft.free_ids.sorted_by(row => -row.count)
  free_ids.truncate(most_free_rows)
  free_ids.sort_by(row => -row.first)
  Packing { tables: packed, length, next_page: draft.next_page, free_ids }
}

// The hints have a place for every id, so this draft fills the gaps first.
fn draft_around(in_use: [PageId]) -> Draft {
  var gaps = List<IdRow>(), next_page: PageId = 0
  for page in in_use.sorted() {
    if page > next_page {
      gaps.push(IdRow { first: next_page, count: page - next_page })
    }

    next_page = page + 1
  }

  Draft { tables: Map(), next_page, free_ids: gaps.reversed() }
}

// Adds their pages with no contents, and returns the checksums that those will have.
fn add_leaves(
  edit draft: Draft,
  take refill: Refill,
  edit device: Device,
) -> (List<Child>, Map<PageId, u32>) {
  var leaves = List<Child>(), checksums = Map<PageId, u32>(), position = Position.apart
  while refill.next(edit device) is some(leaf) {
    var pages = List<PageId>()
    for chunk in leaf.contents.chunks(page_size) {
      page = draft.add(position, [])
      checksums[page] = checksum_of(chunk)
      pages.push(page)
      position = :after(page)
    }

    leaves.push(Child { lowest_key: leaf.first_key, pages })
  }

  (leaves, checksums)
}

// The homes that a table's pages would get in an empty store.
fn homes_for(added: [(PageId, Position)], layout: Layout) -> Homes {
  var homes = Homes(layout.width - layout.spare)
  homes.add_all(added)
  _ = homes.settle()
  homes
}

// That of the page that has these contents, and then zeros.
fn checksum_of(contents: [u8]) -> u32 {
  var page = [u8(0); page_size]
  page[..contents.size].copy_from(contents)
  checksum(page)
}

// Each page's home, if the row starts at this neighborhood.
pub fn Packing.homes_from(self, start: Neighborhood, width: Size) -> List<(PageId, Neighborhood)> {
  @tables.flat_map(packed => packed.pages.map(page => (page.id, start + page.slot / width)))
}

// Makes a packing's pages in order, from the pages that its tables had when this was made.
pub type PageMaker {
  refills: List<Refill>,
  table: Size = 0,
  page: Size = 0,             // the next one's position in that table
  rest: List<List<u8>> = [],  // of the leaf that's under way, last first
}

pub fn PageMaker.new(map: PageMap, packing: Packing) -> PageMaker {
  PageMaker { refills: packing.tables.map(packed => Refill(map, packed.found)) }
}

pub fn PageMaker.make(edit self, packing: Packing, edit device: Device, id: PageId) -> List<u8> {
  if @page == packing.tables[@table].pages.size { (@table, @page) = (@table + 1, 0) }
  packed = packing.tables[@table]
  contents = if packed.branches.get(id) is some(branch) { branch } else { @of_leaf(edit device) }
  planned = packed.pages[@page]
  if (id, checksum_of(contents)) != (planned.id, planned.checksum) {
    panic("each page is made in its turn, and as it was planned")
  }

  @page += 1
  contents
}

fn PageMaker.of_leaf(edit self, edit device: Device) -> List<u8> {
  if @rest.is_empty() {
    leaf = @refills[@table].next(edit device) else panic("it's a planned leaf")
    for chunk in leaf.contents.chunks(page_size) { @rest.push(chunk) }
    @rest.reverse()
  }

  @rest.remove(@rest.size - 1)
}
