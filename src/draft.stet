// The changes to pages that one commit is to make. They stay in memory until then.
import ./homes { Position, has_no_repeats }
import ./page_ids { IdRow, PageId }
import ./placement { Neighborhood }
import ./root { Tables }

pub data Draft {
  tables: Tables,
  next_page: PageId,
  free_ids: List<IdRow> = [],  // which `add` takes before that, from the last row to the first
  contents: Map<PageId, List<u8>> = Map(),  // of each page that's new or changed
  added: List<(PageId, Position)> = [],
  removed: List<PageId> = [],

  // Rows of pages whose contents only come during the commit: how many each has, by its first
  // page. If that one is in `added`, each of the others follows the one before.
  promised: Map<PageId, Size> = Map(),

  // Promised pages, new or not, whose homes it chooses itself. They're in the order of a scan.
  assigned: List<(PageId, Neighborhood)> = [],

  // Whether to drop the map's sections that are past its last home.
  trims_map: Bool = false,
}

pub fn Draft.add(edit self, position: Position, take contents: List<u8>) -> PageId {
  page = @new_id()
  @added.push((page, position))
  @contents[page] = contents
  page
}

fn Draft.new_id(edit self) -> PageId {
  if @free_ids.pop() is some(row) {
    if row.count > 1 {
      @free_ids.push(IdRow { first: row.first + 1, count: row.count - 1 })
    }

    return row.first
  }

  @next_page += 1
  @next_page - 1
}

// Adds a row of pages that starts a table, from `next_page` on.
pub fn Draft.promise(edit self, count: Size) {
  require count > 0

  @added.push((@next_page, :apart))
  @promised[@next_page] = count
  @next_page += count
}

// Promises pages, and gives each this home in place of any that it has.
pub fn Draft.assign(edit self, take homes: List<(PageId, Neighborhood)>) {
  for page in homes.map(pair => pair.0).sorted() { @promised[page] = 1 }
  @assigned = homes
}

// Whether it adds or removes any page or chooses its home, and doesn't just change some.
pub fn Draft.reshapes(self) -> Bool {
  not (@added.is_empty() and @removed.is_empty() and @promised.is_empty() and @assigned.is_empty())
}

// Whether it leaves these tables, and all pages, as they are.
pub spec fn Draft.changes_nothing(self, tables: Tables) -> Bool {
  identical(@tables, tables) and @contents.is_empty() and not @reshapes() and not @trims_map
}

pub spec fn Draft.writes(self, page: PageId) -> Bool { @contents.has(page) or @promises(page) }

pub spec fn Draft.promises(self, page: PageId) -> Bool {
  any first, count in @promised { first <= page < first + count }
}

// The pages that it writes.
pub fn Draft.copies(self) -> List<PageId> {
  claim result.size == @contents.size + @promised.values().sum()
  claim if @promised.is_empty() { result == @contents.keys() }
  claim has_no_repeats(result) and every page: PageId { result.has(page) == @writes(page) }

  var pages = @contents.keys(), end: PageId = 0
  for first, count in @promised {
    invariant has_no_repeats(pages) and every page in pages { page < end or @contents.has(page) }

    for page in first..first + count {
      if page < end or @contents.has(page) { panic("a page is only written once") }
      pages.push(page)
      end = page + 1
    }
  }

  pages
}

pub fn Draft.remove(edit self, pages: [PageId]) {
  for page in pages { _ = @contents.swap_remove(page) }
  @removed.extend(pages)
}
