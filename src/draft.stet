// The changes to pages that one commit is to make. They stay in memory until then.
import ./homecoming { PageId }
import ./homes { Position }
import ./page_map { Tables }

pub data Draft {
  tables: Tables,
  next_page: PageId,
  contents: Map<PageId, List<u8>> = Map(),  // of each page that's new or changed
  added: List<(PageId, Position)> = [],
  removed: List<PageId> = [],

  // Rows of new pages whose contents only come during the commit: how many each has, by its first
  // page. Only that one is in `added`, and each of the others follows the one before.
  promised: Map<PageId, Size> = Map(),
}

pub fn Draft.add(edit self, position: Position, take contents: List<u8>) -> PageId {
  page = @next_page
  @next_page += 1
  @added.push((page, position))
  @contents[page] = contents
  page
}

// Adds a row of pages that starts a table, from `next_page` on.
pub fn Draft.promise(edit self, count: Size) {
  require count > 0

  @added.push((@next_page, :apart))
  @promised[@next_page] = count
  @next_page += count
}

// The pages that it writes.
pub fn Draft.copies(self) -> List<PageId> {
  claim result.size == @contents.size + @promised.values().sum()

  var pages = @contents.keys()
  for first, count in @promised {
    for page in first..first + count { pages.push(page) }
  }

  pages
}

pub fn Draft.remove(edit self, pages: [PageId]) {
  for page in pages { _ = @contents.swap_remove(page) }
  @removed.extend(pages)
}
