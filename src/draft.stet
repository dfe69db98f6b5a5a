// The changes to pages that one commit is to make. They stay in memory until then.
import ./homecoming { PageId }
import ./homes { Position }
import ./page_map { Tables }

pub data Draft {
  tables: Tables,
  next_page: PageId,
  contents: Map<PageId, List<u8>> = Map(),  // of each page that's new or changed
  promised: List<PageId> = [],              // new pages whose contents come during the commit
  added: List<(PageId, Position)> = [],
  removed: List<PageId> = [],
}

pub fn Draft.add(edit self, position: Position, take contents: List<u8>) -> PageId {
  page = @new_page(position)
  @contents[page] = contents
  page
}

pub fn Draft.promise(edit self, position: Position) -> PageId {
  page = @new_page(position)
  @promised.push(page)
  page
}

fn Draft.new_page(edit self, position: Position) -> PageId {
  page = @next_page
  @next_page += 1
  @added.push((page, position))
  page
}

// How many pages it writes.
pub fn Draft.copies(self) -> Size { @contents.size + @promised.size }

pub fn Draft.remove(edit self, pages: [PageId]) {
  for page in pages { _ = @contents.swap_remove(page) }
  @removed.extend(pages)
}
