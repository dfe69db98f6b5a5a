// A number for each of some pages. Pages that are made together have ids in a row, and are mostly
// looked up together, so this keeps them in blocks. That's a third of the size of a Map, and
// faster.
import ./page_ids { PageId }

const block_size = 16
const absent = -1

pub type PageNumbers { blocks: Map<Size, [Int; block_size]> = Map() }

pub fn PageNumbers.new() -> PageNumbers {
  claim every page: PageId { result.at(page) is none }

  PageNumbers {}
}

pub spec fn PageNumbers.at(self, page: PageId) -> Size? {
  opaque
  block = try @blocks.get(page / block_size)
  Size.of(block[page % block_size])
}

pub fn PageNumbers.get(self, page: PageId) -> Size? {
  claim result == @at(page)

  block = try @blocks.get(page / block_size)
  Size.of(block[page % block_size])
}

pub fn PageNumbers.put(edit self, page: PageId, number: Size) {
  claim every other: PageId {
    @at(other) == if other == page { number } else { (old self).at(other) }
  }

  @blocks.get_or_insert_by(page / block_size, () => [absent; block_size])[page % block_size] =
    number
}

pub fn PageNumbers.put_all(edit self, pages: [PageId], number: Size) {
  claim every page: PageId {
    @at(page) == if pages.has(page) { number } else { (old self).at(page) }
  }

  for page in pages { @put(page, number) }
}

pub fn PageNumbers.remove(edit self, page: PageId) {
  claim every other: PageId {
    @at(other) == if other == page { none } else { (old self).at(other) }
  }

  edit block = @blocks.get(page / block_size) else return
  block[page % block_size] = absent
  if block.all(number => number == absent) { _ = @blocks.swap_remove(page / block_size) }
}
