// Puts a crowded neighborhood's pages in the order of a scan, all at once. A load gives one
// neighborhood all of its pages at first, so inserting each in turn would take quadratic time.
import ./homes { Position, has_no_repeats }
import ./page_ids { PageId }
import ./page_numbers { PageNumbers }

// `pages` are in the order that they were added, and so are `unplaced`. Each of those goes at its
// position among the earlier pages, and any other page goes after them all.
pub fn arranged(take pages: List<PageId>, unplaced: [(PageId, Position)]) -> List<PageId> {
  // No page is lost, repeated or made up.
  claim result.size == old pages.size
  claim every page: PageId { result.has(page) == (old pages).has(page) }
  claim if has_no_repeats(old pages) { has_no_repeats(result) }

  ranks = ranks_of(pages, unplaced)
  pages.sort_by_int(page => number_of(ranks, page))
  pages
}

fn ranks_of(pages: [PageId], unplaced: [(PageId, Position)]) -> PageNumbers {
  // A ring of the pages' indexes, in which `end` comes between the last and the first.
  end = pages.size
  var next = List.filled(end + 1, end), previous = List.filled(end + 1, end)
  var numbers = PageNumbers(), rest = unplaced
  for index, page in pages {
    var left = previous[end]
    if rest.first() is some((added, position)) and added == page {
      rest = rest[1..]
      match position {
        :before(neighbor) => left = previous[number_of(numbers, neighbor)]
        :after(neighbor) => left = number_of(numbers, neighbor)
        :apart => {}
      }
    }

    right = next[left]
    (previous[index], next[index]) = (left, right)
    (next[left], previous[right]) = (index, index)
    numbers.put(page, index)
  }

  var at = end
  for rank in 0..end {
    at = next[at]
    numbers.put(pages[at], rank)
  }

  numbers
}

fn number_of(numbers: PageNumbers, page: PageId) -> Size {
  numbers.get(page) else panic("a page is added beside one that has the same home")
}
