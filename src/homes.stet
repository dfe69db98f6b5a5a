// Gives each page a home neighborhood, so that pages which a scan reads in a row share one.
import ./outward { Search }
import ./page_ids { PageId }
import ./page_numbers { PageNumbers }
import ./placement { Neighborhood }
import ./scan_order

// Where a new page comes in its table's scan. A table's first page is `apart` from all others.
pub type Position = before(PageId) | after(PageId) | apart

pub type Homes {
  // The most pages that may share a home. The rest of a neighborhood's slots are its spares.
  pub readonly capacity: Size,

  // The pages that each neighborhood is home to, in the order that a scan reads them.
  pub readonly residents: List<List<PageId>> = [],
  by_page: PageNumbers = PageNumbers(),
  search: Search = Search {},  // for a vacancy

  // The neighborhoods that have gained or lost a page since the last `settle`.
  changed: Set<Neighborhood> = Set(),
} where capacity > 0
  // The index and the lists agree, and no page is listed twice.
  claim are_indexed(@residents, @by_page)
  claim every page: PageId {
    if @by_page.at(page) is some(home) { home < @residents.size and @residents[home].has(page) }
  }

spec fn are_indexed(residents: [List<PageId>], by_page: PageNumbers) -> Bool {
  every home, pages in residents {
    has_no_repeats(pages) and every page in pages { by_page.at(page) == home }
  }
}

pub spec fn has_no_repeats(pages: [PageId]) -> Bool {
  every i in 0..pages.size {
    every j in 0..i { pages[i] != pages[j] }
  }
}

pub spec fn Homes.at(self, page: PageId) -> Neighborhood? { @by_page.at(page) }
pub spec fn Homes.pages_at(self, home: Int) -> [PageId] { pages_in(@residents, home) }
pub spec fn Homes.has_changed(self, home: Neighborhood) -> Bool { @changed.has(home) }

pub spec fn Homes.is_settled(self) -> Bool {
  every home: Neighborhood { not @changed.has(home) }
}

spec fn pages_in(residents: [List<PageId>], home: Int) -> [PageId] {
  if 0 <= home < residents.size { residents[home] } else { [] }
}

// Whether every neighborhood whose residents differ from `earlier` is noted as changed.
pub spec fn Homes.follows(self, earlier: Homes) -> Bool {
  @capacity == earlier.capacity and every home: Neighborhood {
    @has_changed(home)
      or (not earlier.has_changed(home) and @pages_at(home) == earlier.pages_at(home))
  }
}

// Whether dividing the crowded neighborhoods may change this one.
pub spec fn Homes.is_crowded_or_vacant(self, home: Int) -> Bool {
  @pages_at(home).size > @capacity or @pages_at(home).is_empty()
}

// Whether it's `earlier` with some crowded neighborhoods divided among vacant ones.
spec fn Homes.is_division_of(self, earlier: Homes) -> Bool {
  @follows(earlier)
    and (every page: PageId { (@at(page) is none) == (earlier.at(page) is none) })
    and every home: Neighborhood {
      (earlier.is_crowded_or_vacant(home) and not @pages_at(home).is_empty())
        or (@pages_at(home) == earlier.pages_at(home)
          and @has_changed(home) == earlier.has_changed(home))
    }
}

pub fn Homes.new(capacity: Size) -> Homes {
  require capacity > 0
  claim result.is_settled() and every page: PageId { result.at(page) is none }

  Homes { capacity }
}

pub fn Homes.find(self, page: PageId) -> Neighborhood? { @by_page.get(page) }

pub fn Homes.home_of(self, page: PageId) -> Neighborhood {
  @find(page) else panic("every page has a home")
}

// Adds a page of a saved state, after the others that have the same home.
pub fn Homes.restore(edit self, page: PageId, home: Neighborhood) {
  proved require @at(page) is none
  claim if (old self).is_settled() { @is_settled() }
  claim every other: PageId {
    @at(other) == if other == page { home } else { (old self).at(other) }
  }

  if home >= @residents.size { @residents.grow_to(home + 1, []) }
  @residents[home].push(page)
  @by_page.put(page, home)
}

pub spec fn Position.is_beside(self, page: PageId) -> Bool {
  self is :before(neighbor) | :after(neighbor) and neighbor == page
}

pub spec fn adds_beside(added: [(PageId, Position)], page: PageId) -> Bool {
  any addition in added { addition.1.is_beside(page) }
}

// Whether it's `earlier` with some of these pages added.
pub spec fn Homes.has_grown(self, earlier: Homes, added: [(PageId, Position)]) -> Bool {
  @follows(earlier)
    and (every page: PageId { earlier.at(page) is none or @at(page) is not none })
    and every home: Neighborhood {
      if @has_changed(home) and not earlier.has_changed(home) {
        earlier.pages_at(home).size > earlier.capacity
          or (any page in earlier.pages_at(home) { adds_beside(added, page) })
          or (earlier.pages_at(home).is_empty() and not @pages_at(home).is_empty())
      }
    }
}

// Gives each new page its neighbor's home, which may leave that crowded until `settle`. A page that
// has a length in `rows` starts a row of that many ids, each of which follows the one before.
pub fn Homes.add_all(edit self, added: [(PageId, Position)], rows: Map<PageId, Size> = Map()) {
  claim @has_grown(old self, added)
  claim if added.is_empty() { identical(self, old self) }

  var unplaced: Unplaced = Map()
  for (page, position) in added {
    invariant @has_grown(old self, added) and @has_changed_all(unplaced)

    @add(page, position, edit unplaced)
    for next in page + 1..page + (rows.get(page) else 1) {
      invariant @has_grown(old self, added) and @has_changed_all(unplaced)
      invariant @at(next - 1) is some(home) and @has_changed(home)

      @add(next, :after(next - 1), edit unplaced)
    }
  }

  if not added.is_empty() { @put_in_order(unplaced) }
}

// A crowded list is too long to search and shift for each new page. So such pages wait at its end,
// and are noted here with their positions. `add_all` puts them in order before it returns.
type Unplaced = Map<Neighborhood, List<(PageId, Position)>>

spec fn Homes.has_changed_all(self, unplaced: Unplaced) -> Bool {
  every home: Neighborhood {
    if unplaced.has(home) { @has_changed(home) }
  }
}

fn Homes.add(edit self, page: PageId, position: Position, edit unplaced: Unplaced) {
  proved require @has_changed_all(unplaced)
  claim @has_changed_all(unplaced)
  claim @follows(old self) and (old self).at(page) is none
  claim every other: PageId {
    (@at(other) is none) == (other != page and (old self).at(other) is none)
  }

  claim if position is :before(neighbor) | :after(neighbor) { @at(page) == @at(neighbor) }
  claim @at(page) is some(home) and @has_changed(home)
  claim every home: Neighborhood {
    if @pages_at(home).is_empty() {
      (old self).pages_at(home).is_empty() and @has_changed(home) == (old self).has_changed(home)
    }
  }

  claim every home: Neighborhood {
    if @has_changed(home) and not (old self).has_changed(home) {
      match position {
        :before(neighbor) | :after(neighbor) => (old self).at(neighbor) == home
        :apart => (old self).is_crowded_or_vacant(home)
      }
    }
  }

  // Earlier tables spread out first, or a new one would land between their neighborhoods.
  if position is :apart {
    @put_in_order(replace(edit unplaced, Map()))
    @divide_crowded()
  }

  home = match position {
    :before(neighbor) | :after(neighbor) => @home_of(neighbor)
    :apart => vacancy_near(edit @residents, edit @search, 0)
  }

  if @find(page) is not none { panic("a page is only added once") }
  pages = @residents[home]
  is_last = position is :after(neighbor) and pages.last() == neighbor and not unplaced.has(home)
  if is_last {
    @residents[home].push(page)
  } else if pages.size <= @capacity {
    @residents[home].insert(@rank_for(position), page)
  } else {
    @residents[home].push(page)
    unplaced.get_or_insert(home, []).push((page, position))
  }

  @by_page.put(page, home)
  @changed.add(home)
}

// Where a new page goes in its home's list.
fn Homes.rank_for(self, position: Position) -> Size {
  match position {
    :before(neighbor) => @rank_of(neighbor)
    :after(neighbor) => @rank_of(neighbor) + 1
    :apart => 0
  }
}

fn Homes.put_in_order(edit self, unplaced: Unplaced) {
  proved require @has_changed_all(unplaced)
  claim @is_reordering_of(old self)

  for home, pages in unplaced {
    @residents[home] = scan_order.arranged(@residents[home].take(), pages)
  }
}

// Whether it's `earlier`, but for the order in some neighborhoods that had changed already.
spec fn Homes.is_reordering_of(self, earlier: Homes) -> Bool {
  @follows(earlier)
    and (every page: PageId { @at(page) == earlier.at(page) })
    and every home: Neighborhood {
      @has_changed(home) == earlier.has_changed(home)
        and @pages_at(home).size == earlier.pages_at(home).size
    }
}

pub fn Homes.remove(edit self, page: PageId) {
  claim @follows(old self)
  claim every other: PageId {
    @at(other) == if other == page { none } else { (old self).at(other) }
  }

  claim every home: Neighborhood {
    @has_changed(home) == ((old self).has_changed(home) or (old self).at(page) == home)
  }

  home = @home_of(page)
  rank = @rank_of(page)
  _ = @residents[home].remove(rank)
  @by_page.remove(page)
  @search.forget(home)
  @changed.add(home)
}

// Makes a page, new or not, the last resident of a neighborhood. Any that it skips to get there
// count as changed, since the saved map can't have a gap.
pub fn Homes.assign(edit self, page: PageId, home: Neighborhood) {
  claim @follows(old self)
  claim every other: PageId {
    @at(other) == if other == page { home } else { (old self).at(other) }
  }

  if @find(page) is not none { @remove(page) }
  for skipped in @residents.size..home { @changed.add(skipped) }
  @changed.add(home)
  @restore(page, home)
}

// Orders pages by their homes, and those that share one as a scan reads them. No neighborhood may
// be crowded, so call it after `settle`.
pub fn Homes.order_of(self, page: PageId) -> Int { @home_of(page) * @capacity + @rank_of(page) }

fn Homes.rank_of(self, page: PageId) -> Size {
  @residents[@home_of(page)].find_last_where(each => each == page)
    else panic("a page is among its home's residents")
}

// Returns the nearest neighborhood that's home to no page, and adds one if there's none.
fn vacancy_near(
  edit residents: List<List<PageId>>,
  edit search: Search,
  wanted: Neighborhood,
) -> Neighborhood {
  claim result < residents.size and residents[result].is_empty()
  claim residents == old residents
    or (residents == old residents + [[]] and result == old residents.size)

  search.start_at(wanted)
  while search.start > 0 or search.end < residents.size {
    near = if search.end < residents.size { search.next(wanted) } else { search.start - 1 }
    if residents[near].is_empty() { return near }
    search.pass(near)
  }

  residents.push([])
  residents.size - 1
}

// Divides each crowded neighborhood, so that all have their spare slots again. Returns the
// neighborhoods whose residents have changed since the last call.
pub fn Homes.settle(edit self) -> Set<Neighborhood> {
  claim @capacity == old @capacity
  claim every pages in @residents { pages.size <= @capacity }
  claim @is_settled()
    and every page: PageId { (@at(page) is none) == ((old self).at(page) is none) }
  claim every home: Neighborhood {
    result.has(home)
      == ((old self).has_changed(home) or @pages_at(home) != (old self).pages_at(home))
  }

  claim every home: Neighborhood {
    if @pages_at(home) != (old self).pages_at(home) {
      (old self).is_crowded_or_vacant(home) and not @pages_at(home).is_empty()
    }
  }

  @divide_crowded()

  // The saved map doesn't record vacancies at the end, and a store mustn't act differently for
  // having been opened again.
  while @residents.last() is some([]) { _ = @residents.pop() }

  replace(edit @changed, Set())
}

fn Homes.divide_crowded(edit self) {
  claim @is_division_of(old self)
  claim every pages in @residents { pages.size <= @capacity }

  var neighborhood: Neighborhood = 0
  while neighborhood < @residents.size {
    if @residents[neighborhood].size > @capacity { @divide(neighborhood) }
    neighborhood += 1
  }
}

// Cuts a neighborhood's residents into equal runs. The first stays, and each of the others gets a
// vacant neighborhood. Whole runs go, rather than just the newcomers, so that a scan makes one seek
// for a run of pages and not one for each.
fn Homes.divide(edit self, crowded: Neighborhood) {
  require crowded < @residents.size
  proved require @residents[crowded].size > @capacity
  claim @is_division_of(old self)
  claim @capacity == old @capacity and @residents.size >= old @residents.size
  claim every at, pages in @residents {
    pages.size <= @capacity
      or (at != crowded and at < old @residents.size and pages == (old @residents)[at])
  }

  pages = @residents[crowded].take()
  var home = crowded, start = 0
  while start < pages.size {
    invariant @residents.size >= old @residents.size and (start > 0 or home == crowded)
    invariant @residents[crowded].is_empty() == (start == 0)
      and @residents[crowded].size <= @capacity
    invariant every page in pages[start..] {
      @by_page.at(page) == crowded and not @residents[crowded].has(page)
    }

    invariant every page: PageId {
      if @by_page.at(page) is some(at) {
        pages[start..].has(page) or (at < @residents.size and @residents[at].has(page))
      }
    }

    invariant every at: Neighborhood {
      now = pages_in(@residents, at)
      if at == crowded {
        start == 0 or @changed.has(at)
      } else {
        (now == (old self).pages_at(at) and @changed.has(at) == (old self).has_changed(at))
          or ((old self).pages_at(at).is_empty() and 0 < now.size <= @capacity and @changed.has(at))
      }
    }

    left = pages.size - start
    run = pages[start..start + left.ceil_div(left.ceil_div(@capacity))]
    if start > 0 { home = vacancy_near(edit @residents, edit @search, home) }

    @by_page.put_all(run, home)
    @residents[home] = run
    @changed.add(home)
    start += run.size
  }
}

// A page's home only changes if the lists of both neighborhoods do.
pub proof fn homes_follow_lists(earlier: Homes, later: Homes) {
  claim every page: PageId {
    if earlier.at(page) != later.at(page) {
      every home: Neighborhood {
        if earlier.at(page) == home or later.at(page) == home {
          earlier.pages_at(home) != later.pages_at(home)
        }
      }
    }
  }
}
