// Gives each page a home neighborhood, so that pages which a scan reads in a row share one.
import ./homecoming { PageId }
import ./page_numbers { PageNumbers }
import ./placement { Neighborhood }

// Where a new page comes in its table's scan. A table's first page is `apart` from all others.
pub type Position = before(PageId) | after(PageId) | apart

pub type Homes {
  // The most pages that may share a home. The rest of a neighborhood's slots are its spares.
  pub readonly capacity: Size,

  // The pages that each neighborhood is home to, in the order that a scan reads them.
  pub readonly residents: List<List<PageId>> = [],
  by_page: PageNumbers = PageNumbers(),
  no_vacancy_below: Neighborhood = 0,

  // The neighborhoods that have gained or lost a page since the last `settle`.
  changed: Set<Neighborhood> = Set(),
} where capacity > 0

pub fn Homes.new(capacity: Size) -> Homes {
  require capacity > 0

  Homes { capacity }
}

pub fn Homes.find(self, page: PageId) -> Neighborhood? { @by_page.get(page) }

pub fn Homes.home_of(self, page: PageId) -> Neighborhood {
  @find(page) else panic("every page has a home")
}

// Adds a page of a saved state, after the others that have the same home.
pub fn Homes.restore(edit self, page: PageId, home: Neighborhood) {
  if home >= @residents.size { @residents.grow_to(home + 1, []) }
  @residents[home].push(page)
  @by_page.put(page, home)
}

// Gives a new page its neighbor's home, which may leave that crowded until `settle`.
pub fn Homes.add(edit self, page: PageId, position: Position) {
  // Earlier tables spread out first, or a new one would land between their neighborhoods.
  if position is :apart { @divide_crowded() }

  (home, rank) = match position {
    :before(neighbor) => (@home_of(neighbor), @rank_of(neighbor))
    :after(neighbor) => (@home_of(neighbor), @rank_of(neighbor) + 1)
    :apart => (@vacancy_near(0), 0)
  }

  @residents[home].insert(rank, page)
  @by_page.put(page, home)
  @changed.add(home)
}

pub fn Homes.remove(edit self, page: PageId) {
  home = @home_of(page)
  rank = @rank_of(page)
  _ = @residents[home].remove(rank)
  @by_page.remove(page)
  @no_vacancy_below = min(@no_vacancy_below, home)
  @changed.add(home)
}

// Orders pages by their homes, and those that share one as a scan reads them.
pub fn Homes.order_of(self, page: PageId) -> Int { @home_of(page) * @capacity + @rank_of(page) }

// This searches from the end, since a bulk load adds thousands of pages there.
fn Homes.rank_of(self, page: PageId) -> Size {
  @residents[@home_of(page)].find_last_where(each => each == page)
    else panic("a page is among its home's residents")
}

// Returns the nearest neighborhood that's home to no page, and adds one if there's none.
fn Homes.vacancy_near(edit self, wanted: Neighborhood) -> Neighborhood {
  while @residents.get(@no_vacancy_below) is some([_, ..]) { @no_vacancy_below += 1 }

  var best: Neighborhood? = none
  for neighborhood in @no_vacancy_below..@residents.size {
    if not @residents[neighborhood].is_empty() { continue }
    if best is some(earlier) and (earlier - wanted).abs() < (neighborhood - wanted).abs() { break }
    best = neighborhood
  }

  if best is some(vacant) { return vacant }
  @residents.push([])
  @residents.size - 1
}

// Divides each crowded neighborhood, so that all have their spare slots again. Returns the
// neighborhoods whose residents have changed since the last call.
pub fn Homes.settle(edit self) -> Set<Neighborhood> {
  claim @capacity == old @capacity
  claim every pages in @residents { pages.size <= @capacity }

  @divide_crowded()

  // The saved map doesn't record vacancies at the end, and a store mustn't act differently for
  // having been opened again.
  while @residents.last() is some([]) { _ = @residents.pop() }

  replace(edit @changed, Set())
}

fn Homes.divide_crowded(edit self) {
  var neighborhood: Neighborhood = 0
  while neighborhood < @residents.size {
    if @residents[neighborhood].size > @capacity { @divide(neighborhood) }
    neighborhood += 1
  }
}

// Cuts a neighborhood's residents into equal runs. The first stays, and each of the others gets a
// vacant neighborhood. Whole runs go, rather than just the newcomers, so that a scan makes one seek
// for a run of pages and not one for each.
fn Homes.divide(edit self, crowded: Neighborhood) {
  require crowded < @residents.size
  claim @capacity == old @capacity and @residents.size >= old @residents.size
  claim every at, pages in @residents {
    pages.size <= @capacity
      or (at != crowded and at < old @residents.size and pages == (old @residents)[at])
  }

  pages = replace(edit @residents[crowded], [])
  var home = crowded, start = 0
  while start < pages.size {
    left = pages.size - start
    run = pages[start..start + left.ceil_div(left.ceil_div(@capacity))]
    if start > 0 { home = @vacancy_near(home) }
    for page in run { @by_page.put(page, home) }
    @residents[home] = run
    @changed.add(home)
    start += run.size
  }
}
