import random

// The pages from `first` up to `end`, each after the one before, and the first at `position`.
fn row(first: PageId, end: PageId, position: Position) -> List<(PageId, Position)> {
  List.filled_by(
    end - first,
    i => (first + i, if i == 0 { position } else { :after(first + i - 1) }),
  )
}

// A table of the pages 0 to `count - 1`, in neighborhoods that are home to four pages at most.
fn table_of(count: Size) -> Homes {
  var homes = Homes(4)
  homes.add_all(row(0, count, :apart))
  _ = homes.settle()
  homes
}

test "a new table is spread evenly over neighborhoods in a row" {
  expect table_of(4).residents == [[0, 1, 2, 3]]
  expect table_of(10).residents == [[0, 1, 2, 3], [4, 5, 6], [7, 8, 9]]
}

test "a new page shares its neighbor's home, and a new table gets its own" {
  var homes = table_of(6)
  homes.add_all([(6, :before(3)), (7, :apart)])
  expect homes.settle().keys() == [1, 2]
  expect homes.residents == [[0, 1, 2], [6, 3, 4, 5], [7]]
  expect homes.settle().is_empty()
}

test "tables that are made together don't interleave" {
  var homes = Homes(2)
  homes.add_all(row(0, 3, :apart) + row(3, 6, :apart))
  _ = homes.settle()
  expect homes.residents == [[0, 1], [2], [3, 4], [5]]
}

test "a crowded neighborhood gives its later half a new home" {
  var homes = table_of(8)
  homes.add_all([(8, :after(0))])
  expect homes.settle().keys() == [0, 2]
  expect homes.residents == [[0, 8, 1], [4, 5, 6, 7], [2, 3]]
  expect homes.home_of(8) == 0 and homes.home_of(2) == 2
}

test "the nearest vacant neighborhood is used again" {
  var homes = table_of(16)
  for page in [0, 1, 2, 3, 12, 13, 14, 15] { homes.remove(page) }
  homes.add_all([(16, :after(11))])
  _ = homes.settle()
  expect homes.residents == [[], [4, 5, 6, 7], [8, 9, 10], [11, 16]]
}

test "vacancies at the end are forgotten, as they are in a saved map" {
  var homes = table_of(16)
  for page in [0, 1, 2, 3, 12, 13, 14, 15] { homes.remove(page) }
  expect homes.settle().keys() == [0, 3]
  expect homes.residents == [[], [4, 5, 6, 7], [8, 9, 10, 11]]
}

type Step = add_before(u8) | add_after(u8) | remove(u8)

fn expect_unbroken_runs(homes: Homes, scan: [PageId]) {
  expect homes.residents.sum(pages => pages.size) == scan.size
  for run in scan.chunks_by(page => homes.home_of(page)) {
    expect homes.residents[homes.home_of(run[0])] == run
  }
}

test "each neighborhood is home to an unbroken run of the scan, even while it's crowded" (
  steps: List<Step>,
) {
  steps_per_commit = each(3, 1000)
  var homes = table_of(7), scan: List<PageId> = [0, 1, 2, 3, 4, 5, 6]
  var added = List<(PageId, Position)>()
  for i, step in steps {
    page = 7 + i
    match step {
      :add_before(pick) => {
        added.push((page, :before(scan[pick % scan.size])))
        scan.insert(pick % scan.size, page)
      }
      :add_after(pick) => {
        added.push((page, :after(scan[pick % scan.size])))
        scan.insert(pick % scan.size + 1, page)
      }
      :remove(pick) => if scan.size > 1 {
        homes.add_all(added.take())
        homes.remove(scan.remove(pick % scan.size))
      }
    }

    if i % steps_per_commit == 0 {
      homes.add_all(added.take())
      _ = homes.settle()
    }
  }

  homes.add_all(added)
  expect_unbroken_runs(homes, scan)
  _ = homes.settle()
  expect_unbroken_runs(homes, scan)
  expect homes.residents.all(pages => pages.size <= 4)
}

// A search that goes over the same neighborhoods again and again runs out of time here.
test "growing into others' old room takes time in step with the pages, wherever it is" {
  count = 400_000
  var homes = table_of(count)
  (first, end) = each((0, count - 4), (4, count - 4), (count / 4, 3 * count / 4))
  for page in first..end { homes.remove(page) }
  _ = homes.settle()

  start = each(if first > 0 { 0 } else { end }, count - 1)
  homes.add_all(row(count, 2 * count, :after(start)))
  _ = homes.settle()
  expect homes.residents.sum(pages => pages.size) == 2 * count - (end - first)
}

type Few = Size where it < 12

test "a division takes the nearest vacancy, or the later of two" (rounds: List<(Few, Few)>) {
  var homes = table_of(48), next_page = 48
  for (emptied, grown) in rounds {
    for page in copy homes.residents.get(emptied) else [] { homes.remove(page) }
    _ = homes.settle()
    neighbor = copy (homes.residents.get(grown) else []).first() else continue

    var vacant = homes.residents.size
    for near, pages in homes.residents {
      is_nearest = vacant == homes.residents.size or (near - grown).abs() <= (vacant - grown).abs()
      if pages.is_empty() and is_nearest { vacant = near }
    }

    while homes.residents[grown].size <= 4 {
      homes.add_all([(next_page, :after(neighbor))])
      next_page += 1
    }

    expect homes.settle().keys() == [grown, vacant]
  }
}

type Growth = appended | prepended | in_levels | scattered

// Anything that goes through a crowded neighborhood for each new page runs out of time here.
test "adding many pages at once takes time in step with them, wherever they go" {
  (count, growth) = (400_000, each(Growth.all))
  var homes = table_of(1), rng = random.new(1), added = List<(PageId, Position)>()
  for page in 1..count {
    position: Position = match growth {
      :appended => :after(page - 1)
      :prepended => :before(page - 1)
      :in_levels => if page < count / 2 { :after(page - 1) } else { :before(page - count / 2) }
      :scattered => :after(rng.below(page))
    }

    added.push((page, position))
  }

  homes.add_all(added)
  _ = homes.settle()
  expect homes.residents.size == count / 4
}
