// Neighborhoods have two slots here.
const near = Stray { page: 1, slot: 2, home: 0, section: 0 }
const far = Stray { page: 2, slot: 9, home: 0, section: 0 }
const other_section = Stray { page: 3, slot: 6, home: 1, section: 1 }

fn pages_moved(budget: Size, live: [Slot] = [], changed: [Section] = []) -> List<PageId> {
  strays = [near, far, other_section]
  var space = Space.around(strays.map(stray => stray.slot) + live, 2), sections = Set.of(changed)
  plan(strays, budget, edit space, edit sections).map(move => move.stray.page)
}

test "the farthest stray goes first" { expect pages_moved(9) == [2, 3, 1] }

test "the budget pays for the map's pages too, each of them once" {
  expect pages_moved(0) == []
  expect pages_moved(1) == []
  expect pages_moved(2) == [2]
  expect pages_moved(3) == [2, 1]
  expect pages_moved(4) == [2, 3]
  expect pages_moved(5) == [2, 3, 1]
}

test "a map page that the commit writes anyway costs nothing more" {
  expect pages_moved(1, changed: [1]) == [3]
}

test "a stray whose home is full waits, and doesn't hold up the others" {
  expect pages_moved(9, live: [0]) == [2, 3]
  expect pages_moved(2, live: [0, 1]) == [3]
}
