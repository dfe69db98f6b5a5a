import sim
import system { FakeDisk }
import ./page_ids { PageId }
import ./page_map { Placement }
import ./simulated_store { empty_store, reopened, whole_map_of }
import ./simulation { disk_of }
import ./tables { Change }
import ./worn_store { any_store, names_in, records_of }

with Fs, Disk, FileInfo, FileControl = FakeDisk.new()

// Gives a table one record, which takes this many pages.
fn fill(edit pager: Pager, name: Str, pages: Size, letter: Str) {
  value = letter.repeat(pages * 4096 - 2000)
  _ = tables.commit(edit pager, [Change { table: name, key: "k", value }], 0)
}

// A worn store, some of whose tables have then been written again with no budget.
fn any_stormy_store(rounds: u8) -> Pager {
  var pager = any_store(rounds)
  for letter in ["p", "q", "r", "s", "t"] {
    fill(edit pager, sim.one_of(["a", "b", "d"]), 1 + Sim.below(12), letter)
  }

  reopened(pager)
}

fn strays_in(pager: Pager) -> Set<PageId> {
  map = whole_map_of(pager)
  pages = map.locations.entries.map(entry => entry.0)
  Set.of(pages.filter(page => {
    map.location_of(page).slot / map.root.layout.width != map.homes.home_of(page)
  }))
}

// Runs a plain `tidy` again and again, until one moves nothing. Returns the others' receipts.
fn tidy_by_hand(edit pager: Pager, budget: Size) -> List<Receipt> {
  var receipts = List<Receipt>()
  loop {
    pager = reopened(pager)
    receipt = tables.commit(edit pager, [], budget)
    if receipt.moves == 0 { return receipts }
    receipts.push(receipt)
  }
}

test "every stray goes home, and nothing else changes" (rounds: u8) {
  var pager = any_stormy_store(rounds)
  (before, strays, budget) = (reopened(pager), strays_in(pager), sim.one_of([2, 3, 16, 1000]))
  moved = bring_all_home(edit pager, budget, receipt => {
    expect receipt.moves > 0 and receipt.extra_writes <= budget and receipt.copies == 0
  })

  expect moved == strays.size and strays_in(pager).is_empty()
  expect records_of(pager, names_in(pager)) == records_of(before, names_in(before))
  (was, now) = (whole_map_of(before), whole_map_of(pager))
  expect now.homes.residents == was.homes.residents
  for (page, location) in was.locations.entries {
    expect strays.has(page) or now.location_of(page) == location
  }
}

test "it makes the commits that plain tidies would" (rounds: u8) {
  var pager = any_stormy_store(rounds), by_hand = reopened(pager), receipts = List<Receipt>()
  budget = sim.one_of([2, 3, 5, 16])
  _ = bring_all_home(edit pager, budget, receipt => receipts.push(receipt))
  expect receipts == tidy_by_hand(edit by_hand, budget)
  expect whole_map_of(pager).locations.entries == whole_map_of(by_hand).locations.entries
}

test "with no strays, it reads no page and writes none, whatever the budget" {
  var pager = empty_store(each(Placement.all))
  if each(true, false) { fill(edit pager, "a", 5, "x") }
  pager = reopened(pager)
  before = copy disk_of(pager)
  expect bring_all_home(edit pager, each(0, 1, 16), _ => panic("it makes no commit")) == 0
  expect disk_of(pager) == before and pager.map.locations.entries.is_empty()
}

test "a budget that pays for no move is refused before any commit" {
  var pager = empty_store()
  for letter in ["x", "y"] { fill(edit pager, "a", 3, letter) }
  before = copy disk_of(pager)
  expect bring_all_home(edit pager, each(0, 1), _ => {}) fails BudgetTooSmall {}
  expect disk_of(pager) == before
  expect bring_all_home(edit pager, 2, _ => {}) == 2
}

fn spoiled(pager: Pager, slots: [Slot]) -> Pager {
  var disk = copy disk_of(pager)
  for slot in slots { disk.slots(:pages)[slot][9] ^= 1 }
  Pager.open(:simulated(disk))
}

test "damaged strays stay and fail it, once all the others that can have moved" (rounds: u8) {
  sound = any_stormy_store(rounds)
  slots = whole_map_of(sound).strays().map(stray => stray.slot).filter(_ => Sim.below(3) == 0)
  if slots.is_empty() { return }

  var pager = spoiled(sound, slots), by_hand = reopened(pager), receipts = List<Receipt>()
  budget = sim.one_of([2, 3, 16])
  expect bring_all_home(edit pager, budget, receipt => receipts.push(receipt)) fails Damaged.slot(
    :pages, _,
  )
  _ = tidy_by_hand(edit by_hand, budget)
  expect whole_map_of(pager).locations.entries == whole_map_of(by_hand).locations.entries
  expect receipts[..receipts.size - 1].all(receipt => receipt.moves > 0)

  warned_of = receipts.flat_map(receipt => receipt.damaged)
  expect Set.of(warned_of).size == warned_of.size and Set.of(slots).has_all(Set.of(warned_of))

  // With the damage undone, all the records are there.
  expect records_of(spoiled(pager, slots), names_in(pager)) == records_of(sound, names_in(sound))
}

// Four strays of `a` fill the slots 8 to 11, which are the home of the one page of `b`.
fn store_with_full_home() -> Pager {
  var pager = empty_store()
  for letter in ["x", "y"] { fill(edit pager, "a", 6, letter) }
  fill(edit pager, "b", 1, "x")
  pager
}

test "a stray whose home is full of others goes there once they've left" {
  var pager = store_with_full_home(), moves = List<Size>()
  expect bring_all_home(edit pager, 100, receipt => moves.push(receipt.moves)) == 5
  expect moves == [4, 1]
}

test "it stops when damaged strays fill the home of a sound one" {
  var pager = spoiled(store_with_full_home(), [8, 9, 10, 11]), moves = List<Size>()
  expect bring_all_home(edit pager, 100, receipt => moves.push(receipt.moves)) fails Damaged.slot(
    :pages,
    8,
  )
  expect moves == [0] and strays_in(pager).size == 5
}
