import sim
import system { FakeDisk }
import ./page_map { Placement }
import ./plain_pager { PlainPager }
import ./simulated_disk { SimulatedDisk }
import ./simulated_store { empty_store, new_store, reopened, whole_map_of }
import ./simulation { disk_of }
import ./store_files { StoreFiles }

with Fs, Disk, FileInfo, FileControl = FakeDisk.new()

// Drafts a new store's first table, each page of which holds its own id. Also returns its pages.
fn first_table(pager: Pager, count: Size) -> (Draft, List<PageId>) {
  var draft = pager.draft(), pages = List<PageId>()
  for page in 0..count {
    pages.push(draft.add(if page == 0 { :apart } else { :after(page - 1) }, [u8(page)]))
  }

  (draft, pages)
}

// Commits one table of the pages 0 to 8, in three neighborhoods of three pages and a spare.
fn nine_pages(placement: Placement = :near_home) -> Pager {
  var pager = empty_store(placement)
  _ = pager.commit(first_table(pager, 9).0, 0)
  pager
}

fn Pager.update(edit self, pages: [PageId], budget: Size = 0) -> Receipt {
  var draft = @draft()
  for page in pages { draft.contents[page] = [u8(page), 1] }
  @commit(draft, budget)
}

fn Pager.slots(self) -> List<Size> { List.filled_by(9, page => @map.location_of(page).slot) }

test "a copy takes its neighborhood's spare, and the slot that it left is the next spare" {
  var pager = nine_pages()
  expect pager.slots() == [0, 1, 2, 4, 5, 6, 8, 9, 10]
  expect pager.update([4]).spills == 0
  expect pager.slots() == [0, 1, 2, 4, 7, 6, 8, 9, 10]
  expect pager.update([3]).spills == 0
  expect pager.slots() == [0, 1, 2, 5, 7, 6, 8, 9, 10]
}

test "copies spill outward once the spares run out" {
  var pager = nine_pages()
  expect pager.update([3, 4, 5]).spills == 2
  expect pager.slots() == [0, 1, 2, 7, 11, 3, 8, 9, 10]
}

test "first-free placement takes the lowest free slot" {
  var pager = nine_pages(:first_free)
  expect pager.slots() == [0, 1, 2, 3, 4, 5, 6, 7, 8]
  _ = pager.update([1])
  _ = pager.update([6, 7])
  expect pager.slots() == [0, 9, 2, 3, 4, 5, 1, 10, 8]
}

test "a later commit brings strays home, as far as its budget goes" {
  var pager = nine_pages()

  // The slots that this commit vacates aren't free yet, so nothing can move.
  expect pager.update([3, 4, 5], budget: 9).moves == 0
  expect pager.update([], budget: 1).moves == 0
  expect pager.update([], budget: 2)
    == Receipt { commit: 4, copies: 0, spills: 0, map_writes: 0, moves: 1, extra_writes: 2 }
  expect pager.slots() == [0, 1, 2, 7, 4, 3, 8, 9, 10]
  expect pager.update([8], budget: 1)
    == Receipt { commit: 5, copies: 1, spills: 0, map_writes: 1, moves: 1, extra_writes: 1 }
  expect pager.slots() == [0, 1, 2, 7, 4, 5, 8, 9, 11]
}

test "the map's pages go around their file, which stays small" {
  var pager = nine_pages()
  slots = List.filled_by(6, _ => {
    _ = pager.update([0])
    pager.map.live_slots(:map)[0]
  })

  expect slots == [1, 2, 3, 0, 1, 2] and disk_of(pager).slots(:map).size == 4
}

test "a map that has two pages in one slot is damaged, and takes no commit" {
  var pager = nine_pages(:first_free), disk = Device.simulated(copy disk_of(pager))
  var entries = pager.map.entries_of(0), root = copy pager.map.root
  entries[1].slot = entries[0].slot
  root.sections[0] = disk.write_page(:map, root.sections[0].slot, section_page.encode(entries))
  disk.switch_root(root.encode())
  var reader = Pager.open(disk)
  expect reader.update([0]) fails Damaged.slot(:pages, 0)
}

test "a disk that fails to read a stray isn't taken for damage" {
  layout = Layout { width: 4, spare: 1, placement: :near_home }
  var pager = Pager.create(:files(StoreFiles.create("grid")), layout), draft = pager.draft()
  _ = draft.add(:after(draft.add(:apart, [0])), [1])
  _ = draft.add(:after(1), [2])
  _ = pager.commit(draft, 0)
  expect pager.update([0, 1, 2]).spills == 2
  Disk.read_at.answer_next(:failed(:denied))
  expect pager.update([], budget: 9) fails io.Error { .. }
}

// Writes pages afresh in these homes, each with its id and a 2.
fn Pager.assign(edit self, homes: [(PageId, Neighborhood)], removed: [PageId] = []) {
  var draft = @draft()
  draft.assign(homes)
  draft.remove(removed)
  for (page, _) in homes { draft.next_page = max(draft.next_page, page + 1) }
  _ = @commit(draft, 0, pages => pages.map(page => [u8(page), 2]))
}

test "pages that are assigned homes lie there in order, whether they're new or not" {
  var pager = nine_pages()
  old_root = copy disk_of(pager).root
  pager.assign([(4, 3), (9, 3), (0, 3), (3, 4)], removed: [5])
  expect pager.map.homes.residents == [[1, 2], [], [6, 7, 8], [4, 9, 0], [3]]
  expect [4, 9, 0, 3].map(page => pager.locate(page).slot) == [12, 13, 14, 16]
  expect pager.read(4)[..2] == [4, 2] and pager.map.strays().is_empty()
  expect pages_on(SimulatedDisk { ..disk_of(pager), root: old_root })
    == pages_on(disk_of(nine_pages()))
}

test "a home that's assigned far past the end leaves no gap in the map" {
  var pager = nine_pages()
  pager.assign([(8, 100)])
  expect pager.map.root.sections.size == 4
  expect whole_map_of(pager).homes.residents == pager.map.homes.residents
}

test "trimming the map drops just the sections past its last home, and it can grow again" {
  var pager = nine_pages()
  pager.assign([(7, 40), (8, 100)])
  pager.assign([(8, 2)])
  expect pager.map.root.sections.size == 4
  _ = pager.commit(Draft { ..pager.draft(), trims_map: true }, 0)
  expect pager.map.root.sections.size == 2 and pages_on(disk_of(pager)).size == 9
  pager.assign([(8, 100)])
  expect whole_map_of(pager).homes.residents == pager.map.homes.residents
}

type Budget = Size where it <= 6
type Edit = add_after(u8) | change(u8) | remove(u8)

// Makes the edits in a draft, and in `model`, which has the first byte of each page.
fn draft_of(pager: Pager, edits: [Edit], edit model: Map<PageId, u8>) -> Draft {
  var draft = pager.draft()
  for step in edits {
    pages = model.keys()
    match step {
      :add_after(pick) => {
        page = draft.add(:after(pages[pick % pages.size]), [pick])
        model[page] = pick
      }
      :change(pick) => {
        page = pages[pick % pages.size]
        model[page] = model[page] +% 1
        draft.contents[page] = [model[page]]
      }
      :remove(pick) => if pages.size > 1 {
        _ = model.swap_remove(pages[pick % pages.size])
        draft.remove([pages[pick % pages.size]])
      }
    }
  }

  draft
}

fn pages_on(take disk: SimulatedDisk) -> Map<PageId, u8> {
  var pager = Pager.open(:simulated(disk)), found = Map<PageId, u8>()
  pager.read_whole_map()
  for (page, _) in copy pager.map.locations.entries { found[page] = pager.read(page)[0] }
  found
}

test "after a commit, the old root still gives the old state, and the new root the new" (
  commits: List<(List<Edit>, Budget)>,
  placement: Placement,
) {
  var pager = nine_pages(placement), model = pages_on(disk_of(pager))
  for (edits, budget) in commits {
    (old_model, old_root) = (copy model, copy disk_of(pager).root)
    _ = pager.commit(draft_of(pager, edits, edit model), budget)
    expect pages_on(SimulatedDisk { ..disk_of(pager), root: old_root }) == old_model
    expect pages_on(disk_of(pager)) == model
  }
}

test "a budget adds no more writes than it says, and changes no page" (
  commits: List<(List<Edit>, Budget)>,
) {
  var pager = nine_pages(), model = pages_on(disk_of(pager))
  for (edits, budget) in commits {
    var frugal = reopened(pager)
    draft = draft_of(pager, edits, edit model)
    _ = frugal.commit(draft, 0)
    _ = pager.commit(draft, budget)
    expect disk_of(pager).writes <= disk_of(frugal).writes + budget
    expect pages_on(disk_of(pager)) == pages_on(disk_of(frugal))
  }
}

test "each quiet commit with a budget of 2 brings a stray home" (commits: List<List<Edit>>) {
  var pager = nine_pages(), model = pages_on(disk_of(pager))
  for edits in commits { _ = pager.commit(draft_of(pager, edits, edit model), 0) }
  for left in reverse 0..pager.map.strays().size {
    _ = pager.update([], budget: 2)
    expect pager.map.strays().size == left
  }
}

test "a commit's copy is away from home only if no slot there was free" (
  commits: List<(List<Edit>, Budget)>,
) {
  var pager = nine_pages(), model = pages_on(disk_of(pager))
  for (edits, budget) in commits {
    live_before = pager.map.live_slots(:pages)
    draft = draft_of(pager, edits, edit model)
    _ = pager.commit(draft, budget)
    taken = Set.of(live_before + pager.map.live_slots(:pages))
    for page, _ in draft.contents {
      home = pager.map.homes.home_of(page)
      if pager.map.location_of(page).slot / 4 == home { continue }
      for slot in home * 4..home * 4 + 4 { expect taken.has(slot) }
    }
  }
}

// Rewrites a few runs of adjacent pages, and now and then adds or removes some. `scan` has the
// pages in order.
fn any_draft(pager: Pager, edit scan: List<PageId>) -> Draft {
  var draft = pager.draft()
  for _ in 0..Sim.below(3) {
    at = Sim.below(scan.size)
    run = copy scan[at..].first_items(sim.one_of([1, 1, 1, 2, 9]))
    match Sim.below(8) {
      0 => for i, page in run { scan.insert(at + 2 * i, draft.add(:before(page), [1])) }
      1 => if run.size < scan.size {
        draft.remove(run)
        scan.remove_range(at, at + run.size)
      }
      else => for page in run { draft.contents[page] = [u8(Sim.below(256))] }
    }
  }

  draft
}

fn spoil_hints(edit disk: SimulatedDisk) {
  if Sim.below(2) == 0 { disk.hints.clear() }
  for _, edit hint in disk.hints { hint = Sim.below(9) }
}

// Opens a store of 100 pages, in a section for every two of them.
fn many_sections(edit_disk: fn(edit SimulatedDisk)) -> Pager {
  layout = Layout { width: 64, spare: 63, placement: :near_home }
  var pager = new_store(layout)
  _ = pager.commit(first_table(pager, 100).0, 0)

  var disk = copy disk_of(pager)
  edit_disk(edit disk)
  Pager.open(:simulated(disk))
}

test "changing a page reads just its section of the map" {
  var pager = many_sections((edit _) => {})
  _ = pager.update([51])
  expect pager.map.locations.entries.map(entry => entry.0) == [50, 51]
}

test "a commit that finds the hints lost writes them again" {
  var pager = many_sections((edit disk) => disk.hints.clear())
  _ = pager.update([51])
  var reader = reopened(pager)
  expect reader.read(99)[0] == 99 and not reader.map.is_whole
}

test "the pager places and reports as the plain one does, however often it's opened" (rounds: u8) {
  layout = sim.one_of([
    Layout { width: 4, spare: 1, placement: :near_home },
    Layout { width: 43, spare: 2, placement: :near_home },
    Layout { width: 64, spare: 61, placement: :near_home },
    Layout { width: 43, spare: 40, placement: :first_free },
  ])
  var pager = new_store(layout), plain = PlainPager(layout)
  var (draft, scan) = first_table(pager, 200)
  for _ in 0..=rounds % 32 {
    budget = sim.one_of([0, 3, 16, 16])
    (old_root, old_pages) = (copy disk_of(pager).root, plain.slots.keys())
    expect pager.commit(draft, budget) == plain.commit(draft, budget)
    expect disk_of(pager).slots(:pages).size == plain.file_slots

    var reader = reopened(pager)
    for page in scan { expect reader.locate(page).slot == plain.slots[page] }

    // A page that had been overwritten or cut off would fail its checksum.
    var earlier = Pager.open(:simulated(SimulatedDisk { ..disk_of(pager), root: old_root }))
    for page in old_pages { _ = earlier.read(page) }

    if Sim.below(3) == 0 {
      var disk = copy disk_of(pager)
      if Sim.below(4) == 0 { spoil_hints(edit disk) }
      pager = Pager.open(:simulated(disk))
      plain.reopen()
    }

    draft = any_draft(pager, edit scan)
  }
}

fn Pager.spoil(edit self, slot: Slot) {
  if edit @device is :simulated(disk) { disk.slots(:pages)[slot][9] = 1 }
}

test "damaged pages stay as they are, and the others move as if those weren't waiting" (
  rounds: u8,
) {
  (width, spare) = sim.one_of([(4, 1), (43, 2), (64, 61)])
  layout = Layout { width, spare, placement: :near_home }
  var pager = new_store(layout), plain = PlainPager(layout)
  var (draft, scan) = first_table(pager, 200)
  for _ in 0..=rounds % 32 {
    budget = sim.one_of([0, 1, 2, 3, 16])
    expect pager.commit(draft, budget) == plain.commit(draft, budget)
    var reader = reopened(pager)
    for page in scan {
      slot = plain.slots[page]
      expect reader.locate(page).slot == slot
      if plain.damaged.has(page) {
        expect reader.read(page) fails Damaged.slot(:pages, slot)
        expect disk_of(pager).slots(:pages)[slot][9] == 1
      } else if slot / width != plain.homes.home_of(page) and Sim.below(6) == 0 {
        pager.spoil(slot)
        plain.damaged.add(page)
      }
    }

    if Sim.below(8) == 0 {
      pager = reopened(pager)
      plain.reopen()
    }

    draft = any_draft(pager, edit scan)
  }
}

// Makes commits to a store of several sections, which is often opened again so that they read only
// some. `check` gets the whole map as it was saved before and after each.
fn check_each_commit(rounds: u8, check: fn(PageMap, PageMap, Draft, Receipt)) {
  layout = Layout { width: 43, spare: sim.one_of([1, 2, 40]), placement: :near_home }
  var pager = new_store(layout)
  var (draft, scan) = first_table(pager, 200)
  for _ in 0..=rounds % 16 {
    before = whole_map_of(pager)
    receipt = pager.commit(draft, sim.one_of([0, 3, 16, 16]))
    check(before, whole_map_of(pager), draft, receipt)
    if Sim.below(2) == 0 { pager = reopened(pager) }
    draft = any_draft(pager, edit scan)
  }
}

test "no slot that's nearer a copy's home was free, in the map that was saved" (rounds: u8) {
  check_each_commit(rounds, (before, after, draft, _) => {
    copies = draft.contents.map((page, _) => after.location_of(page).slot)
    taken = Set.of(before.live_slots(:pages) + copies)
    for page, _ in draft.contents {
      home = after.homes.home_of(page)
      distance = (after.location_of(page).slot / 43 - home).abs()
      for slot in max(home - distance + 1, 0) * 43..(home + distance) * 43 {
        expect taken.has(slot)
      }
    }
  })
}

test "the sections that cost no budget are just those that the draft touches" (rounds: u8) {
  check_each_commit(rounds, (before, after, draft, receipt) => {
    var homes = draft.contents.map((page, _) => after.homes.find(page))
    for (_, position) in draft.added {
      if position is :before(neighbor) | :after(neighbor) {
        homes.push(before.homes.find(neighbor))
      }
    }

    for page in 0..draft.next_page {
      (was, now) = (before.homes.find(page), after.homes.find(page))
      if was != now { homes.extend([was, now]) }
    }

    // A section has two neighborhoods of this width.
    expect receipt.map_writes == Set.of(homes.filter_map(home => home.map(at => at / 2))).size

    var rewritten = 0
    for i, location in after.root.sections {
      if before.root.sections.get(i) != location { rewritten += 1 }
    }

    expect receipt.extra_writes == receipt.moves + rewritten - receipt.map_writes
  })
}
