import io
import system { FakeDisk }
import ./page_map { Placement }
import ./simulated_disk { SimulatedDisk }

with Fs, Disk, FileInfo, FileControl = FakeDisk.new()

// Commits one table of the pages 0 to 8, in three neighborhoods of three pages and a spare.
fn nine_pages(placement: Placement = :near_home) -> Pager {
  var pager = Pager.create(:simulated(SimulatedDisk {}), Layout { width: 4, spare: 1, placement })
  var draft = pager.draft()
  for page in 0..9 {
    _ = draft.add(if page == 0 { :apart } else { :after(page - 1) }, [u8(page)])
  }

  _ = pager.commit(draft)
  pager
}

fn Pager.update(edit self, pages: [PageId]) -> Receipt {
  var draft = @draft()
  for page in pages { draft.contents[page] = [u8(page), 1] }
  @commit(draft)
}

fn Pager.slots(self) -> List<Size> { List.filled_by(9, page => @map.location_of(page).slot) }

fn Pager.disk(self) -> read SimulatedDisk {
  :simulated(disk) = @device else panic("these tests use a simulated disk")
  disk
}

test "a copy takes its neighborhood's spare, and the slot that it left is the next spare" {
  var pager = nine_pages()
  expect pager.slots() == [0, 1, 2, 4, 5, 6, 8, 9, 10]
  expect pager.update([4]).spills == 0
  expect pager.slots() == [0, 1, 2, 4, 7, 6, 8, 9, 10]
  expect pager.update([3]).spills == 0
  expect pager.slots() == [0, 1, 2, 5, 7, 6, 8, 9, 10]
}

test "copies spill outward once the spares run out" {
  var pager = nine_pages()
  expect pager.update([3, 4, 5]).spills == 2
  expect pager.slots() == [0, 1, 2, 7, 11, 3, 8, 9, 10]
}

test "first-free placement takes the lowest free slot" {
  var pager = nine_pages(:first_free)
  expect pager.slots() == [0, 1, 2, 3, 4, 5, 6, 7, 8]
  _ = pager.update([1])
  _ = pager.update([6, 7])
  expect pager.slots() == [0, 9, 2, 3, 4, 5, 1, 10, 8]
}

type Edit = add_after(u8) | change(u8) | remove(u8)

// Makes the edits in a draft, and in `model`, which has the first byte of each page.
fn draft_of(pager: Pager, edits: [Edit], edit model: Map<PageId, u8>) -> Draft {
  var draft = pager.draft()
  for step in edits {
    pages = model.keys()
    match step {
      :add_after(pick) => {
        page = draft.add(:after(pages[pick % pages.size]), [pick])
        model[page] = pick
      }
      :change(pick) => {
        page = pages[pick % pages.size]
        model[page] = model[page] +% 1
        draft.contents[page] = [model[page]]
      }
      :remove(pick) => if pages.size > 1 {
        _ = model.swap_remove(pages[pick % pages.size])
        draft.remove(pages[pick % pages.size])
      }
    }
  }

  draft
}

fn pages_on(take disk: SimulatedDisk) -> Map<PageId, u8> {
  var pager = Pager.open(:simulated(disk)), found = Map<PageId, u8>()
  for page in pager.map.locations.keys() { found[page] = pager.read(page)[0] }
  found
}

test "after a commit, the old root still gives the old state, and the new root the new" (
  commits: List<List<Edit>>,
  placement: Placement,
) {
  var pager = nine_pages(placement), model = pages_on(pager.disk())
  for edits in commits {
    (old_model, old_root) = (copy model, copy pager.disk().root)
    _ = pager.commit(draft_of(pager, edits, edit model))
    expect pages_on(SimulatedDisk { ..pager.disk(), root: old_root }) == old_model
    expect pages_on(pager.disk()) == model
  }
}
