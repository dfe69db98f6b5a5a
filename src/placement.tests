// Places copies in neighborhoods of two slots.
fn placed(live: [Slot], homes: [Neighborhood]) -> List<Slot> {
  var space = Space.around(live, 2)
  space.place(homes)
}

test "a copy goes home though earlier slots are free" { expect placed([4], [2]) == [5] }

test "copies spill outward, to the later side first" {
  expect placed([4, 5], [2, 2, 2, 2, 2, 2, 2]) == [6, 7, 2, 3, 8, 9, 0]
}

test "a spill doesn't take the slot that another copy needs at home" {
  expect placed([0, 1, 2], [0, 1]) == [4, 3]
}

test "a full file grows by whole neighborhoods" {
  var space = Space.around([0, 1, 2, 3], 4)
  expect space.extent() == 4
  expect space.place([0]) == [4]
  expect space.extent() == 8
}

test "vacated slots are free in the next commit, and the file may shrink" {
  var space = Space.around([0, 1, 5], 2).without([0, 5])
  expect space.extent() == 2 and space.place([0, 0]) == [0, 2]
}

test "a run of slots steps over those that are taken" {
  var space = Space.around([0, 3], 1)
  expect space.take_from(2, 3) == [2, 4, 5]
}

type FewSlots = Size where it < 24
type FewHomes = Size where it < 8

test "no free slot is nearer home than a copy's" (live: List<FewSlots>, homes: List<FewHomes>) {
  slots = placed(live.map(slot => Size(slot)), homes.map(home => Size(home)))
  for i, slot in slots {
    expect not live.any(each => each == slot) and slots.count(each => each == slot) == 1
    for other in 0..slot + 32 {
      is_free = not live.any(each => each == other) and not slots.has(other)
      if is_free {
        expect (other / 2 - homes[i]).abs() >= (slot / 2 - homes[i]).abs()
      }
    }
  }
}

// A search that goes over the same full neighborhoods again and again runs out of time here.
test "placing many copies takes time in step with them, in any layout" {
  (width, residents) = each((2, 1), (8, 6), (32, 31))
  pages = List.filled_by(400_000, i => Size(i / residents * width + i % residents))
  var space = Space.around(pages, width)

  // The commit rewrites all of them, a stretch in the middle, or every other thousand.
  homes = pages.map(slot => Size(slot / width))
  rewritten = each(homes, copy homes[50_000..350_000], homes.filter(home => home / 1000 % 2 == 0))
  expect space.place(rewritten).size == rewritten.size
}
