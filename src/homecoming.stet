// Chooses which strays a commit brings home. A stray is a page that's outside its home
// neighborhood.
import ./placement { Neighborhood, Slot, Space, distance_from_home }

pub type PageId = Size

// A part of the page map that's saved as one page.
pub type Section = Size

pub data Stray { page: PageId, slot: Slot, home: Neighborhood, section: Section }
pub data Move { stray: Stray, to: Slot }

pub spec fn are_different_pages(strays: [Stray]) -> Bool {
  every i in 0..strays.size {
    every j in 0..i { strays[i].page != strays[j].page }
  }
}

// Takes a home slot for as many strays as the budget pays for. The farthest go first, as they cost
// a scan the most. `changed` holds the sections of the map that the commit has to write. A move
// costs one write for its page, and another if it adds a section to those.
pub fn plan(
  strays: [Stray],
  budget: Size,
  edit space: Space,
  edit changed: Set<Section>,
) -> List<Move> {
  claim result.size + changed.size <= old changed.size + budget
  claim changed.has_all(old changed) and space.covers(old space)
  claim every move in result { strays.has(move.stray) and changed.has(move.stray.section) }

  // Each move ends at home, in a slot that was free, and no two end in the same one.
  claim every move in result {
    move.to / space.width == move.stray.home
      and space.is_taken(move.to)
      and not (old space).is_taken(move.to)
  }

  claim every i in 0..result.size {
    every j in 0..i { result[i].to != result[j].to }
  }

  claim space.has_taken(old space, result.map(move => move.to))
  claim every section in changed {
    (old changed).has(section) or any move in result { move.stray.section == section }
  }

  claim if are_different_pages(strays) { are_different_pages(result.map(move => move.stray)) }

  farthest_first =
    strays.sorted_by(stray => -distance_from_home(stray.slot, stray.home, space.width))
  var moves = List<Move>(), unspent = budget
  for i, stray in farthest_first {
    invariant if are_different_pages(strays) {
      are_different_pages(moves.map(move => move.stray))
        and every move in moves { farthest_first[..i].has(move.stray) }
    }

    invariant moves.size + changed.size + unspent == old changed.size + budget

    cost = if changed.has(stray.section) { 1 } else { 2 }
    if cost > unspent { continue }
    to = space.take_in(stray.home) else continue
    unspent -= cost
    changed.add(stray.section)
    moves.push(Move { stray, to })
  }

  moves
}
