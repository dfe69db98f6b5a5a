// Chooses which strays a commit brings home. A stray is a page that's outside its home
// neighborhood.
import sorted { SortedSet }
import ./page_ids { PageId, Section }
import ./page_map { Layout, PageMap }
import ./placement { Neighborhood, Slot, Space, distance_from_home }

pub data Stray { page: PageId, slot: Slot, home: Neighborhood, section: Section }

// `changed` holds the sections of the map that the commit has to write. A move costs one write for
// its page, and another if it adds its section to those.
pub fn cost(section: Section, changed: Set<Section>) -> Size {
  if changed.has(section) { 1 } else { 2 }
}

// The lowest goes first. That's the farthest stray, as it costs a scan the most, and of those that
// are equally far, the one that comes first in the map.
data Turn { nearness: Int, position: Size, home: Neighborhood }

Turn is Ordered

// The homes that strays are waiting for, in the order of their first strays. It's kept from one
// commit to the next, so that a commit's work doesn't grow with the number that wait.
pub type Queue {
  turns: SortedSet<Turn> = SortedSet(),
  by_home: Map<Neighborhood, Turn> = Map(),

  // The strays that have been found damaged. They aren't tried again.
  pub damaged: Set<PageId> = Set(),
}

pub fn Queue.new() -> Queue { Queue {} }

// This has to be called when a home's strays have changed, or one of its slots has been freed.
pub fn Queue.update(edit self, map: PageMap, home: Neighborhood) {
  if @by_home.swap_remove(home) is some(turn) { _ = @turns.remove(turn) }
  (turn, _) = @first_stray(map, home) else return
  @by_home[home] = turn
  _ = @turns.add(turn)
}

// Returns the first stray that `unspent` pays for and whose home has room, and a slot there.
pub fn Queue.next(
  edit self,
  map: PageMap,
  space: Space,
  changed: Set<Section>,
  unspent: Size,
) -> (Stray, Slot)? {
  claim if result is some((stray, to)) {
    map.lists(stray)
      and cost(stray.section, changed) <= unspent
      and to / space.width == stray.home
      and not space.is_taken(to)
  }

  if unspent == 0 or @turns.is_empty() { return none }
  home = try if unspent == 1 {
    @first_among(changed, map.root.layout, space)
  } else {
    @first(space)
  }

  (_, stray) = @first_stray(map, home) else panic("a home is queued only while it has a stray")
  (stray, space.first_free_in(home) else panic("this home has room"))
}

// A home that's full leaves the queue, until it's updated.
fn Queue.first(edit self, space: Space) -> Neighborhood? {
  loop {
    home = (try @turns.first()).home
    if space.first_free_in(home) is not none { return home }
    _ = @turns.pop_first()
    _ = @by_home.swap_remove(home)
  }
}

fn Queue.first_among(self, sections: Set<Section>, layout: Layout, space: Space) -> Neighborhood? {
  claim if result is some(home) { sections.has(layout.section_of(home)) }

  var first: (Turn, Neighborhood)? = none
  for section in sections {
    for home in section * layout.homes_per_section()..(section + 1) * layout.homes_per_section() {
      turn = @by_home.get(home) else continue
      if first is some((earlier, _)) and earlier < turn { continue }
      if space.first_free_in(home) is not none { first = (turn, home) }
    }
  }

  first?.1
}

fn Queue.first_stray(self, map: PageMap, home: Neighborhood) -> (Turn, Stray)? {
  claim if result is some((_, stray)) { map.lists(stray) and stray.home == home }

  if map.away.is_empty() { return none }
  var first: (Turn, Stray)? = none
  for page in try map.homes.residents.get(home) {
    if not map.away.has(page) or @damaged.has(page) { continue }
    position = map.locations.position(page) else panic("a stray is in the map")
    slot = map.locations.entries[position].1.slot
    turn = Turn { nearness: -distance_from_home(slot, home, map.root.layout.width), position, home }
    if first is some((earlier, _)) and earlier < turn { continue }
    first = (turn, Stray { page, slot, home, section: map.root.layout.section_of(home) })
  }

  first
}
