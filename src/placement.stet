// Chooses the slots that a commit writes its copies to.
//
// A file is a row of page-sized slots, and each run of `width` slots is a neighborhood. The row has
// no end: the slots past the end of the file are free, and the file grows to hold those taken.

import ./homes { has_no_repeats }
import ./outward { Search }

pub type Slot = Size
pub type Neighborhood = Size

// The slots that one commit mustn't write to. A slot that the commit vacates stays taken until
// it's over, and `without` makes the next commit's Space.
pub type Space { pub readonly width: Size, taken: List<Bool> } where width > 0

// Returns a Space in which just the `live` slots are taken.
pub fn Space.around(live: [Slot], width: Size) -> Space {
  require width > 0
  claim result.width == width
  claim every slot: Int { result.is_taken(slot) == live.any(each => each == slot) }

  var space = Space { width, taken: [] }
  for slot in live { space.occupy(slot) }
  space
}

// Returns a slot that's in the list twice, if there is one.
pub fn find_repeat(slots: [Slot]) -> Slot? {
  claim (result is none) == has_no_repeats(slots)

  var seen = Space.around([], 1)
  for i, slot in slots {
    invariant has_no_repeats(slots[..i])
      and every other: Slot { seen.is_taken(other) == slots[..i].has(other) }

    if seen.taken.get(slot) == true { return slot }
    seen.occupy(slot)
  }

  none
}

pub fn Space.full(neighborhoods: Size, width: Size) -> Space {
  require width > 0
  claim result.width == width
  claim every slot: Int { result.is_taken(slot) == (0 <= slot < neighborhoods * width) }

  Space { width, taken: List.filled(neighborhoods * width, true) }
}

pub fn Space.without(take self, vacated: [Slot]) -> Space {
  claim result.width == @width
  claim every slot: Int {
    result.is_taken(slot) == ((old self).is_taken(slot) and not vacated.any(each => each == slot))
  }

  for slot in vacated {
    if slot < @taken.size { @taken[slot] = false }
  }

  while @taken.last() == false { _ = @taken.pop() }
  self
}

pub spec fn Space.is_taken(self, slot: Int) -> Bool { 0 <= slot < @taken.size and @taken[slot] }

pub spec fn Space.is_full(self, neighborhood: Int) -> Bool {
  every slot in neighborhood * @width..(neighborhood + 1) * @width { @is_taken(slot) }
}

pub spec fn Space.room_in(self, neighborhood: Int) -> Int {
  range_list(neighborhood * @width, (neighborhood + 1) * @width).count(slot => not @is_taken(slot))
}

pub fn Space.count_free(self, neighborhood: Neighborhood) -> Size {
  claim result == @room_in(neighborhood)

  var count: Size = 0
  for slot in neighborhood * @width..(neighborhood + 1) * @width {
    if slot >= @taken.size or not @taken[slot] { count += 1 }
  }

  count
}

// Whether copies with these homes all fit there.
pub spec fn Space.has_room_for(self, homes: [Neighborhood]) -> Bool {
  every home: Neighborhood { homes.count_of(home) <= @room_in(home) }
}

proof fn taking_leaves_less_room(
  before: Space,
  after: Space,
  slot: Slot,
  neighborhood: Neighborhood,
) {
  require after.width == before.width, not before.is_taken(slot)
  require every other: Int {
    after.is_taken(other) == (other == slot or before.is_taken(other))
  }

  claim after.room_in(neighborhood)
    == before.room_in(neighborhood) - if slot / before.width == neighborhood { 1 } else { 0 }

  start = neighborhood * before.width
  slots = range_list(start, start + before.width)
  if slot / before.width == neighborhood {
    count_differs_at(slots, slot - start, s => not before.is_taken(s), s => not after.is_taken(s))
  }
}

// Whether every slot that was taken in `earlier` still is.
pub spec fn Space.covers(self, earlier: Space) -> Bool {
  @width == earlier.width and every slot: Int {
    if earlier.is_taken(slot) { @is_taken(slot) }
  }
}

// Whether it's `earlier` with just these slots taken too, each of which was free, and only once.
pub spec fn Space.has_taken(self, earlier: Space, slots: [Slot]) -> Bool {
  @width == earlier.width
    and has_no_repeats(slots)
    and (every slot in slots { not earlier.is_taken(slot) })
    and every slot: Slot {
      @is_taken(slot) == (earlier.is_taken(slot) or slots.has(slot))
    }
}

// The number of slots in a file of whole neighborhoods that holds every taken slot.
pub fn Space.extent(self) -> Size {
  claim every slot: Int {
    if @is_taken(slot) { slot < result }
  }

  @taken.size.round_up(@width)
}

pub fn Space.occupy(edit self, slot: Slot) {
  claim @width == old @width
  claim every other: Int {
    @is_taken(other) == (other == slot or (old self).is_taken(other))
  }

  if slot >= @taken.size { @taken.grow_to(slot + 1, false) }
  @taken[slot] = true
}

pub fn Space.first_free_in(self, neighborhood: Neighborhood) -> Slot? {
  claim (result is none) == @is_full(neighborhood)
  claim if result is some(slot) { slot / @width == neighborhood and not @is_taken(slot) }

  for slot in neighborhood * @width..(neighborhood + 1) * @width {
    if slot >= @taken.size or not @taken[slot] { return slot }
  }

  none
}

// Takes the first free slot of a neighborhood, or returns none if it's full.
pub fn Space.take_in(edit self, neighborhood: Neighborhood) -> Slot? {
  claim @width == old @width
  claim (result is none) == (old self).is_full(neighborhood)
  claim if result is none { self == old self and @room_in(neighborhood) == 0 }
  claim if result is not none {
    every other: Neighborhood {
      @room_in(other) == (old self).room_in(other) - if other == neighborhood { 1 } else { 0 }
    }
  }

  claim if result is some(slot) {
    slot / @width == neighborhood and not (old self).is_taken(slot)
  }

  claim if result is some(slot) {
    every other: Int {
      @is_taken(other) == (other == slot or (old self).is_taken(other))
    }
  }

  slot = try @first_free_in(neighborhood)
  @occupy(slot)
  prove every other: Neighborhood {
    @room_in(other) == (old self).room_in(other) - if other == neighborhood { 1 } else { 0 }
  } by {
    taking_leaves_less_room(old self, self, slot, other)
  }

  slot
}

// Whether every neighborhood that's less than `distance` from `home` is full.
pub spec fn Space.is_full_within(self, home: Int, distance: Int) -> Bool {
  every near in max(home - distance + 1, 0)..home + distance { @is_full(near) }
}

// How many neighborhoods a slot is from `home`. It's 0 for a slot that's at home.
pub fn distance_from_home(slot: Slot, home: Neighborhood, width: Size) -> Size {
  require width > 0
  claim (result == 0) == (home * width <= slot < (home + 1) * width)
  claim slot / width == home + result or slot / width == home - result

  (slot / width - home).abs()
}

spec fn Space.is_full_for(self, search: Search) -> Bool {
  every near in search.start..search.end { @is_full(near) }
}

// Takes a slot in the nearest neighborhood that has one.
fn Space.take_nearest(edit self, home: Neighborhood, edit search: Search) -> Slot {
  proved require @is_full_for(search)
  claim @is_full_for(search)
  claim @covers(old self) and @is_taken(result) and not (old self).is_taken(result)
  claim every other: Slot {
    if @is_taken(other) { other == result or (old self).is_taken(other) }
  }

  claim (old self).is_full_within(home, distance_from_home(result, home, @width))

  search.start_at(home)
  loop {
    // Nothing has been taken, since everything nearer is full.
    invariant self == old self and @is_full_for(search) and search.start <= home <= search.end

    near = search.next(home)
    if @take_in(near) is some(slot) { return slot }
    search.pass(near)
  }
}

fn Space.take_in_each(edit self, homes: [Neighborhood]) -> List<Slot?> {
  claim result.size == homes.size and @covers(old self)
  claim @has_served(old self, homes, result)
  claim if (old self).has_room_for(homes) {
    every slot in result { slot is not none }
  }

  claim every slot: Slot {
    if @is_taken(slot) { (old self).is_taken(slot) or result.has(slot) }
  }

  var slots = List<Slot?>()
  for i, home in homes {
    invariant if (old self).has_room_for(homes) {
      @has_room_for(homes[i..]) and every slot in slots { slot is not none }
    }

    slots.push(@take_in(home))
  }

  slots
}

// Whether each of the first homes got a slot of its own that was free in `earlier`, or is full.
spec fn Space.has_served(self, earlier: Space, homes: [Neighborhood], slots: [Slot?]) -> Bool {
  slots.size <= homes.size and every i in 0..slots.size {
    if slots[i] is some(slot) {
      slot / @width == homes[i]
        and @is_taken(slot)
        and not earlier.is_taken(slot)
        and every j in 0..i { slots[j] != slot }
    } else {
      @is_full(homes[i])
    }
  }
}

// Takes a slot for each of a commit's copies, given their homes. It's quickest if those are in
// order.
pub fn Space.place(edit self, homes: [Neighborhood]) -> List<Slot> {
  claim result.size == homes.size and @covers(old self)

  // Each copy gets a slot that was free, no two get the same one, and no others are taken.
  claim @has_taken(old self, result)

  claim if (old self).has_room_for(homes) {
    every i, home in homes { result[i] / @width == home }
  }

  // A copy is away from home only if its home is full, and so is every nearer neighborhood.
  claim every i, home in homes {
    @is_full_within(home, distance_from_home(result[i], home, @width))
  }

  // The copies that fit at home go first, so that a spill can't push another copy out of its home.
  at_home = @take_in_each(homes)
  spec settled = self

  var slots = List<Slot>(), search = Search {}
  for i, home in homes {
    invariant slots.size == i and @covers(settled) and @is_full_for(search)
    invariant every j in 0..i {
      if at_home[j] is some(slot) { slot == slots[j] } else { not settled.is_taken(slots[j]) }
    }

    invariant every slot: Slot {
      if @is_taken(slot) { settled.is_taken(slot) or slots.has(slot) }
    }

    slots.push(at_home[i] else @take_nearest(home, edit search))
  }

  slots
}

// Takes the first `count` free slots from `start` on.
pub fn Space.take_from(edit self, start: Slot, count: Size) -> List<Slot> {
  claim result.size == count and @covers(old self) and has_no_repeats(result)
  claim every slot in result { @is_taken(slot) and not (old self).is_taken(slot) }

  var slots = List<Slot>(), slot = start
  while slots.size < count {
    if slot >= @taken.size or not @taken[slot] {
      @occupy(slot)
      slots.push(slot)
    }

    slot += 1
  }

  slots
}
