// The words that claims about the page map are stated in. None of this runs.
part of page_map

pub spec fn PageMap.has_read(self, section: Section) -> Bool {
  @is_whole or @sections_read.has(section)
}

// Whether the map, as it is in memory, has this home and this location for the entry's page.
pub spec fn PageMap.holds(self, entry: Entry) -> Bool {
  @homes.at(entry.page) == entry.home and @locations.at(entry.page) == entry.location()
}

// Whether the committed state could have this entry, for all that the map has read. A section that
// hasn't been read could have any entry that the root allows.
pub spec fn PageMap.may_have(self, entry: Entry) -> Bool {
  @root.allows(entry) and (@holds(entry) or not @has_read(@root.layout.section_of(entry.home)))
}

// Whether this entry was in its section, each time that the function at hand has read that.
pub spec fn Layout.reads_include(self, entry: Entry) -> Bool {
  every PageMap.read_section(_, _, section) returned entries {
    section != @section_of(entry.home) or entries.has(entry)
  }
}

// Whether it's `earlier` with what has been read since: no entry is lost, and none is made up.
pub spec fn PageMap.has_read_on_from(self, earlier: PageMap) -> Bool {
  identical(@root, earlier.root)
    and (every entry: Entry {
      if earlier.may_have(entry) and @root.layout.reads_include(entry) { @may_have(entry) }
    })
    and every entry: Entry {
      if @holds(entry) and not earlier.holds(entry) {
        any PageMap.read_section(_, _, _) returned entries { entries.has(entry) }
      }
    }
}

pub spec fn PageMap.is_stray(self, page: PageId) -> Bool {
  @root.layout.placement is :near_home
    and @locations.at(page) is some(location)
    and @homes.at(page) is some(home)
    and location.slot / @root.layout.width != home
}

// Whether it has this page among its strays, with that home and section.
pub spec fn PageMap.lists(self, stray: Stray) -> Bool {
  @away.has(stray.page)
    and @homes.at(stray.page) == stray.home
    and stray.section == @root.layout.section_of(stray.home)
}

// Whether every page is at home, in the sections that it hasn't read too.
pub spec fn PageMap.has_no_strays(self) -> Bool {
  @root.layout.placement is :first_free or every entry: Entry {
    if @may_have(entry) { entry.slot / @root.layout.width == entry.home }
  }
}

// Whether it has the tables, homes and pages of `earlier`, and all that has happened to those is
// that strays have come home with the same checksums.
pub spec fn PageMap.is_tidied_from(self, earlier: PageMap) -> Bool {
  identical(@root.tables, earlier.root.tables)
    and @root.layout == earlier.root.layout
    and identical(@homes, earlier.homes)
    and @is_whole == earlier.is_whole
    and every page: PageId {
      (before, after) = (earlier.locations.at(page), @locations.at(page))
      after == before
        or (earlier.is_stray(page) and not @is_stray(page) and after?.checksum == before?.checksum)
    }
}

pub spec fn PageMap.knows_its_strays(self) -> Bool {
  every page: PageId { @away.has(page) == @is_stray(page) }
}

// Whether a page has a home and a location that the root allows, or else has neither.
spec fn PageMap.is_in_order(self, page: PageId) -> Bool {
  some(home) = @homes.at(page) else return @locations.at(page) is none
  @locations.at(page) is some(location)
    and @root.allows(Entry { page, home, slot: location.slot, checksum: location.checksum })
}

// What's true of a map between commits.
pub spec fn PageMap.is_sound(self) -> Bool {
  opaque
  @vacated.is_empty()
    and @homes.is_settled()
    and @knows_its_strays()
    and (every page: PageId { @is_in_order(page) })
    and every page: PageId {
      if @homes.at(page) is some(home) { @has_read(@root.layout.section_of(home)) }
    }
}

pub spec fn PageMap.is_unread(self) -> Bool {
  @is_sound()
    and not @is_whole
    and @sections_read.is_empty()
    and every page: PageId { @homes.at(page) is none }
}

// Whether it has these entries beside those of `earlier`, and no others.
spec fn PageMap.has_gained(self, earlier: PageMap, entries: [Entry]) -> Bool {
  (every entry: Entry {
    @holds(entry) == (earlier.holds(entry) or entries.has(entry))
  })
    and every page: PageId {
      if earlier.homes.at(page) is some(home) { @homes.at(page) == home }
    }
}

// Whether these are the entries of all the pages whose homes are in a section, and of no others.
spec fn are_entries_for(
  entries: [Entry],
  section: Section,
  layout: Layout,
  homes: Homes,
  locations: Locations,
) -> Bool {
  (every entry in entries {
    homes.at(entry.page) == entry.home
      and locations.at(entry.page) == entry.location()
      and layout.section_of(entry.home) == section
  })
    and every page: PageId {
      if homes.at(page) is some(home) and layout.section_of(home) == section {
        any entry in entries { entry.page == page }
      }
    }
}

// Whether these bytes save just those entries.
pub spec fn is_page_for(
  contents: [u8],
  section: Section,
  layout: Layout,
  homes: Homes,
  locations: Locations,
) -> Bool {
  opaque
  any entries: List<Entry> {
    contents == section_page.section_bytes(entries)
      and are_entries_for(entries, section, layout, homes, locations)
  }
}

// Whether a section is where it was, and whatever it could have had is still right.
pub spec fn PageMap.keeps_section(self, earlier: PageMap, section: Section) -> Bool {
  @root.sections.get(section) == earlier.root.sections.get(section) and every entry: Entry {
    if @root.layout.section_of(entry.home) == section {
      @holds(entry) == earlier.holds(entry) and (@may_have(entry) or not earlier.may_have(entry))
    }
  }
}

pub spec fn PageMap.is_in_section(self, page: PageId, section: Section) -> Bool {
  @homes.at(page) is some(home) and @root.layout.section_of(home) == section
}

// Whether the draft's removals are all that has happened to the locations.
pub spec fn PageMap.is_rearranged(self, earlier: PageMap, draft: Draft) -> Bool {
  @homes.is_settled()
    and @knows_its_strays()
    and @has_vacated(earlier, draft.removed)
    and every page: PageId {
      if draft.removed.has(page) {
        @locations.at(page) is none and @homes.at(page) is none
      } else {
        @locations.at(page) == earlier.locations.at(page)
          and (earlier.homes.at(page) is none or @homes.at(page) is not none)
      }
    }
}

spec fn PageMap.has_vacated(self, earlier: PageMap, pages: [PageId]) -> Bool {
  (every slot in @vacated {
    any page in pages { earlier.locations.at(page)?.slot == slot }
  })
    and every page in pages {
      if earlier.locations.at(page) is some(location) { @vacated.has(location.slot) }
    }
}

// Whether a page has to be in one of these sections if the draft writes it or changes its home.
pub spec fn PageMap.lists_all_changes(
  self,
  earlier: PageMap,
  draft: Draft,
  sections: Set<Section>,
) -> Bool {
  every page: PageId {
    (before, after) = (earlier.homes.at(page), @homes.at(page))
    if draft.writes(page) or before != after {
      (if before is some(home) { sections.has(@root.layout.section_of(home)) })
        and if after is some(home) { sections.has(@root.layout.section_of(home)) }
    }
  }
}

// Whether the draft writes a page of this section, or reshapes one of its neighborhoods.
pub spec fn PageMap.is_touched(self, earlier: PageMap, draft: Draft, section: Section) -> Bool {
  any home: Neighborhood {
    @root.layout.section_of(home) == section
      and (is_reshaped(earlier.homes, @homes, draft, home)
        or any page: PageId { draft.writes(page) and @homes.at(page) == home })
  }
}

// Whether a neighborhood ends up with other pages, or the draft adds one beside one of its own. A
// vacant one may also be filled and then emptied, by a draft that both adds and removes pages. One
// that assigns homes may reshape any.
spec fn is_reshaped(before: Homes, after: Homes, draft: Draft, home: Neighborhood) -> Bool {
  after.pages_at(home) != before.pages_at(home)
    or not draft.assigned.is_empty()
    or (any page in before.pages_at(home) { adds_beside(draft.added, page) })
    or (before.pages_at(home).is_empty()
      and not draft.added.is_empty()
      and not draft.removed.is_empty())
}

spec fn PageMap.may_be_stray(self, page: PageId) -> Bool {
  @root.layout.placement is :near_home and @locations.at(page) is not none
}

// Whether it has worked out again which pages of these homes are strays.
spec fn PageMap.has_noted(self, earlier: PageMap, homes: [Neighborhood]) -> Bool {
  every page: PageId {
    is_noted = @may_be_stray(page) and @homes.at(page) is some(home) and homes.has(home)
    @away.has(page) == if is_noted { @is_stray(page) } else { earlier.away.has(page) }
  }
}

// Whether a slot holds a page of the committed state, in a section that has been read or not. Of
// the tables' slots, only those are left out that the root or a read of their section rules out.
pub spec fn PageMap.is_live(self, area: Area, slot: Int) -> Bool {
  match area {
    :pages => any entry: Entry {
      entry.slot == slot and @may_have(entry) and @root.layout.reads_include(entry)
    }
    :map => any location in @root.sections { location.slot == slot }
  }
}

// Whether every slot that could hold a committed page is taken.
pub spec fn PageMap.is_guarded_by(self, space: Space) -> Bool {
  space.width == @root.layout.width and every entry: Entry {
    if @may_have(entry) { space.is_taken(entry.slot) }
  }
}

// Whether a page that the map has read is in this slot.
pub spec fn PageMap.uses(self, slot: Int) -> Bool {
  any page: PageId {
    @locations.at(page) is some(location) and location.slot == slot
  }
}

// Whether each taken slot is just one of three things: one page's, vacated by the commit that's
// under way, or reserved for a page that it's about to write.
pub spec fn PageMap.accounts_for(self, space: Space, reserved: [Slot]) -> Bool {
  opaque
  space.width == @root.layout.width
    and (every page: PageId {
      if @locations.at(page) is some(location) {
        space.is_taken(location.slot)
          and not @vacated.has(location.slot)
          and not reserved.has(location.slot)
          and every other: PageId { other == page or @locations.at(other)?.slot != location.slot }
      }
    })
    and (every slot in @vacated { space.is_taken(slot) })
    and (every slot in reserved { space.is_taken(slot) and not @vacated.has(slot) })
    and has_no_repeats(reserved)
    and every slot: Slot {
      if space.is_taken(slot) { @uses(slot) or @vacated.has(slot) or reserved.has(slot) }
    }
}

// Each step of a commit keeps that account.
pub proof fn accounts_after_removals(before: PageMap, after: PageMap, draft: Draft, space: Space) {
  require before.accounts_for(space, []), before.vacated.is_empty()
  require after.is_rearranged(before, draft), after.root.layout == before.root.layout
  claim after.accounts_for(space, [])
}

pub proof fn accounts_after_taking(map: PageMap, before: Space, after: Space, slots: [Slot]) {
  require after.has_taken(before, slots)
  claim if map.accounts_for(before, []) { map.accounts_for(after, slots) }
}

pub proof fn accounts_after_relocating(
  before: PageMap,
  after: PageMap,
  page: PageId,
  location: Location,
  space: Space,
  reserved: [Slot],
) {
  require after.has_relocated(before, page, location), reserved.first() == location.slot
  claim if before.accounts_for(space, reserved) { after.accounts_for(space, reserved[1..]) }
}

pub proof fn accounts_after_freeing(before: PageMap, after: PageMap, held: Space, freed: Space) {
  require before.accounts_for(held, []), identical(after.locations, before.locations)
  require after.vacated.is_empty(),
    after.root.layout == before.root.layout,
    freed.width == held.width
  require every slot: Slot {
    freed.is_taken(slot) == (held.is_taken(slot) and not before.vacated.has(slot))
  }

  claim after.accounts_for(freed, [])
}

pub spec fn PageMap.has_relocated(
  self,
  earlier: PageMap,
  page: PageId,
  location: Location,
) -> Bool {
  @root.layout == earlier.root.layout
    and (every other: PageId {
      @locations.at(other) == if other == page { location } else { earlier.locations.at(other) }
    })
    and @vacated
      == if earlier.locations.at(page) is some(left) {
        earlier.vacated + [left.slot]
      } else {
        earlier.vacated
      }
}

// Whether a commit of the draft can go ahead with this much of the map, and these slots taken.
pub spec fn PageMap.is_ready_for(self, draft: Draft, space: Space) -> Bool {
  @is_sound()
    and @is_guarded_by(space)
    and if @is_whole {
      @accounts_for(space, [])
    } else {
      @root.settled_homes is not none
        and not draft.reshapes()
        and fits_at_home(draft, @homes, space)
    }
}

pub spec fn fits_at_home(draft: Draft, homes: Homes, space: Space) -> Bool {
  draft.promised.is_empty() and every home: Neighborhood {
    draft.contents.keys().count(page => homes.at(page) == home) <= space.room_in(home)
  }
}

pub proof fn an_account_guards(map: PageMap, space: Space) {
  require map.is_whole, map.accounts_for(space, [])
  claim map.is_guarded_by(space)
}

// Whether nothing has happened since `earlier` but that pages with homes have got new locations.
pub spec fn PageMap.has_only_relocated(self, earlier: PageMap) -> Bool {
  identical(@root, earlier.root)
    and identical(@homes, earlier.homes)
    and @is_whole == earlier.is_whole
    and @sections_read == earlier.sections_read
    and @knows_its_strays()
    and every page: PageId {
      @locations.at(page) == earlier.locations.at(page)
        or (@locations.at(page) is not none and @homes.at(page) is not none)
    }
}

// Whether the only pages that have new locations are in these sections.
pub spec fn PageMap.has_changed_only(self, earlier: PageMap, sections: Set<Section>) -> Bool {
  every page: PageId {
    @locations.at(page) == earlier.locations.at(page)
      or (@homes.at(page) is some(home) and sections.has(@root.layout.section_of(home)))
  }
}

// Whether it differs from `earlier` only in where its sections are, and has saved these.
pub spec fn PageMap.has_saved(self, earlier: PageMap, sections: [Section]) -> Bool {
  identical(self, PageMap { ..earlier, root: Root { ..earlier.root, sections: @root.sections } })
    and @root.sections.size >= earlier.root.sections.size
    and every section in sections {
      section < @root.sections.size and every page: PageId {
        if @is_in_section(page, section) { @locations.at(page) is not none }
      }
    }
}

// Whether it differs from `earlier` only in having lost its last sections, which have no pages.
pub spec fn PageMap.has_trimmed(self, earlier: PageMap) -> Bool {
  identical(self, PageMap { ..earlier, root: Root { ..earlier.root, sections: @root.sections } })
    and @root.sections.is_prefix_of(earlier.root.sections)
    and every section in @root.sections.size..earlier.root.sections.size { @has_dropped(section) }
}

// Whether the root names no such section, and no page belongs in it.
pub spec fn PageMap.has_dropped(self, section: Int) -> Bool {
  @is_whole and section >= @root.sections.size and every page: PageId {
    if @homes.at(page) is some(home) { @root.layout.section_of(home) != section }
  }
}

// Whether a slot is in a neighborhood that's nearer to a page's home than the page is.
pub spec fn PageMap.is_nearer_home(self, page: PageId, slot: Slot) -> Bool {
  width = @root.layout.width
  @locations.at(page) is some(location)
    and @homes.at(page) is some(home)
    and (slot / width - home).abs() < (location.slot / width - home).abs()
}

pub spec fn PageMap.has_copy_in(self, draft: Draft, slot: Slot) -> Bool {
  any page: PageId { draft.writes(page) and @locations.at(page)?.slot == slot }
}

pub proof fn nearer_slots_are_taken(map: PageMap, space: Space, page: PageId, slot: Slot) {
  about map.is_nearer_home(page, slot), map.is_as_near_as(space, page)

  require space.width == map.root.layout.width, map.is_nearer_home(page, slot)
  require map.is_as_near_as(space, page)

  claim space.is_taken(slot) and map.homes.at(page) is some(home) and space.is_full(home)

  prove space.is_full(slot / space.width)
}

// Whether all the neighborhoods are full that are nearer to a page's home than the page is.
pub spec fn PageMap.is_as_near_as(self, space: Space, page: PageId) -> Bool {
  @locations.at(page) is some(location)
    and @homes.at(page) is some(home)
    and space.is_full_within(home, (location.slot / space.width - home).abs())
}

pub proof fn a_taken_slot_is_used(map: PageMap, space: Space) {
  require map.accounts_for(space, []), map.vacated.is_empty()
  claim every slot: Slot {
    if space.is_taken(slot) { map.uses(slot) }
  }
}

// Whether each page has a home and a location, in a section that the root names. It's all that a
// sound map needs, apart from a root that's right about the strays.
pub spec fn PageMap.is_complete(self) -> Bool {
  opaque
  @homes.is_settled() and @knows_its_strays() and every page: PageId {
    if @homes.at(page) is some(home) {
      section = @root.layout.section_of(home)
      @locations.at(page) is not none
        and section < @root.sections.size
        and @has_read(section)
        and (@is_whole or (@root.settled_homes is some(count) and home < count))
    } else {
      @locations.at(page) is none
    }
  }
}

// The four maps are a commit's: at its start, with its homes, with its locations, and once saved.
pub proof fn saving_completes(
  start: PageMap,
  arranged: PageMap,
  placed: PageMap,
  saved: PageMap,
  draft: Draft,
  sections: Set<Section>,
) {
  require start.is_sound(), arranged.is_rearranged(start, draft)
  require arranged.root.layout == start.root.layout, arranged.root.sections == start.root.sections
  require arranged.root.settled_homes == start.root.settled_homes
  require arranged.is_whole == start.is_whole, arranged.sections_read == start.sections_read
  require start.is_whole
    or (start.root.settled_homes is not none and identical(arranged.homes, start.homes))
  require arranged.lists_all_changes(start, draft, sections)
  require placed.has_only_relocated(arranged), saved.has_saved(placed, sections.keys())
  claim saved.is_complete()
}
