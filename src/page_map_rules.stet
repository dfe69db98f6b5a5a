// The words that claims about the page map are stated in. None of this runs.
part of page_map

pub spec fn PageMap.has_read(self, section: Section) -> Bool {
  @is_whole or @sections_read.has(section)
}

// Whether the map, as it is in memory, has this home and this location for the entry's page.
pub spec fn PageMap.holds(self, entry: Entry) -> Bool {
  @homes.at(entry.page) == entry.home and @locations.at(entry.page) == entry.location()
}

// Whether a state with this root could have this entry.
pub spec fn Root.allows(self, entry: Entry) -> Bool {
  @layout.section_of(entry.home) < @sections.size
    and if @settled_homes is some(count) {
      entry.home < count and entry.slot / @layout.width == entry.home
    } else {
      true
    }
}

// Whether the committed state could have this entry, for all that the map has read. A section that
// hasn't been read could have any entry that the root allows.
pub spec fn PageMap.may_have(self, entry: Entry) -> Bool {
  @root.allows(entry) and (@holds(entry) or not @has_read(@root.layout.section_of(entry.home)))
}

// Whether this entry was in its section, each time that the function at hand has read that.
pub spec fn Layout.reads_include(self, entry: Entry) -> Bool {
  every PageMap.read_section(_, _, section) returned entries {
    section != @section_of(entry.home) or entries.has(entry)
  }
}

// Whether it's `earlier` with what has been read since: no entry is lost, and none is made up.
pub spec fn PageMap.has_read_on_from(self, earlier: PageMap) -> Bool {
  identical(@root, earlier.root)
    and (every entry: Entry {
      if earlier.may_have(entry) and @root.layout.reads_include(entry) { @may_have(entry) }
    })
    and every entry: Entry {
      if @holds(entry) and not earlier.holds(entry) {
        any PageMap.read_section(_, _, _) returned entries { entries.has(entry) }
      }
    }
}

pub spec fn PageMap.is_stray(self, page: PageId) -> Bool {
  @root.layout.placement is :near_home
    and @locations.at(page) is some(location)
    and @homes.at(page) is some(home)
    and location.slot / @root.layout.width != home
}

pub spec fn PageMap.knows_its_strays(self) -> Bool {
  every page: PageId { @away.has(page) == @is_stray(page) }
}

// Whether a page has a home and a location that the root allows, or else has neither.
spec fn PageMap.is_in_order(self, page: PageId) -> Bool {
  some(home) = @homes.at(page) else return @locations.at(page) is none
  @locations.at(page) is some(location)
    and @root.allows(Entry { page, home, slot: location.slot, checksum: location.checksum })
}

// What's true of a map between commits.
pub spec fn PageMap.is_sound(self) -> Bool {
  @vacated.is_empty()
    and @homes.is_settled()
    and @knows_its_strays()
    and (every page: PageId { @is_in_order(page) })
    and every page: PageId {
      if @homes.at(page) is some(home) { @has_read(@root.layout.section_of(home)) }
    }
}

pub spec fn PageMap.is_unread(self) -> Bool {
  @is_sound()
    and not @is_whole
    and @sections_read.is_empty()
    and every page: PageId { @homes.at(page) is none }
}

// Whether it has these entries beside those of `earlier`, and no others.
spec fn PageMap.has_gained(self, earlier: PageMap, entries: [Entry]) -> Bool {
  (every entry: Entry {
    @holds(entry) == (earlier.holds(entry) or entries.has(entry))
  })
    and every page: PageId {
      if earlier.homes.at(page) is some(home) { @homes.at(page) == home }
    }
}
