type FewPages = Size where it < 8

test "locations act as a Map does" (steps: List<(FewPages, u8?)>) {
  var locations = Locations(), plain = Map<PageId, Location>()
  for (pick, step) in steps {
    page: PageId = pick * 5  // Some of these share a block of the index.
    if step is some(slot) {
      location = Location { slot, checksum: 0 }
      expect locations.put(page, location) == plain.put(page, location)?.slot
    } else {
      expect locations.remove(page) == plain.swap_remove(page)?.slot
    }

    expect locations.entries == plain.map((each, location) => (each, location))
    for each in 0..40 { expect locations.get(each) == plain.get(each) }
  }
}
