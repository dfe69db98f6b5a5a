// The root says where the map's sections are, and where each table starts. Switching it is the
// commit. It has had three formats, all of which are still read. root_file.stet keeps its bytes
// safe.
import bytes { Bytes }
import ./device { Location, checksum }
import ./page_ids { IdRow, PageId, Section }
import ./page_map { Layout }
import ./section_page { Entry }

// The pages that hold the top node of each table's tree, by the table's name.
pub type Tables = Map<Text, List<PageId>>

pub data Root {
  layout: Layout,
  commits: Size = 0,
  next_page: PageId = 0,
  tables: Tables = Map(),
  sections: List<Location> = [],

  // How many neighborhoods there are, if every page is known to be at home.
  settled_homes: Size? = none,

  // Ids below `next_page` that a repack found unused, which new pages take first.
  free_ids: List<IdRow> = [],
}

pub Root is Bytes {
  is_saved = true
  version = 3

  fn upgrade(take old: RootV2) -> Root { old.into_root() }
}

// The format from before `repack`, which has no free ids.
data RootV2 {
  layout: Layout,
  commits: Size = 0,
  next_page: PageId = 0,
  tables: Tables = Map(),
  sections: List<Location> = [],
  settled_homes: Size? = none,
}

fn RootV2.into_root(take self) -> Root {
  RootV2 { layout, commits, next_page, tables, sections, settled_homes } = take self
  Root { layout, commits, next_page, tables, sections, settled_homes }
}

pub RootV2 is Bytes {
  is_saved = true
  version = 2

  // It was always the next section that was added.
  fn upgrade(take old: RootV1) -> RootV2 {
    RootV1 { layout, commits, next_page, tables, sections } = take old
    in_order = sections.into_list().sorted_by(entry => entry.0)
    RootV2 { layout, commits, next_page, tables, sections: in_order.map(entry => entry.1) }
  }
}

// The bare-root release's format, which has its sections by number and no `settled_homes`.
data RootV1 {
  layout: Layout,
  commits: Size = 0,
  next_page: PageId = 0,
  tables: Tables = Map(),
  sections: Map<Section, Location> = Map(),
}

pub RootV1 is Bytes

// With no free ids, it's saved as a `RootV2`, so that releases before `repack` can still open the
// store. Otherwise its checksum is inverted, which says which of the two it is.
pub fn Root.encode(self) -> List<u8> {
  if not @free_ids.is_empty() {
    body = bytes.encode(self)
    return concat([(~checksum(body)).le_bytes(), body])
  }

  Root { layout, commits, next_page, tables, sections, settled_homes, .. } = self
  body = bytes.encode(RootV2 { layout, commits, next_page, tables, sections, settled_homes })
  concat([checksum(body).le_bytes(), body])
}

pub fn Root.decode(saved: [u8]) -> Root? {
  stored = try saved.le32(0)
  expected = checksum(saved[4..])
  if stored == expected {
    return (try bytes.try_decode<RootV2>(saved[4..])).into_root()
  }

  if stored == ~expected { bytes.try_decode<Root>(saved[4..]) } else { none }
}

pub proof fn a_root_reads_back(root: Root) { claim Root.decode(root.encode()) == root }

// Whether the entry belongs in this section, and agrees with `settled_homes`.
pub fn Root.is_right_for(self, section: Section, entry: Entry) -> Bool {
  if @layout.section_of(entry.home) != section { return false }
  count = @settled_homes else return true
  entry.home < count and entry.slot / @layout.width == entry.home
}

// Whether a state with this root could have this entry.
pub spec fn Root.allows(self, entry: Entry) -> Bool {
  @layout.section_of(entry.home) < @sections.size
    and if @settled_homes is some(count) {
      entry.home < count and entry.slot / @layout.width == entry.home
    } else {
      true
    }
}
