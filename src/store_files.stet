// A store's folder, which holds the files `pages`, `map`, `map.hints` and `root`.
import io
import ./device { Area }
import ./homecoming { PageId, Section }
import ./root_file { RootFile }
import ./slot_file { SlotFile }

// Readers share the lock, and a writer has it alone. A reader needs it too, since the second commit
// after the one that it's reading may use that one's slots again.
pub type StoreFiles {
  lock: io.Lock,
  pages: SlotFile,
  map: SlotFile,
  root: RootFile,
  hints: io.File?,  // A reader may find none, and a writer makes it.
}

// Linux caches a file in units as large as the writes that made it, and a later write of one page
// costs more the larger its unit is. So only the map, which is always written in runs, has long
// writes.
const table_pages_per_write = 4
const map_pages_per_write = 32

fn StoreFiles.of(
  take lock: io.Lock,
  take pages: io.File,
  take map: io.File,
  take root: RootFile,
  take hints: io.File?,
) -> StoreFiles {
  StoreFiles {
    lock,
    pages: SlotFile(pages, table_pages_per_write),
    map: SlotFile(map, map_pages_per_write),
    root,
    hints,
  }
}

// Makes the files for a new store, which exists once it has a root.
pub fn StoreFiles.create(folder: Path) -> StoreFiles {
  io.make_folders(folder)
  lock = lock_to_write(folder)

  // An interrupted creation leaves only empty files. Anything else is somebody's data.
  for name in ["root", "pages", "map", "map.hints"] {
    if io.stat("{folder}/{name}") is some(found) and found.size > 0 {
      fail io.error("{folder}/{name}", :exists)
    }
  }

  (pages, map) = (io.open_to_write("{folder}/pages"), io.open_to_write("{folder}/map"))
  StoreFiles.of(lock, pages, map, RootFile("{folder}/root"), hints_to_write(folder))
}

pub fn StoreFiles.open_to_read(folder: Path) -> StoreFiles {
  lock = io.lock("{folder}/", shared: true)
  (pages, map) = (io.open("{folder}/pages"), io.open("{folder}/map"))
  root = RootFile.open_to_read("{folder}/root")
  hints: io.File? = io.open("{folder}/map.hints") catch io.Error { reason: :missing, .. } { none }
  StoreFiles.of(lock, pages, map, root, hints)
}

fn lock_to_write(folder: Path) -> io.Lock {
  lock = io.lock("{folder}/")

  // The last writer may have died after it replaced the root's file and before that was safe. A
  // power loss would then bring back the root before it, whose slots this writer is about to use
  // again.
  io.sync(folder)
  lock
}

pub fn StoreFiles.open_to_write(folder: Path) -> StoreFiles {
  lock = lock_to_write(folder)
  pages = io.open_to_write("{folder}/pages", create: false)
  map = io.open_to_write("{folder}/map", create: false)
  StoreFiles.of(lock, pages, map, RootFile.open_to_write("{folder}/root"), hints_to_write(folder))
}

fn hints_to_write(folder: Path) -> io.File {
  io.open_to_write("{folder}/map.hints", durable: false)
}

pub fn StoreFiles.file(self, area: Area) -> edit SlotFile {
  match area {
    :pages => @pages
    :map => @map
  }
}

pub fn StoreFiles.sync(edit self) {
  claim if succeeds { @pages.is_flushed() and @pages.was_synced() }
  claim if succeeds { @map.is_flushed() and @map.was_synced() }

  @pages.sync()
  @map.sync()
}

pub fn StoreFiles.read_root(self) -> List<u8> { @root.root }
pub fn StoreFiles.switch_root(edit self, root: [u8]) { @root.switch(root) }

// A hint takes 4 bytes. One that doesn't fit in those is just wrong.
pub fn StoreFiles.read_hint(self, page: PageId) -> Section? {
  hint = try @hints?.read_exact(4 * page, 4)
  hint.load_le32(0)
}

pub fn StoreFiles.write_hints(self, first: PageId, hints: [Section]) {
  file = @hints else panic("only a writer commits")
  var contents = List<u8>()
  contents.put_le32s(hints, hint => u32.of(hint) else 0)
  file.write_at(4 * first, contents)
}
