// A store's folder, which holds the files `pages`, `map`, `map.hints` and `root`.
import io
import ./device { Area }
import ./doors { Turn }
import ./homecoming { PageId, Section }
import ./root_file { RootFile }
import ./slot_file { SlotFile }

// Readers share the lock, and a writer has it alone. A reader needs it too, since the second commit
// after the one that it's reading may use that one's slots again.
pub type StoreFiles {
  turn: Turn?,  // A reader that a writer has opened has none, and relies on the writer's.
  is_writer: Bool = false,
  pages: SlotFile,
  map: SlotFile,
  root: RootFile,
  hints: io.File?,  // A reader may find none, and a writer makes it.

  // The store's path may come to name another store, so files are only opened through this. A
  // reader that `open_again` has made has none.
  folder: io.Folder? = none,
}

// Linux caches a file in units as large as the writes that made it, and a later write of one page
// costs more the larger its unit is. So only the map, which is always written in runs, has long
// writes.
const table_pages_per_write = 4
const map_pages_per_write = 32

fn StoreFiles.of(
  take turn: Turn?,
  take pages: io.File,
  take map: io.File,
  take root: RootFile,
  take hints: io.File?,
) -> StoreFiles {
  StoreFiles {
    turn,
    pages: SlotFile(pages, table_pages_per_write),
    map: SlotFile(map, map_pages_per_write),
    root,
    hints,
  }
}

// Makes the files for a new store, which exists once it has a root.
pub fn StoreFiles.create(path: Path) -> StoreFiles {
  io.make_folders(path)
  (folder, turn) = lock_to_write(path)

  // An interrupted creation leaves only empty files. Anything else is somebody's data.
  for name in ["root", "pages", "map", "map.hints"] {
    if folder.stat(name) is some(found) and found.size > 0 { fail folder.error(name, :exists) }
  }

  (pages, map) = (folder.open_to_write("pages"), folder.open_to_write("map"))
  StoreFiles {
    ..StoreFiles.of(turn, pages, map, RootFile(), hints_to_write(folder)),
    folder,
    is_writer: true,
  }
}

pub fn StoreFiles.open_to_read(path: Path, is_get: Bool = false) -> StoreFiles {
  (folder, turn) = lock_folder(path, is_shared: true, folder => Turn.to_read(folder, is_get))
  StoreFiles { ..StoreFiles.read_in(folder, turn), folder }
}

// Opens these files for another reader.
pub fn StoreFiles.open_again(self) -> StoreFiles {
  folder = @folder else panic("only the first reader opens others")
  StoreFiles.read_in(folder, if @is_writer { none } else { Turn.to_read_along(folder) })
}

fn StoreFiles.read_in(folder: io.Folder, take turn: Turn?) -> StoreFiles {
  (pages, map) = (folder.open("pages"), folder.open("map"))
  root = RootFile.open_to_read(folder)
  hints: io.File? = folder.open("map.hints") catch io.Error { reason: :missing, .. } { none }
  StoreFiles.of(turn, pages, map, root, hints)
}

// Another folder may take this one's place during the wait, and then that's the one to lock.
fn lock_folder(
  path: Path,
  is_shared: Bool,
  lock: fn(io.Folder) -> Turn fails io.Error,
) -> (io.Folder, Turn) {
  loop {
    folder = if is_shared { io.Folder.open_to_read(path) } else { io.Folder.open_to_edit(path) }
    turn = lock(folder)
    if io.stat(path) is some(named) and folder.stat() is some(held) and held.is_same_file(named) {
      return (folder, turn)
    }
  }
}

fn lock_to_write(path: Path) -> (io.Folder, Turn) {
  (folder, turn) = lock_folder(path, is_shared: false, Turn.to_write)

  // The last writer may have died after it replaced the root's file and before that was safe. A
  // power loss would then bring back the root before it, whose slots this writer is about to use
  // again.
  folder.sync()
  (folder, turn)
}

pub fn StoreFiles.open_to_write(path: Path) -> StoreFiles {
  (folder, turn) = lock_to_write(path)
  pages = folder.open_to_write("pages", create: false)
  map = folder.open_to_write("map", create: false)
  root = RootFile.open_to_write(folder)
  StoreFiles {
    ..StoreFiles.of(turn, pages, map, root, hints_to_write(folder)),
    folder,
    is_writer: true,
  }
}

fn hints_to_write(folder: io.Folder) -> io.File {
  folder.open_to_write("map.hints", durable: false)
}

pub fn StoreFiles.file(self, area: Area) -> edit SlotFile {
  match area {
    :pages => @pages
    :map => @map
  }
}

pub fn StoreFiles.sync(edit self) {
  claim if succeeds { @pages.is_flushed() and @pages.was_synced() }
  claim if succeeds { @map.is_flushed() and @map.was_synced() }

  @pages.sync()
  @map.sync()
}

pub fn StoreFiles.read_root(self) -> List<u8> { @root.root }

pub fn StoreFiles.switch_root(edit self, root: [u8]) {
  @root.switch(@folder else panic("only a writer commits"), root)
}

// A hint takes 4 bytes. One that doesn't fit in those is just wrong.
pub fn StoreFiles.read_hint(self, page: PageId) -> Section? {
  hint = try @hints?.read_exact(4 * page, 4)
  hint.load_le32(0)
}

pub fn StoreFiles.write_hints(self, first: PageId, hints: [Section]) {
  file = @hints else panic("only a writer commits")
  var contents = List<u8>()
  contents.put_le32s(hints, hint => u32.of(hint) else 0)
  file.write_at(4 * first, contents)
}
