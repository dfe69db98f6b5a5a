// A store's folder, which holds the files `pages`, `map`, `map.hints` and `root`.
import io
import ./device { Area }
import ./doors { Read, Role, Turn }
import ./page_ids { PageId, Section }
import ./root_file { RootFile }
import ./slot_file { SlotFile }

pub type StoreFiles {
  holder: Holder,
  pages: SlotFile,
  map: SlotFile,
  root: RootFile,
  hints: io.File?,  // A reader may find none, and a writer makes it.
}

// Who has the files open. Readers share the lock, and a writer has it alone. A reader needs it too,
// since the second commit after the one that it's reading may use that one's slots again.
type Holder =
  | reader(LockedFolder)
  | writer(LockedFolder)
  // These are further readers of one command. A writer's relies on the writer's lock.
  | readers_helper(Turn)
  | writers_helper

// The store's path may come to name another store, so files are only opened through `folder`.
type LockedFolder { turn: Turn, folder: io.Folder }

// Linux caches a file in units as large as the writes that made it, and a later write of one page
// costs more the larger its unit is. So only the map, which is always written in runs, has long
// writes.
const table_pages_per_write = 4
const map_pages_per_write = 32

fn StoreFiles.of(
  take holder: Holder,
  take pages: io.File,
  take map: io.File,
  take root: RootFile,
  take hints: io.File?,
) -> StoreFiles {
  StoreFiles {
    holder,
    pages: SlotFile(pages, table_pages_per_write),
    map: SlotFile(map, map_pages_per_write),
    root,
    hints,
  }
}

// Makes the files for a new store, which exists once it has a root.
pub fn StoreFiles.create(path: Path) -> StoreFiles {
  io.make_folders(path)
  locked = lock_to_write(path)
  folder = locked.folder

  // An interrupted creation leaves only empty files. Anything else is somebody's data.
  for name in ["root", "pages", "map", "map.hints"] {
    if folder.stat(name) is some(found) and found.size > 0 { fail folder.error(name, :exists) }
  }

  (pages, map) = (folder.open_to_write("pages"), folder.open_to_write("map"))
  hints = hints_to_write(folder)
  StoreFiles.of(:writer(locked), pages, map, RootFile(), hints)
}

pub fn StoreFiles.open_to_write(path: Path) -> StoreFiles {
  locked = lock_to_write(path)
  folder = locked.folder
  pages = folder.open_to_write("pages", create: false)
  map = folder.open_to_write("map", create: false)
  (root, hints) = (RootFile.open_to_write(folder), hints_to_write(folder))
  StoreFiles.of(:writer(locked), pages, map, root, hints)
}

fn hints_to_write(folder: io.Folder) -> io.File {
  folder.open_to_write("map.hints", durable: false)
}

pub fn StoreFiles.open_to_read(path: Path, kind: Read) -> StoreFiles {
  locked = lock_folder(path, :reader(kind))
  (pages, map, root, hints) = files_to_read(locked.folder)
  StoreFiles.of(:reader(locked), pages, map, root, hints)
}

// Opens these files for another reader.
pub fn StoreFiles.open_again(self) -> StoreFiles {
  match @holder {
    :reader(locked) => helper_in(locked.folder, :readers_helper(Turn.to_read_along(locked.folder)))
    :writer(locked) => helper_in(locked.folder, :writers_helper)
    :readers_helper(_) | :writers_helper => panic("a helper opens no others")
  }
}

fn helper_in(folder: io.Folder, take helper: Holder) -> StoreFiles {
  (pages, map, root, hints) = files_to_read(folder)
  StoreFiles.of(helper, pages, map, root, hints)
}

fn files_to_read(folder: io.Folder) -> (io.File, io.File, RootFile, io.File?) {
  (pages, map) = (folder.open("pages"), folder.open("map"))
  root = RootFile.open_to_read(folder)
  hints: io.File? = folder.open("map.hints") catch io.Error { reason: :missing, .. } { none }
  (pages, map, root, hints)
}

// Another folder may take this one's place during the wait, and then that's the one to lock.
fn lock_folder(path: Path, role: Role) -> LockedFolder {
  loop {
    folder = match role {
      :reader(_) => io.Folder.open_to_read(path)
      :writer => io.Folder.open_to_edit(path)
    }

    turn = Turn.wait(folder, role)
    if io.stat(path) is some(named) and folder.stat() is some(held) and held.is_same_file(named) {
      return LockedFolder { turn, folder }
    }
  }
}

fn lock_to_write(path: Path) -> LockedFolder {
  locked = lock_folder(path, :writer)

  // The last writer may have died after it replaced the root's file and before that was safe. A
  // power loss would then bring back the root before it, whose slots this writer is about to use
  // again.
  locked.folder.sync()
  locked
}

pub fn StoreFiles.file(self, area: Area) -> edit SlotFile {
  match area {
    :pages => @pages
    :map => @map
  }
}

pub fn StoreFiles.sync(edit self) {
  claim if succeeds { @pages.is_flushed() and @pages.was_synced() }
  claim if succeeds { @map.is_flushed() and @map.was_synced() }

  @pages.sync()
  @map.sync()
}

pub fn StoreFiles.read_root(self) -> List<u8> { @root.root }

pub fn StoreFiles.switch_root(edit self, root: [u8]) {
  :writer(locked) = @holder else panic("only a writer commits")
  @root.switch(locked.folder, root)
}

// A hint takes 4 bytes. One that doesn't fit in those is just wrong.
pub fn StoreFiles.read_hint(self, page: PageId) -> Section? {
  hint = try @hints?.read_exact(4 * page, 4)
  hint.load_le32(0)
}

pub fn StoreFiles.write_hints(self, first: PageId, hints: [Section]) {
  file = @hints else panic("only a writer commits")
  var contents = List<u8>()
  contents.put_le32s(hints, hint => u32.of(hint) else 0)
  file.write_at(4 * first, contents)
}
