// A store's folder, which holds the files `pages`, `map` and `root`.
import io
import ./device { Area, page_size }
import ./placement { Slot }
import ./root_file { RootFile }

// Readers share the lock, and a writer has it alone. A reader needs it too, since the second commit
// after the one that it's reading may use that one's slots again.
pub type StoreFiles { lock: io.Lock, pages: io.File, map: io.File, root: RootFile }

// Makes the files for a new store, which exists once it has a root.
pub fn StoreFiles.create(folder: Path) -> StoreFiles {
  io.make_folders(folder)
  lock = lock_to_write(folder)

  // An interrupted creation leaves only empty files. Anything else is somebody's data.
  for name in ["root", "pages", "map"] {
    if io.stat("{folder}/{name}") is some(found) and found.size > 0 {
      fail io.error("{folder}/{name}", :exists)
    }
  }

  StoreFiles {
    lock,
    pages: io.open_to_write("{folder}/pages"),
    map: io.open_to_write("{folder}/map"),
    root: RootFile("{folder}/root"),
  }
}

pub fn StoreFiles.open_to_read(folder: Path) -> StoreFiles {
  lock = io.lock("{folder}/", shared: true)
  (pages, map) = (io.open("{folder}/pages"), io.open("{folder}/map"))
  StoreFiles { lock, pages, map, root: RootFile.open_to_read("{folder}/root") }
}

fn lock_to_write(folder: Path) -> io.Lock {
  lock = io.lock("{folder}/")

  // The last writer may have died after it replaced the root's file and before that was safe. A
  // power loss would then bring back the root before it, whose slots this writer is about to use
  // again.
  io.sync(folder)
  lock
}

pub fn StoreFiles.open_to_write(folder: Path) -> StoreFiles {
  lock = lock_to_write(folder)
  pages = io.open_to_write("{folder}/pages", create: false)
  map = io.open_to_write("{folder}/map", create: false)
  StoreFiles { lock, pages, map, root: RootFile.open_to_write("{folder}/root") }
}

fn StoreFiles.file(self, area: Area) -> read io.File {
  match area {
    :pages => @pages
    :map => @map
  }
}

pub fn StoreFiles.read(self, area: Area, slot: Slot) -> List<u8>? {
  @file(area).read_exact(slot * page_size, page_size)
}

pub fn StoreFiles.write(self, area: Area, slot: Slot, page: [u8]) {
  require page.size == page_size

  @file(area).write_at(slot * page_size, page)
}

// New slots are filled with zeros rather than left as holes, so that the file system sets aside the
// spare slots next to their neighbors, and not wherever it has room when they're first used.
pub fn StoreFiles.resize(self, area: Area, slots: Size) {
  file = @file(area)
  (size, wanted) = (file.size(), slots * page_size)
  if wanted < size { return file.resize(wanted) }

  zeros = List.filled(min(wanted - size, zeros_per_write), u8(0))
  for at in size..wanted by zeros_per_write { file.write_at(at, zeros.first_items(wanted - at)) }
}

const zeros_per_write = 1 << 20

pub fn StoreFiles.sync(self) {
  sync_contents(@pages)
  sync_contents(@map)
}

// Makes a file's bytes and size durable. Its times would take another write.
pub fn sync_contents(file: io.File) {
  if Disk.sync(file.handle, false) is :failed(reason) { fail file.error(reason) }
}

pub fn StoreFiles.read_root(self) -> List<u8> { @root.root }
pub fn StoreFiles.switch_root(edit self, root: [u8]) { @root.switch(root) }
