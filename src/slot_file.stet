// A file that's a row of page-sized slots. It saves system calls by joining adjacent writes, so
// nothing is sure to be in the file until `sync`.
import io
import ./device { page_size }
import ./placement { Slot }

pub type SlotFile {
  file: io.File,
  largest_write: Size,
  size: Size,         // in bytes, counting what's pending
  wanted_size: Size,  // what `sync` grows it to
  pending: List<u8> = [],
  pending_at: Size = 0,
} where largest_write > 0

pub fn SlotFile.new(take file: io.File, slots_per_write: Size) -> SlotFile {
  require slots_per_write > 0

  size = file.size()
  SlotFile { file, largest_write: slots_per_write * page_size, size, wanted_size: size }
}

// Returns none for a slot past the end.
pub fn SlotFile.read(self, slot: Slot) -> List<u8>? {
  at = slot * page_size
  if @pending.slice(at - @pending_at, at - @pending_at + page_size) is some(page) { return page }
  @file.read_exact(at, page_size)
}

// Returns whether it filled the buffer.
pub fn SlotFile.peek(self, first: Slot, edit buffer: [u8]) -> Bool {
  require @pending.is_empty()

  Disk.read_at(@file.handle, first * page_size, edit buffer) is :ok(size) and size == buffer.size
}

pub fn SlotFile.write(edit self, slot: Slot, page: [u8]) {
  require page.size == page_size

  @fill_to(slot * page_size)
  @put(slot * page_size, page)
}

pub fn SlotFile.resize(edit self, slots: Size) {
  @wanted_size = slots * page_size
  if @wanted_size < @size {
    @flush()
    @file.resize(@wanted_size)
    @size = @wanted_size
  }
}

pub fn SlotFile.sync(edit self) {
  @fill_to(@wanted_size)
  @flush()
  sync_contents(@file)
}

// Makes a file's bytes and size durable. Its times would take another write.
pub fn sync_contents(file: io.File) {
  if Disk.sync(file.handle, false) is :failed(reason) { fail file.error(reason) }
}

// New slots are filled with zeros rather than left as holes, so that the file system sets aside the
// spare slots next to their neighbors, and not wherever it has room when they're first used.
fn SlotFile.fill_to(edit self, end: Size) {
  while @size < end { @put(@size, [u8(0); page_size][@size % page_size..]) }
}

fn SlotFile.put(edit self, at: Size, contents: [u8]) {
  if at != @pending_at + @pending.size or at % @largest_write == 0 {
    @flush()
    @pending_at = at
  }

  @pending.extend(contents)
  @size = max(@size, at + contents.size)
}

fn SlotFile.flush(edit self) {
  if not @pending.is_empty() { @file.write_at(@pending_at, @pending) }
  @pending.clear()
}
