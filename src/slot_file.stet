// A file that's a row of page-sized slots. It saves system calls by joining adjacent writes, so
// nothing is sure to be in the file until `sync`.
import io
import ./device { page_size }
import ./placement { Slot }

pub type SlotFile {
  file: io.File,
  largest_write: Size,
  pub readonly size: Size,  // in bytes, counting what's pending
  wanted_size: Size,        // what `sync` grows it to
  pending: List<u8> = [],
  pending_at: Size = 0,

  // What has reached the file. It's none for a byte that hasn't been written since it was opened.
  in_file: ProofOnly<List<u8?>>,
} where largest_write > 0
  claim if @pending.is_empty() {
    @size == @in_file.size
  } else {
    @pending_at <= @in_file.size and @size == max(@in_file.size, @pending_at + @pending.size)
  }

  // However writes are joined, a byte is only written with what it was last given, or else as a
  // zero past the end. So a crash at any point leaves the other slots as they were.
  claim every pub method {
    before io.File.write_at(_, at, contents) { (old self).may_write(at, contents) }
  }

// What a plain file, which joins no writes, would have at an offset.
pub spec fn SlotFile.byte_at(self, at: Int) -> u8? {
  if @pending_at <= at < @pending_at + @pending.size { return @pending[at - @pending_at] }
  if 0 <= at < @in_file.size { @in_file[at] } else { none }
}

spec fn SlotFile.padded_byte_at(self, at: Int) -> u8? {
  if at < @size { @byte_at(at) } else { 0 }
}

spec fn SlotFile.may_write(self, at: Int, contents: [u8]) -> Bool {
  every i in 0..contents.size { @padded_byte_at(at + i) == contents[i] }
}

// Whether it has the bytes that it had, and zeros after those.
spec fn SlotFile.keeps(self, earlier: SlotFile) -> Bool {
  every at in 0..@size { @byte_at(at) == earlier.padded_byte_at(at) }
}

pub spec fn SlotFile.has_page(self, slot: Int, page: [u8]) -> Bool {
  every i in 0..page.size { @byte_at(slot * page_size + i) == page[i] }
}

pub spec fn SlotFile.is_flushed(self) -> Bool { @pending.is_empty() }

// Whether this file's bytes have been synced.
pub spec fn SlotFile.was_synced(self) -> Bool {
  any Disk.sync(handle, _) returned :done { handle == @file.handle }
}

pub fn SlotFile.new(take file: io.File, slots_per_write: Size) -> SlotFile {
  require slots_per_write > 0

  size = file.size()
  SlotFile {
    file,
    largest_write: slots_per_write * page_size,
    size,
    wanted_size: size,
    in_file: proof_only(untouched(size)),
  }
}

spec fn untouched(size: Int) -> [u8?] {
  claim result.size == max(size, 0) and every byte in result { byte is none }

  if size <= 0 { [] } else { untouched(size - 1) + [none] }
}

// Returns none for a slot past the end.
pub fn SlotFile.read(self, slot: Slot) -> List<u8>? {
  at = slot * page_size
  if @pending.slice(at - @pending_at, at - @pending_at + page_size) is some(page) { return page }
  @file.read_exact(at, page_size)
}

// Returns whether it filled the buffer.
pub fn SlotFile.peek(self, first: Slot, edit buffer: [u8]) -> Bool {
  require @pending.is_empty()

  Disk.read_at(@file.handle, first * page_size, edit buffer) is :ok(size) and size == buffer.size
}

pub fn SlotFile.write(edit self, slot: Slot, page: [u8]) {
  require page.size == page_size

  // It changes that slot, and no other.
  claim if succeeds {
    start = slot * page_size
    @size == max(old @size, start + page_size) and every at in 0..@size {
      @byte_at(at)
        == if start <= at < start + page_size {
          page[at - start]
        } else {
          (old self).padded_byte_at(at)
        }
    }
  }

  @fill_to(slot * page_size)
  @put(slot * page_size, page)
}

pub fn SlotFile.resize(edit self, slots: Size) {
  claim before io.File.resize(_, size) { size == slots * page_size }
  claim if succeeds {
    @size == min(old @size, slots * page_size) and @keeps(old self)
  }

  @wanted_size = slots * page_size
  if @wanted_size < @size {
    @flush()
    @file.resize(@wanted_size)
    (@size, @in_file) = (@wanted_size, proof_only(@in_file[..@wanted_size]))
  }
}

pub fn SlotFile.sync(edit self) {
  // All that was pending is written, and only then synced.
  claim if succeeds {
    @is_flushed() and @size >= old @size and @keeps(old self) and @was_synced()
  }

  claim before io.File.write_at(_, _, _) { not Disk.sync called }

  @fill_to(@wanted_size)
  @flush()
  sync_contents(@file)
}

// Makes durable what's in the file already, and writes nothing.
pub fn SlotFile.sync_as_it_is(self) { sync_contents(@file) }

// Makes a file's bytes and size durable. Its times would take another write.
pub fn sync_contents(file: io.File) {
  if Disk.sync(file.handle, false) is :failed(reason) { fail file.error(reason) }
}

// New slots are filled with zeros rather than left as holes, so that the file system sets aside the
// spare slots next to their neighbors, and not wherever it has room when they're first used.
fn SlotFile.fill_to(edit self, end: Size) {
  claim before io.File.write_at(_, at, contents) { (old self).may_write(at, contents) }
  claim if succeeds { @size >= max(old @size, end) and @keeps(old self) }
  claim if succeeds and end % page_size == 0 { @size == max(old @size, end) }

  while @size < end {
    invariant @size >= old @size and @keeps(old self)

    @put(@size, [u8(0); page_size][@size % page_size..])
  }
}

fn SlotFile.put(edit self, at: Size, contents: [u8]) {
  proved require at <= @size
  claim before io.File.write_at(_, start, joined) {
    start == old @pending_at and joined == old @pending
  }

  claim if succeeds {
    @size == max(old @size, at + contents.size) and every other in 0..@size {
      @byte_at(other)
        == if at <= other < at + contents.size {
          contents[other - at]
        } else {
          (old self).byte_at(other)
        }
    }
  }

  if at != @pending_at + @pending.size or at % @largest_write == 0 {
    @flush()
    @pending_at = at
  }

  @pending.extend(contents)
  @size = max(@size, at + contents.size)
}

fn SlotFile.flush(edit self) {
  claim before io.File.write_at(file, at, contents) {
    file.name == old @file.name and at == old @pending_at and contents == old @pending
  }

  claim if succeeds { (old self).is_flushed() or io.File.write_at returned _ }
  claim if succeeds { @is_flushed() and @size == old @size and @keeps(old self) }

  if @pending.is_empty() { return }
  @file.write_at(@pending_at, @pending)
  @in_file = proof_only(range_list(0, @size).map(at => @byte_at(at)))
  @pending.clear()
}
