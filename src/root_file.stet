// The file `root`, whose contents are switched all at once, with one write and one sync.
//
// After a header, the file has two sides, which the roots take in turn. So a write that's torn
// leaves the last root whole. Two things keep damage to the newest root from looking like such a
// write, which would silently undo a commit. Each side holds its root twice, and once a root is
// safe, a seal that says so is written over the one before it.
import crc
import io
import ./slot_file { sync_contents }

// No two copies share one of the disk's blocks.
const block_size = 4096

// The header is this, and then the bytes that each copy may take. A file without it is from an
// earlier version, and is just a root.
const signature = "shadow pages, root file 2\n"

// A copy is a checksum of the rest, the root's generation and its size, and then the root. A seal
// is a copy that leaves the root out.
const copy_header_size = 20

pub type RootFile {
  path: Path,
  file: io.File? = none,  // none until there's a file that has sides
  capacity: Size = 0,     // of each copy
  generation: u64 = 0,    // how many times the root has been switched
  is_safe: Bool = true,

  // It's empty if the file is damaged.
  pub readonly root: List<u8> = [],
}

// The file is made by the first switch.
pub fn RootFile.new(path: Path) -> RootFile { RootFile { path } }

pub fn RootFile.open_to_read(path: Path) -> RootFile { RootFile.load(path, io.open(path)) }

pub fn RootFile.open_to_write(path: Path) -> RootFile {
  var opened = RootFile.load(path, io.open_to_write(path, create: false))

  // The last writer may have died after it switched the root and before that was safe. A power loss
  // would then bring back the root before it, whose slots this writer is about to use again. A sync
  // wouldn't do, since it doesn't save what a failed one has lost.
  if not opened.is_safe { opened.replace_file(copy opened.root) }
  opened
}

fn RootFile.load(path: Path, take file: io.File) -> RootFile {
  header = file.read_exact(0, signature.size + 8) else []
  if not header.starts_with(signature) { return RootFile { path, root: file.read_all() } }

  capacity = Size.of(header.load_le64(signature.size)) else return RootFile { path }
  if capacity < block_size or file.size() != block_size + 4 * capacity { return RootFile { path } }

  var generation: u64 = 0, root = List<u8>(), is_sealed = false
  for (claimed, at, size) in copies_newest_first(file, capacity) {
    if claimed < generation { break }
    if size > 0 and not root.is_empty() { continue }
    var found = file.read_exact(at, copy_header_size + size) else continue
    if found.load_le32(0) != crc.crc32c(0, found[4..]) { continue }

    generation = claimed
    found.remove_range(0, copy_header_size)
    if size == 0 { is_sealed = true } else { root = found }
  }

  RootFile { path, file, capacity, generation, is_safe: is_sealed or root.is_empty(), root }
}

// Returns the generation, offset and root's size of each copy, none of which is checked yet.
fn copies_newest_first(file: io.File, capacity: Size) -> List<(u64, Size, Size)> {
  var copies = List<(u64, Size, Size)>()
  for i in 0..4 {
    at = block_size + i * capacity
    header = file.read_exact(at, copy_header_size) else continue
    size = Size.of(header.load_le64(12)) else continue
    if size <= capacity - copy_header_size { copies.push((header.load_le64(4), at, size)) }
  }

  copies.sort_by(found => ~found.0)
  copies
}

// When this returns, the new root survives a power loss.
pub fn RootFile.switch(edit self, root: [u8]) {
  require not root.is_empty()

  @generation += 1
  if @file is some(file) and copy_header_size + root.size <= @capacity {
    file.write_at(@side_of(@generation), @side_holding(root))
    sync_contents(file)
    @seal(file)
  } else {
    @replace_file(root)
  }

  @root = root
}

// Saves a new file, with room for this root.
fn RootFile.replace_file(edit self, root: [u8]) {
  @file = none
  @capacity = (copy_header_size + root.size).round_up(block_size)
  var contents = concat([signature, u64(@capacity).le_bytes()])
  contents.grow_to(@side_of(@generation), 0)
  contents.extend(@side_holding(root))
  contents.grow_to(block_size + 4 * @capacity, 0)
  io.save(@path, contents)

  file = io.open_to_write(@path, create: false)
  @seal(file)
  @file = file
}

// A seal needs no sync. If it's lost, the root is found anyway, and the next writer saves it again.
fn RootFile.seal(self, file: io.File) { file.write_at(@side_of(@generation + 1), @copy_of([])) }

fn RootFile.side_of(self, generation: u64) -> Size {
  block_size + Int(generation % 2) * 2 * @capacity
}

fn RootFile.side_holding(self, root: [u8]) -> List<u8> {
  one = @copy_of(root)
  var side = List.filled(2 * @capacity, u8(0))
  for at in [0, @capacity] { side[at..at + one.size].copy_from(one) }
  side
}

fn RootFile.copy_of(self, root: [u8]) -> List<u8> {
  var made = concat([[u8(0); 4], @generation.le_bytes(), u64(root.size).le_bytes(), root])
  made.store_le32(0, crc.crc32c(0, made[4..]))
  made
}
