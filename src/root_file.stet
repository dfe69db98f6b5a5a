// The file `root`, whose contents are switched all at once, in place.
//
// After a header, the file has two sides, which the roots take in turn. So a write that's torn
// leaves the last root whole. Once a root is safe, seals that say so are written over the one
// before it, and synced too. From then on no earlier root is in the file, so no damage can bring
// one back. Each side holds its root or its seal twice.
import crc
import io
import ./slot_file { sync_contents }

// No two copies share one of the disk's blocks.
const block_size = 4096

// The header is this, and then the bytes that each copy may take. A file without it is from an
// earlier version, and is just a root.
const signature = "shadow pages, root file 2\n"

// A copy is a checksum of the rest, the root's generation and its size, and then the root. A seal
// is a copy that leaves the root out.
const copy_header_size = 20

data Saved { generation: u64, root: List<u8> }

// What the file's four places hold, two for each side. It's none where that fails its checksum.
type Places = [Saved?; 4]

pub type RootFile {
  path: Path,
  file: io.File? = none,  // none until there's a file that has sides
  capacity: Size = 0,     // of each copy
  generation: u64 = 0,    // how many times the root has been switched
  is_safe: Bool = true,

  // It's empty if the file is damaged.
  pub readonly root: List<u8> = [],
}

// The file is made by the first switch.
pub fn RootFile.new(path: Path) -> RootFile { RootFile { path } }

pub fn RootFile.open_to_read(path: Path) -> RootFile { RootFile.load(path, io.open(path)) }

pub fn RootFile.open_to_write(path: Path) -> RootFile {
  var opened = RootFile.load(path, io.open_to_write(path, create: false))

  // The last writer may have died after it switched the root and before that was safe. A power loss
  // would then bring back the root before it, whose slots this writer is about to use again. A sync
  // wouldn't do, since it doesn't save what a failed one has lost. This also drops any earlier root
  // that hasn't been sealed.
  if not opened.is_safe { opened.replace_file(copy opened.root) }
  opened
}

fn RootFile.load(path: Path, take file: io.File) -> RootFile {
  header = file.read_exact(0, signature.size + 8) else []
  if not header.starts_with(signature) { return RootFile { path, root: file.read_all() } }

  capacity = Size.of(header.load_le64(signature.size)) else return RootFile { path }
  if capacity < block_size or file.size() != block_size + 4 * capacity { return RootFile { path } }

  var places: Places = [none, none, none, none]
  for i in 0..4 {
    places[i] = read_copy(file, block_size + i * capacity, capacity)
  }

  Saved { generation, root } = newest(places)
  is_sealed = places.count(place => place == Saved { generation, root: [] }) == 2
  RootFile { path, file, capacity, generation, is_safe: is_sealed or root.is_empty(), root }
}

fn read_copy(file: io.File, at: Size, capacity: Size) -> Saved? {
  header = try file.read_exact(at, copy_header_size)
  size = try Size.of(header.load_le64(12))
  if size > capacity - copy_header_size { return none }
  found = try file.read_exact(at, copy_header_size + size)
  if found.load_le32(0) != crc.crc32c(0, found[4..]) { return none }
  Saved { generation: found.load_le64(4), root: found[copy_header_size..] }
}

// Returns the latest generation that has left a trace. Its root is empty if that's lost.
fn newest(places: Places) -> Saved {
  var best = Saved { generation: 0, root: [] }

  // The release before this one sealed only a side's first place. So a root that's alone in a
  // second place may be an earlier one.
  if places is [none, _, none, none] | [none, none, none, _] { return best }

  for place in places {
    some(found) = place else continue
    if found.generation > best.generation
        or (found.generation == best.generation and best.root.is_empty()) {
      best = found
    }
  }

  best
}

// When this returns, the new root survives a power loss.
pub fn RootFile.switch(edit self, root: [u8]) {
  require not root.is_empty()

  @generation += 1
  if @file is some(file) and copy_header_size + root.size <= @capacity {
    file.write_at(@side_of(@generation), @side_holding(root))
    sync_contents(file)
    @seal(file)
  } else {
    @replace_file(root)
  }

  @root = root
}

// Saves a new file, with room for this root.
fn RootFile.replace_file(edit self, root: [u8]) {
  @file = none
  @capacity = (copy_header_size + root.size).round_up(block_size)
  var contents = concat([signature, u64(@capacity).le_bytes()])
  contents.grow_to(@side_of(@generation), 0)
  contents.extend(@side_holding(root))
  contents.grow_to(block_size + 4 * @capacity, 0)
  io.save(@path, contents)

  file = io.open_to_write(@path, create: false)
  @seal(file)
  @file = file
}

// This has to be safe before the commit is reported. Otherwise a power loss could bring back the
// earlier root, and damage to the new one would then look just like a torn write.
fn RootFile.seal(self, file: io.File) {
  file.write_at(@side_of(@generation + 1), @side_holding([]))
  sync_contents(file)
}

fn RootFile.side_of(self, generation: u64) -> Size {
  block_size + Int(generation % 2) * 2 * @capacity
}

fn RootFile.side_holding(self, root: [u8]) -> List<u8> {
  one = @copy_of(root)
  var side = List.filled(2 * @capacity, u8(0))
  for at in [0, @capacity] { side[at..at + one.size].copy_from(one) }
  side
}

fn RootFile.copy_of(self, root: [u8]) -> List<u8> {
  var made = concat([[u8(0); 4], @generation.le_bytes(), u64(root.size).le_bytes(), root])
  made.store_le32(0, crc.crc32c(0, made[4..]))
  made
}
