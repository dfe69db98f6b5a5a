// The file `root`, whose contents are switched all at once, in place.
//
// After a header, the file has two sides, which the roots take in turn. So a write that's torn
// leaves the last root whole. Once a root is safe, seals that say so are written over the one
// before it, and synced too. From then on no earlier root is in the file, so no damage can bring
// one back. Each side holds its root or its seal twice.
import crc
import io
import ./slot_file { sync_contents }

const file_name = "root"

// No two copies share one of the disk's blocks.
const block_size = 4096

// The header is this, and then the bytes that each copy may take. A file with neither the header
// nor a whole side is from the bare-root release, and is just a root.
const signature = "shadow pages, root file 2\n"

// A copy is a checksum of the rest, the root's generation and its size, and then the root. A seal
// is a copy that leaves the root out.
const copy_header_size = 20

data Saved { generation: u64, root: List<u8> }

// What the file's four places hold, two for each side. It's none where that fails its checksum.
type Places = [Saved?; 4]

pub type RootFile {
  file: io.File? = none,  // none until there's a file that has sides
  capacity: Size = 0,     // of each copy
  generation: u64 = 0,    // how many times the root has been switched
  is_safe: Bool = true,

  // It's empty if the file is damaged.
  pub readonly root: List<u8> = [],
}

// The file is made by the first switch.
pub fn RootFile.new() -> RootFile { RootFile {} }

pub fn RootFile.open_to_read(folder: io.Folder) -> RootFile {
  RootFile.load(folder.open(file_name))
}

pub fn RootFile.open_to_write(folder: io.Folder) -> RootFile {
  var opened = RootFile.load(folder.open_to_write(file_name, create: false))

  // The last writer may have died after it switched the root and before that was safe. A power loss
  // would then bring back the root before it, whose slots this writer is about to use again. A sync
  // wouldn't do, since it doesn't save what a failed one has lost. This also drops any earlier root
  // that hasn't been sealed, and mends a copy or a header that's damaged.
  if not opened.is_safe { opened.replace_file(folder, copy opened.root) }
  opened
}

fn RootFile.load(take file: io.File) -> RootFile {
  contents = file.read_all()
  places = find_places(contents)
    else return RootFile { root: if contents.starts_with(signature) { [] } else { contents } }

  capacity = capacity_for(contents.size)
  Saved { generation, root } = newest(places)
  is_intact =
    contents.size == block_size + 4 * capacity and contents.starts_with(first_block(capacity))
  is_safe = root.is_empty() or (is_intact and can_switch_in_place(places))
  RootFile { file, capacity, generation, is_safe, root }
}

fn header(capacity: Size) -> List<u8> { concat([signature, u64(capacity).le_bytes()]) }

fn first_block(capacity: Size) -> List<u8> {
  claim result.size == block_size

  var block = header(capacity)
  block.grow_to(block_size, 0)
  block
}

// The header may be damaged, so the capacity comes from the file's size. It's the same if the last
// block has been cut off.
fn capacity_for(file_size: Size) -> Size { file_size / (4 * block_size) * block_size }

fn find_places(contents: [u8]) -> Places? {
  // If either side is whole, each place is read where it was written, whatever the header says.
  claim every blocks: Size {
    capacity = blocks * block_size
    if contents.size == block_size + 4 * capacity and has_whole_side(contents, capacity) {
      result is some(places)
        and every i in 0..4 { places[i] == Saved.decode(place_in(contents, capacity, i)) }
    }
  }

  capacity = capacity_for(contents.size)
  if capacity == 0 { return none }

  var places: Places = [none, none, none, none]
  for i in 0..4 {
    places[i] = Saved.decode(contents[block_size + i * capacity..].first_items(capacity))
  }

  // A file that has been cut or added to gives the wrong capacity, and could pass off an earlier
  // root. So either the header has to agree, or a side's two places have to match, which they only
  // do at the right capacity.
  has_pair = [0, 2].any(i => places[i] is not none and places[i] == places[i + 1])
  if has_pair or contents.starts_with(header(capacity)) { places } else { none }
}

spec fn place_in(contents: [u8], capacity: Int, i: Int) -> [u8] {
  contents[block_size + i * capacity..block_size + (i + 1) * capacity]
}

spec fn has_whole_side(contents: [u8], capacity: Int) -> Bool {
  any saved: Saved {
    any side in 0..2 {
      holds(place_in(contents, capacity, 2 * side), saved.generation, saved.root)
        and holds(place_in(contents, capacity, 2 * side + 1), saved.generation, saved.root)
    }
  }
}

// Whether both copies of the root are whole, and both seals.
fn can_switch_in_place(places: Places) -> Bool {
  // The root is still read if the next switch destroys all of the side that it writes.
  claim if result and not newest(places).root.is_empty() {
    last = newest(places)
    kept: Places = if last.generation % 2 == 0 {
      [places[0], places[1], none, none]
    } else {
      [none, none, places[2], places[3]]
    }

    newest(kept) == last
  }

  found = newest(places)
  seal = Saved { generation: found.generation, root: [] }
  side = Size(found.generation % 2)
  every i in 0..4 {
    places[i] == if i / 2 == side { found } else { seal }
  }
}

// Whether a place starts with a copy of this root, or with a seal if the root is empty.
spec fn holds(place: [u8], generation: u64, root: [u8]) -> Bool {
  end = copy_header_size + root.size
  end <= place.size
    and place.load_le64(4) == generation
    and place.load_le64(12) == root.size
    and place[copy_header_size..end] == root
    and place.load_le32(0) == crc.crc32c_of(0, place[4..end])
}

fn Saved.decode(place: [u8]) -> Saved? {
  claim if result is some(found) { holds(place, found.generation, found.root) }
  claim every saved: Saved {
    if holds(place, saved.generation, saved.root) { result == saved }
  }

  size = try Size.of(try place.le64(12))
  found = try place.slice(0, copy_header_size + size)
  if found.load_le32(0) != crc.crc32c(0, found[4..]) { return none }
  Saved { generation: found.load_le64(4), root: found[copy_header_size..] }
}

// Returns the latest generation that has left a trace. Its root is empty if that's lost.
fn newest(places: Places) -> Saved {
  claim result.root.is_empty() or places.has(result)
  claim places is [none, _, none, none] | [none, none, none, _] or every place in places {
    if place is some(found) {
      found.generation < result.generation
        or (found.generation == result.generation
          and (found.root.is_empty() or not result.root.is_empty()))
    }
  }

  claim result.generation == 0 or places.has(result)

  var best = Saved { generation: 0, root: [] }

  // The half-sealing release sealed only a side's first place. So a root that's alone in a
  // second place may be an earlier one.
  if places is [none, _, none, none] | [none, none, none, _] { return best }

  for place in places {
    some(found) = place else continue
    if found.generation > best.generation
        or (found.generation == best.generation and best.root.is_empty()) {
      best = found
    }
  }

  best
}

spec fn Saved.is_sealed_by(self, place: Saved?) -> Bool {
  place is some(seal) and seal.generation == @generation and seal.root.is_empty()
}

// Whatever a torn write leaves of the other side, the root that's read is the last or the next.
pub proof fn survives_a_torn_write(places: Places, side: Size, last: Saved, next: Saved) {
  require side < 2, not last.root.is_empty(), not next.root.is_empty()
  require next.generation == last.generation + 1
  require places[2 * side] == last and places[2 * side + 1] == last
  require every i in 0..4 {
    i / 2 == side or places[i] is none or last.is_sealed_by(places[i]) or places[i] == next
  }

  claim newest(places) == last or newest(places) == next
}

// Whatever a torn seal leaves of the other side, the root that's read is the new one.
pub proof fn survives_a_torn_seal(places: Places, side: Size, last: Saved, next: Saved) {
  require side < 2, not next.root.is_empty(), next.generation == last.generation + 1
  require places[2 * side] == next and places[2 * side + 1] == next
  require every i in 0..4 {
    i / 2 == side or places[i] is none or next.is_sealed_by(places[i]) or places[i] == last
  }

  claim newest(places) == next
}

// Once a switch is over, damage to any of the places gives that root or none. One does no harm.
pub proof fn survives_damage(places: Places, side: Size, last: Saved) {
  require side < 2, not last.root.is_empty()
  require every i in 0..4 {
    places[i] is none
      or if i / 2 == side { places[i] == last } else { last.is_sealed_by(places[i]) }
  }

  claim newest(places) == last or newest(places).root.is_empty()
  claim if places.count(place => place is none) <= 1 { newest(places) == last }
}

// When this returns, the new root survives a power loss, and no earlier one does.
pub fn RootFile.switch(edit self, folder: io.Folder, root: [u8]) {
  require not root.is_empty()
  claim if succeeds { @root == root and @generation == old @generation + 1 }

  // The last root's side is only written once the new root is safe, and only with seals.
  claim before RootFile.write_side(writer, _, side, contents) {
    writer.generation == old @generation + 1
      and if side == old @generation % 2 {
        contents.is_empty() and is_saved(root)
      } else {
        contents == root and writer.capacity == old @capacity and not RootFile.write_side called
      }
  }

  claim if succeeds {
    is_saved(root)
      and last RootFile.write_side(_, _, side, _) returned _
      and side == old @generation % 2
  }

  claim never uses files except [RootFile.write_side, io.Folder.save, io.Folder.open_to_write]

  @generation += 1
  if @file is some(file) and copy_header_size + root.size <= @capacity {
    @write_side(file, Size(@generation % 2), root)
    @seal(file)
  } else {
    @replace_file(folder, root)
  }

  @root = root
}

spec fn is_saved(root: [u8]) -> Bool {
  io.Folder.save returned _
    or any RootFile.write_side(_, _, _, contents) returned _ { contents == root }
}

// Saves a new file, with room for this root.
fn RootFile.replace_file(edit self, folder: io.Folder, root: [u8]) {
  claim before io.Folder.save(target, name, contents, _, is_durable) {
    capacity = (contents.size - block_size) / 4
    at = block_size + Int(old @generation % 2) * 2 * capacity
    seal_at = block_size + (1 - Int(old @generation % 2)) * 2 * capacity
    target.handle == folder.handle
      and name == file_name
      and is_durable
      and contents.size == block_size + 4 * capacity
      and is_side(contents[at..at + 2 * capacity], old @generation, root)
      and holds(contents[seal_at..seal_at + capacity], old @generation, [])
  }

  @file = none
  @capacity = (copy_header_size + root.size).round_up(block_size)

  // With one seal, the file can lose a block from the start. The other waits until the file is
  // safe, so that the next writer can tell.
  var seals = @copy_of([])
  seals.grow_to(2 * @capacity, 0)
  copies = @side_holding(root)
  sides = if @generation % 2 == 0 { copies + seals } else { seals + copies }
  contents = first_block(@capacity) + sides
  folder.save(file_name, contents)

  file = folder.open_to_write(file_name, create: false)
  @seal(file)
  @file = file
}

// This has to be safe before the commit is reported. Otherwise a power loss could bring back the
// earlier root, and damage to the new one would then look just like a torn write.
fn RootFile.seal(self, file: io.File) { @write_side(file, 1 - Size(@generation % 2), []) }

// Fills one side with a root or with seals, and makes that safe. It touches nothing else.
fn RootFile.write_side(self, file: io.File, side: Size, root: [u8]) {
  require side < 2
  claim before io.File.write_at(target, at, contents) {
    target.name == file.name
      and at == block_size + side * 2 * @capacity
      and contents.size == 2 * @capacity
      and is_side(contents, @generation, root)
      and not Disk.sync called
  }

  claim before Disk.sync(handle, _) { handle == file.handle and io.File.write_at returned _ }
  claim if succeeds { Disk.sync returned :done }
  claim never uses files except [io.File.write_at, Disk.sync]

  file.write_at(@start_of(side), @side_holding(root))
  sync_contents(file)
}

fn RootFile.start_of(self, side: Size) -> Size { block_size + side * 2 * @capacity }

spec fn is_side(side: [u8], generation: u64, root: [u8]) -> Bool {
  holds(side[..side.size / 2], generation, root) and holds(side[side.size / 2..], generation, root)
}

fn RootFile.side_holding(self, root: [u8]) -> List<u8> {
  claim result.size == 2 * @capacity and is_side(result, @generation, root)

  var place = @copy_of(root)
  if place.size > @capacity { panic("a root is only written where it fits") }
  place.grow_to(@capacity, 0)
  concat([place, place])
}

fn RootFile.copy_of(self, root: [u8]) -> List<u8> {
  claim result.size == copy_header_size + root.size and holds(result, @generation, root)

  var made = concat([[u8(0); 4], @generation.le_bytes(), u64(root.size).le_bytes(), root])
  made.store_le32(0, crc.crc32c(0, made[4..]))
  made
}
