import system { FakeDisk }

with Fs, Disk, FileInfo, FileControl = FakeDisk.new()

fn here() -> io.Folder { io.Folder.open_to_edit(".") }

fn switched_to(roots: [Str]) -> RootFile {
  var file = RootFile()
  for root in roots { file.switch(here(), root) }
  file
}

fn saved_root() -> List<u8> { RootFile.open_to_read(here()).root }

test "the last root is read, whatever its size" {
  var file = RootFile()
  for i, size in [1, 9, 4076, 4077, 2, 20_000, 3] {
    root = List.filled(size, u8(i))
    if i % 3 == 2 { file = RootFile.open_to_write(here()) }
    file.switch(here(), root)
    expect saved_root() == root
  }
}

test "a file from the bare-root release is read, and then replaced" {
  Fs.files["root"] = copy "just a root".bytes
  var file = RootFile.open_to_write(here())
  expect file.root == "just a root".bytes
  file.switch(here(), "the next")
  expect saved_root() == "the next".bytes
}

test "a power loss leaves the old root or the new, even if it garbles what it tears" {
  var file = switched_to(["first", "second"])
  next = "third".repeat(each(1, 800, 2000))
  Disk.garbles_torn_writes = true
  Disk.power_loss_after = each(0..8)
  var is_reported = true
  file.switch(here(), next) catch _ { is_reported = false }
  Disk.restart(each(0..10))
  expect saved_root() == next.bytes or (not is_reported and saved_root() == "second".bytes)
}

test "a spoiled copy of a large root does no harm, even if the next switch is torn" {
  (last, next) = ("last".repeat(3000), "next".repeat(3000))
  _ = switched_to(["first", last])
  Fs.files["root"][block_size + 1] ^= 1
  var file = RootFile.open_to_write(here())
  Disk.power_loss_after = each(0..8)
  file.switch(here(), next) catch _ {}
  Disk.restart(each(0..10))
  expect not saved_root().is_empty()
  expect saved_root() == last.bytes or saved_root() == next.bytes
}

test "a root whose sync failed is safe once a writer has seen it" {
  var file = switched_to(["first", "second"])
  Disk.failing_syncs = 1
  expect file.switch(here(), "third") fails io.Error { .. }
  expect RootFile.open_to_write(here()).root == "third".bytes
  Disk.restart(each(0..10))
  expect saved_root() == "third".bytes
}

// Damages one block of the file, in each of many ways.
fn damage_block(block: Size) {
  var contents = copy Fs.files["root"]
  (start, end) = (block * block_size, (block + 1) * block_size)
  match each(0..5) {
    0 => contents[start..end].fill(each(0, 0xff))
    1 => contents[start + each(3, 4, 12, 20, 26, 33, block_size - 1)] ^= 1
    2 => contents[start + 27] ^= 0x30  // This turns one likely capacity into another.
    3 => {
      other = copy contents[end % contents.size..][..block_size]
      contents[start..end].copy_from(other)
    }
    else => if end == contents.size { contents.truncate(each(start, end - 1)) }
  }

  Fs.files["root"] = contents
}

fn blocks_in_file() -> Size { Fs.files["root"].size / block_size }

test "damage to any one block does no harm, and the next writer leaves no trace of it" {
  (last, next) = each(("last", "next"), ("last".repeat(1500), "next".repeat(1500)))
  _ = switched_to(each([last], ["first", last]))
  sound = copy Fs.files["root"]
  var writer = RootFile.open_to_write(here())
  writer.switch(here(), next)
  expected = replace(edit Fs.files["root"], sound)

  damage_block(each(0..blocks_in_file()))
  expect saved_root() == last.bytes
  writer = RootFile.open_to_write(here())
  writer.switch(here(), next)
  expect Fs.files["root"] == expected
}

test "nor does it after a writer has died, while it mended the file or switched the root" {
  _ = switched_to(["first", "last"])
  if each(true, false) { Fs.files["root"][3 * block_size] ^= 1 }
  next = "next".repeat(each(1, 1500))
  Disk.power_loss_after = each(0..24)
  {
    var writer = RootFile.open_to_write(here())
    writer.switch(here(), next)
  } catch _ {}

  Disk.restart(0)
  found = saved_root()
  expect found == "last".bytes or found == next.bytes
  block = each(0..blocks_in_file())
  Fs.files["root"][block * block_size] ^= 1
  expect saved_root() == found
}

test "nor does damage to the header after a switch that was torn" {
  (last, next) = ("last".repeat(1500), "next".repeat(1500))
  var file = switched_to(["first", last])
  Disk.garbles_torn_writes = each(true, false)
  Disk.power_loss_after = each(0..4)
  file.switch(here(), next) catch _ {}
  Disk.restart(each(0..10))
  found = saved_root()
  Fs.files["root"][..block_size].fill(0)
  expect saved_root() == found
}

// Spoils the blocks that have a bit in `blocks`.
fn spoil(blocks: Int) {
  is_zeroed = each(true, false)
  for block in 0..5 {
    if (blocks >> block) % 2 == 0 { continue }
    if is_zeroed {
      Fs.files["root"][block * block_size..(block + 1) * block_size].fill(0)
    } else {
      Fs.files["root"][block * block_size + 1] ^= 1
    }
  }
}

// If a file has no signature and no root is found in it, it's passed on whole, as a bare root, and
// then fails that root's own checksum.
fn is_last_or_damaged() -> Bool {
  found = saved_root()
  found == "last".bytes
    or found.is_empty()
    or (not Fs.files["root"].starts_with(signature) and found == Fs.files["root"])
}

test "damage to any blocks, or a cut, never brings back an earlier root" {
  _ = switched_to(each(["first", "second", "last"], ["first", "second", "third", "last"]))
  if each(true, false) { Disk.restart(0) }
  damaged = each(0..32)
  spoil(damaged)
  expect is_last_or_damaged()
  if damaged.count_ones() == 1 { expect saved_root() == "last".bytes }
  Fs.files["root"].truncate(3 * block_size)
  expect is_last_or_damaged()
}

test "nor does it in a file that the half-sealing release left" {
  var file = switched_to(each(["first", "second"], ["first", "second", "third"]))
  earlier = copy Fs.files["root"]
  second_place = file.start_of(Size(file.generation % 2)) + block_size
  file.switch(here(), "last")
  Fs.files["root"][second_place..][..block_size].copy_from(earlier[second_place..][..block_size])
  expect saved_root() == "last".bytes

  spoil(each(0..32))
  expect is_last_or_damaged()
}

test "nor does a change of size, which makes the places seem to be elsewhere" {
  var file = switched_to(["big".repeat(each(1, 2000, 3000))])
  for _ in 0..each(1, 2) { file.switch(here(), "earlier") }
  earlier = copy Fs.files["root"]
  second_place = file.start_of(Size(file.generation % 2)) + file.capacity
  file.switch(here(), "last")
  var sound = copy Fs.files["root"]
  if each(true, false) {
    sound[second_place..][..block_size].copy_from(earlier[second_place..][..block_size])
  }

  for places in 0..32 {
    var contents = copy sound
    if places >= 16 { contents[0] ^= 1 }
    for i in 0..4 {
      contents[block_size + i * file.capacity] ^= u8((places >> i) % 2)
    }

    contents.grow_by(4 * block_size, 0)
    for size in 0..=contents.size by block_size {
      Fs.files["root"] = contents[..size]
      expect is_last_or_damaged()
    }
  }
}

test "a bare root is read, even if it's as long as a file with sides" {
  root = List.filled(5 * block_size, u8(7))
  Fs.files["root"] = root
  expect saved_root() == root
}

test "a writer that finds a root unsealed leaves no earlier one" {
  var file = switched_to(["first", "second"])
  Disk.failing_syncs = 1
  expect file.switch(here(), "last") fails io.Error { .. }
  _ = RootFile.open_to_write(here())
  Disk.restart(0)
  spoil(each(0..32))
  expect is_last_or_damaged()
}
