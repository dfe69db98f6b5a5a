import system { FakeDisk }

with Fs, Disk, FileInfo, FileControl = FakeDisk.new()

fn switched_to(roots: [Str]) -> RootFile {
  var file = RootFile("root")
  for root in roots { file.switch(root) }
  file
}

fn saved_root() -> List<u8> { RootFile.open_to_read("root").root }

test "the last root is read, whatever its size" {
  var file = RootFile("root")
  for i, size in [1, 9, 4076, 4077, 2, 20_000, 3] {
    root = List.filled(size, u8(i))
    if i % 3 == 2 { file = RootFile.open_to_write("root") }
    file.switch(root)
    expect saved_root() == root
  }
}

test "a file from the earlier version is read, and then replaced" {
  Fs.files["root"] = copy "just a root".bytes
  var file = RootFile.open_to_write("root")
  expect file.root == "just a root".bytes
  file.switch("the next")
  expect saved_root() == "the next".bytes
}

test "a power loss leaves the old root or the new, even if it garbles what it tears" {
  var file = switched_to(["first", "second"])
  next = "third".repeat(each(1, 800, 2000))
  Disk.garbles_torn_writes = true
  Disk.power_loss_after = each(0..8)
  var is_reported = true
  file.switch(next) catch _ { is_reported = false }
  Disk.restart(each(0..10))
  expect saved_root() == next.bytes or (not is_reported and saved_root() == "second".bytes)
}

test "a root whose sync failed is safe once a writer has seen it" {
  var file = switched_to(["first", "second"])
  Disk.failing_syncs = 1
  expect file.switch("third") fails io.Error { .. }
  expect RootFile.open_to_write("root").root == "third".bytes
  Disk.restart(each(0..10))
  expect saved_root() == "third".bytes
}

test "damage to any blocks, or a cut, never brings back an earlier root" {
  _ = switched_to(["first", "second", "third"])
  damaged = each(0..32)
  for block in 0..5 {
    if (damaged >> block) % 2 == 1 { Fs.files["root"][block * block_size + 1] ^= 1 }
  }

  // The seal is in block 1, and the newest root in 3 and 4. Only losing all three could hide it.
  if damaged != 0b11010 { expect saved_root() != "second".bytes }
  if damaged.count_ones() == 1 and damaged > 1 { expect saved_root() == "third".bytes }
  Fs.files["root"].truncate(3 * block_size)
  expect saved_root() != "second".bytes
}
