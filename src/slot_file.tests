import system { FakeDisk }

with Fs, Disk, FileInfo, FileControl = FakeDisk.new()

type FewSlots = Size where it < 10
type Step = write(FewSlots, u8) | resize(FewSlots) | sync

test "once it's synced, a file has what a plain one would" (steps: List<Step>) {
  var file = SlotFile(io.open_to_write("slots"), 3), plain = List<u8>()
  for step in steps {
    match step {
      :write(slot, byte) => if slot * page_size < plain.size {
        file.write(slot, [byte; page_size])
        plain[slot * page_size..(slot + 1) * page_size].fill(byte)
        if byte % 2 == 0 { expect file.read(slot) == List.filled(page_size, byte) }
      }
      :resize(slots) => {
        file.resize(slots)
        plain.truncate(slots * page_size)
        plain.grow_to(slots * page_size, 0)
      }
      :sync => file.sync()
    }
  }

  file.sync()
  Disk.restart(0)
  expect Fs.files["slots"] == plain
}
