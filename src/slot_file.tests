import system { FakeDisk }

with Fs, Disk, FileInfo, FileControl = FakeDisk.new()

type FewSlots = Size where it < 10
type Step = write(FewSlots, u8) | resize(FewSlots) | sync

test "once it's synced, a file has what a plain one would" (steps: List<Step>) {
  var file = SlotFile(io.open_to_write("slots"), 3), plain = List<u8>()
  for step in steps {
    match step {
      :write(slot, byte) => if slot * page_size < plain.size {
        file.write(slot, [byte; page_size])
        plain[slot * page_size..(slot + 1) * page_size].fill(byte)
        if byte % 2 == 0 { expect file.read(slot) == List.filled(page_size, byte) }
      }
      :resize(slots) => {
        file.resize(slots)
        plain.truncate(slots * page_size)
        plain.grow_to(slots * page_size, 0)
      }
      :sync => file.sync()
    }
  }

  file.sync()
  Disk.restart(0)
  expect Fs.files["slots"] == plain
}

test "a power loss amid joined writes leaves the other slots as they were" {
  Fs.files["slots"] = List.filled(6 * page_size, u8(9))
  var file = SlotFile(io.open_to_write("slots"), 3)
  chosen = each(0..64)
  Disk.garbles_torn_writes = true
  Disk.power_loss_after = each(0..4)
  {
    for slot in [1, 2, 3, 5, 0, 7] {
      if (chosen >> (slot % 6)) % 2 == 1 { file.write(slot, [1; page_size]) }
    }

    file.sync()
  } catch _ {}

  Disk.restart(chosen)
  for slot in 0..6 {
    if (chosen >> slot) % 2 == 1 { continue }
    expect Fs.files["slots"][slot * page_size..][..page_size] == List.filled(page_size, u8(9))
  }
}
