import io
import system { FakeDisk }

with Fs, Disk, FileInfo, FileControl = FakeDisk.new()

// Runs the test once on each kind of device.
fn empty_device() -> Device {
  var device: Device = if each(true, false) {
    :files(StoreFiles.create("grid"))
  } else {
    :simulated(SimulatedDisk {})
  }

  device.resize(:pages, 4)
  device
}

test "a page reads back, and reads the same after a move" {
  var device = empty_device()
  first = device.write_page(:pages, 3, "closed")
  page = device.read_page(:pages, first)
  expect page.starts_with("closed") and page[6..].all(byte => byte == 0)
  second = device.move_page(first, 0)
  expect second.slot == 0 and device.read_page(:pages, second) == page
}

test "a page that's damaged or cut off is neither returned nor moved" {
  var device = empty_device()
  location = device.write_page(:pages, 3, "closed")
  if each(true, false) {
    _ = device.write_page(:pages, 3, "closes")
  } else {
    device.resize(:pages, 3)
  }

  expect device.read_page(:pages, location) fails Damaged.slot(:pages, 3)
  expect device.move_page(location, 0) fails Damaged.slot(:pages, 3)
}

test "the last root is the one that's read" {
  var device = empty_device()
  device.switch_root("the first")
  device.switch_root("second")
  expect device.read_root() == "second".bytes
}

test "a new store doesn't replace a file that holds something" {
  Fs.files["grid/{each("root", "pages", "map", "map.hints")}"] = [1]
  expect StoreFiles.create("grid") fails io.Error { reason: :exists, .. }
}
