// A file has to match its checksum before it joins the startup set.

import ../bootmap { Change, format, mount }
import ../device { Device }
import ../loader
import ../memory_disk { MemoryDisk }
import ./support/devices { MisreadBlock, Recorder }
import ./support/disks { kernel_and_config, old_config, old_kernel }
import ./support/helpers { damage_file, noise }

test "a damaged file can't be moved onto the kernel or marked, even after an append"
    with Device = kernel_and_config() {
  var volume = mount()
  volume.write("/new", noise(3, 3000))
  damage_file(volume, "/new", 0)
  more = noise(4, 100)
  batch = each<List<Change>>(
    [:move("/new", "/boot/kernel")],
    [:set_startup(["/new", "/boot/config"])],
    [:append("/new", more), :move("/new", "/boot/kernel")],
  )

  expect volume.apply(batch) fails :damaged_file("/new")
  expect loader.load_all() == [old_kernel(), old_config()]
  expect volume.list("/") == [:folder("boot"), :file("new", 3000)]
  expect mount().list("/") == volume.list("/")
}

test "a large file is checked to its last byte, a part at a time"
    with Device = MemoryDisk.new(1024) {
  var volume = format(4), recorder = Recorder {}
  kernel = noise(3, 300_000)
  volume.write("/new", kernel)
  offset = each(0, 131_071, 131_072, 299_999)
  with Device = edit recorder {
    damage_file(volume, "/new", offset)
    expect volume.set_startup(["/new"]) fails :damaged_file("/new")
    damage_file(volume, "/new", offset)  // This flips the bit back.
    volume.set_startup(["/new"])
  }

  expect recorder.longest_read <= 128 * 1024 and loader.load_all() == [kernel]
}

test "a file that can't be read can't be moved onto the kernel" with Device = kernel_and_config() {
  var volume = mount()
  volume.write("/new", noise(3, 3000))
  with Device = MisreadBlock { block: volume.pieces("/new")[0].start, fault: :unreadable } {
    expect volume.move("/new", "/boot/kernel") fails :device_failed
    expect loader.load_all() == [old_kernel(), old_config()]
  }

  expect volume.read("/new") == noise(3, 3000) and mount().read("/new") == noise(3, 3000)
}

test "a damaged kernel holds nothing up, and can be replaced" with Device = kernel_and_config() {
  var volume = mount()
  damage_file(volume, "/boot/kernel", 0)
  volume.write("/notes", "x")
  volume.move("/boot/kernel", "/boot/k")
  volume.set_startup(["/boot/config", "/boot/k"])
  volume.write("/boot/k", noise(3, 3000))
  expect loader.load_all() == [old_config(), noise(3, 3000)]
}
