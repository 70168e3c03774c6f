// A file has to match its checksum before it joins the startup set.

import ../bootmap { Change, mount }
import ../device { Device }
import ../loader
import ./helpers { damage_file, kernel_and_config, noise, old_config, old_kernel }

test "a damaged file can't be moved onto the kernel or marked, even after an append"
    with Device = kernel_and_config() {
  var volume = mount()
  volume.write("/new", noise(3, 3000))
  damage_file(volume, "/new", 0)
  more = noise(4, 100)
  batch = each<List<Change>>(
    [:move("/new", "/boot/kernel")],
    [:set_startup(["/new", "/boot/config"])],
    [:append("/new", more), :move("/new", "/boot/kernel")],
  )

  expect volume.apply(batch) fails :damaged_file("/new")
  expect loader.load_all() == [old_kernel(), old_config()]
  expect volume.list("/") == [:folder("boot"), :file("new", 3000)]
  expect mount().list("/") == volume.list("/")
}

// Fails every read that includes this block.
type Unreadable { block: Size }

Unreadable is Device {
  forward block_count, write, flush

  fn read(self, block: Size, edit into: [u8]) -> Device.read {
    if block <= @block < block + into.size / 512 { :failed } else { Device.read(block, edit into) }
  }
}

test "a file that can't be read can't be moved onto the kernel" with Device = kernel_and_config() {
  var volume = mount()
  volume.write("/new", noise(3, 3000))
  with Device = Unreadable { block: volume.pieces("/new")[0].start } {
    expect volume.move("/new", "/boot/kernel") fails :device_failed
    expect loader.load_all() == [old_kernel(), old_config()]
  }

  expect volume.read("/new") == noise(3, 3000) and mount().read("/new") == noise(3, 3000)
}

test "a damaged kernel holds nothing up, and can be replaced" with Device = kernel_and_config() {
  var volume = mount()
  damage_file(volume, "/boot/kernel", 0)
  volume.write("/notes", "x")
  volume.move("/boot/kernel", "/boot/k")
  volume.set_startup(["/boot/config", "/boot/k"])
  volume.write("/boot/k", noise(3, 3000))
  expect loader.load_all() == [old_config(), noise(3, 3000)]
}
