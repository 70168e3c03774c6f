// Batches that move startup files away, and put others in their places.

import ../bootmap { Problem, Volume, mount }
import ../device { Device }
import ../loader
import ../memory_disk { MemoryDisk }
import ./support/disks { kernel_and_config, old_config, old_kernel, riddled }
import ./support/helpers { blocks, damage_file, noise }
import ./support/model { observe }

with Device = kernel_and_config()

fn new_kernel() -> List<u8> { noise(3, 3000) }

fn expect_usual_marks(volume: Volume) {
  expect volume.startup_paths() == ["/boot/kernel", "/boot/config"]
  expect mount().startup_paths() == ["/boot/kernel", "/boot/config"]
}

fn rotate(edit volume: Volume) {
  volume.apply([
    :move("/boot/kernel", "/boot/kernel.old"),
    :move("/boot/kernel.new", "/boot/kernel"),
  ])
}

test "the usual rotation starts the new kernel" {
  var volume = mount()
  volume.write("/boot/kernel.new", new_kernel())
  rotate(edit volume)
  expect loader.load_all() == [new_kernel(), old_config()]
  expect_usual_marks(volume)
  expect volume.read("/boot/kernel.old") == old_kernel()
  volume.remove("/boot/kernel.old")
}

test "a damaged kernel isn't rotated in" {
  var volume = mount()
  volume.write("/boot/kernel.new", new_kernel())
  damage_file(volume, "/boot/kernel.new", 0)
  expect rotate(edit volume) fails :damaged_file("/boot/kernel.new")
  expect loader.load_all() == [old_kernel(), old_config()]
  expect_usual_marks(volume)
}

test "made as two calls, a rotation leaves the mark on the old kernel" {
  var volume = mount()
  volume.write("/boot/kernel.new", new_kernel())
  volume.move("/boot/kernel", "/boot/kernel.old")
  volume.move("/boot/kernel.new", "/boot/kernel")
  expect mount().startup_paths() == ["/boot/kernel.old", "/boot/config"]
}

test "a mark goes back to a path that the batch writes" {
  var volume = mount()
  volume.apply([:move("/boot/kernel", "/boot/kernel.old"), :write("/boot/kernel", new_kernel())])
  expect loader.load_all() == [new_kernel(), old_config()]
}

test "a mark that the batch sets on the old kernel stays there" {
  var volume = mount()
  volume.apply([
    :move("/boot/kernel", "/boot/kernel.old"),
    :set_startup(["/boot/kernel.old", "/boot/config"]),
    :write("/boot/kernel", new_kernel()),
  ])

  expect loader.load_all() == [old_kernel(), old_config()]
}

test "a folder is rotated only if the new one has every startup file" {
  var volume = mount()
  volume.apply([:make_folder("/boot.new"), :write("/boot.new/kernel", new_kernel())])
  before = observe(volume)
  expect volume.apply([
    :move("/boot", "/boot.old"),
    :move("/boot.new", "/boot"),
  ]) fails :marked_for_startup("/boot/config")
  expect observe(volume) == before and observe(mount()) == before

  volume.write("/boot.new/config", "loud")
  volume.apply([:move("/boot", "/boot.old"), :move("/boot.new", "/boot")])
  expect loader.load_all() == [new_kernel(), "loud"]
  expect_usual_marks(volume)
}

test "two startup files that change places are loaded by their paths" {
  var volume = mount()
  volume.apply([
    :move("/boot/kernel", "/t"),
    :move("/boot/config", "/boot/kernel"),
    :move("/t", "/boot/config"),
  ])

  expect loader.load_all() == [old_config(), old_kernel()]
  expect_usual_marks(volume)
}

test "a rotation works when other files have to be moved aside for it" {
  with Device = MemoryDisk.new(48) {
    var volume = riddled(1, 2)
    volume.set_startup(["/4"])
    volume.apply([:move("/4", "/old"), :append("/6", blocks(99, 8)), :move("/6", "/4")])
    expect loader.load_all() == [blocks(6, 2) + blocks(99, 8)]
    expect observe(mount()).file("/old") == blocks(4, 2)
  }
}

expect "{Problem.marked_for_startup("/boot/config")}" == "/boot/config is marked for startup"
