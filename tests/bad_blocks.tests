// Disks on which one copy of the map can't be read at all, as opposed to reading back damaged.

import ../bootmap { format, mount }
import ../device { Device }
import ../loader
import ../memory_disk { MemoryDisk }
import ./helpers { noise }

// A block that can't be read until it's written again. A failed read leaves rubbish in the buffer.
type BadBlock { block: Size, is_mended: Bool = false }

BadBlock is Device {
  forward block_count, flush

  fn read(self, block: Size, edit into: [u8]) -> Device.read {
    if @is_mended or block != @block { return Device.read(block, edit into) }
    into.fill(0xee)
    :failed
  }

  fn write(edit self, block: Size, data: [u8]) -> Device.write {
    if block == @block { @is_mended = true }
    Device.write(block, data)
  }
}

fn installed() -> MemoryDisk {
  var disk = MemoryDisk.new(40)
  with Device = edit disk {
    var volume = format(2)
    volume.apply([
      :write("/kernel", noise(1, 2000)),
      :write("/config", "quiet"),
      :set_startup(["/config", "/kernel"]),
    ])
  }

  disk
}

test "either copy is enough to start and to mount" with Device = installed() {
  with Device = BadBlock { block: each(0, 1) } {
    expect loader.load_all() == ["quiet", noise(1, 2000)]
    expect mount().read("/kernel") == noise(1, 2000)
  }
}

test "an update mends the unreadable copy before it touches the other" with Device = installed() {
  block = each(0, 1)
  writes = Device.write.calls.size
  with Device = BadBlock { block } {
    var volume = mount()
    volume.write("/config", "loud")
    expect loader.load_all() == ["loud", noise(1, 2000)]
  }

  expect Device.write.calls[writes].args.block == block
}

test "one unreadable copy and one damaged copy aren't taken for a blank disk" {
  block = each(0, 1)
  var disk = installed()
  disk.damage((1 - block) * 512 + 30)
  before = disk.bytes
  with Device = edit disk {
    with Device = BadBlock { block } {
      expect loader.load_all() fails :no_map
      expect mount() fails :device_failed
      expect format(2) fails :device_failed
    }
  }

  expect disk.bytes == before
}
