// Disks on which one copy of the map accepts writes, but never reads back as it was written.

import ../bootmap { Volume, format, mount }
import ../device { Device }
import ../loader
import ../memory_disk { Fate }
import ./support/disks { kernel_and_config, old_config, old_kernel }

type Fault = unreadable | flipped_bit

type DeadBlock { block: Size, fault: Fault }

DeadBlock is Device {
  forward block_count, write, flush

  fn read(self, block: Size, edit into: [u8]) -> Device.read {
    answer = Device.read(block, edit into)
    if block != @block { return answer }
    match @fault {
      :unreadable => return :failed
      :flipped_bit => into[300] ^= 4
    }

    answer
  }
}

type Work = write_config | defragment | format | keep | go_back | drop

fn Work.run(self, edit volume: Volume) {
  match self {
    :write_config => volume.write("/boot/config", "loud")
    :defragment => volume.defragment()
    :format => volume = format(4)
    :keep => volume.keep_fallback()
    :go_back => volume.go_back()
    :drop => volume.drop_fallback()
  }
}

test "with a dead map block, the old set starts wherever an update is cut" {
  dead = DeadBlock { block: each(0, 1), fault: each(Fault.all) }
  var disk = kernel_and_config()
  disk.fail_after(each(0..12))
  with Device = edit disk {
    with Device = dead {
      var volume = mount()
      each(Work.all).run(edit volume) catch _ {}
    }
  }

  fate = each(Fate.all)
  disk.restart(_ => fate)
  with Device = edit disk {
    with Device = dead { expect loader.load_all() == [old_kernel(), old_config()] }
  }
}

test "a dead map block makes the disk read-only, until it works again"
    with Device = kernel_and_config() {
  block = each(0, 1)
  writes = Device.write.calls.size
  var volume = with Device = DeadBlock { block, fault: each(Fault.all) } {
    var mounted = mount()
    for work in Work.all { expect work.run(edit mounted) fails :bad_map_block(block) }
    expect mounted.read("/boot/config") == old_config()
    expect mount().read("/boot/kernel") == old_kernel()
    expect loader.load_all() == [old_kernel(), old_config()]
    mounted
  }

  expect Device.write.calls[writes..].all(call => {
    call.args.block == block and call.args.data.size == 512
  })

  volume.write("/boot/config", "loud")
  expect loader.load_all() == [old_kernel(), "loud"]
}

// Says that writes to the second copy are done, but drops them.
type FrozenCopy {}

FrozenCopy is Device {
  forward block_count, read, flush

  fn write(self, block: Size, data: [u8]) -> Device.write {
    if block == 1 { :done } else { Device.write(block, data) }
  }
}

test "a mended copy that reads back as an older map is bad too" with Device = kernel_and_config() {
  var volume = mount()
  with Device = FrozenCopy {} {
    volume.write("/boot/config", "loud")
    expect volume.write("/notes", "x") fails :bad_map_block(1)
  }
}
