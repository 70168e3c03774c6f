// Disks on which one copy of the map accepts writes, but never reads back as it was written.

import ../bootmap { mount }
import ../device { Device }
import ../loader
import ../memory_disk { Fate }
import ./support/calls { Call }
import ./support/devices { MisreadBlock, ReadFault, WornBlock }
import ./support/disks { kept_disk, kernel_and_config, large_set, old_config, old_kernel }
import ./support/helpers { damage_file, start_up }

// The flipped bit is in a part of the map that only its checksum covers.
fn dead_copy(block: Size, fault: ReadFault) -> MisreadBlock {
  MisreadBlock { block, fault, flipped_byte: 300 }
}

fn calls() -> List<Call> {
  [:write("/boot/config", "loud"), :defragment, :format(4), :keep, :go_back, :drop]
}

test "with a dead map block, the old set starts wherever an update is cut" {
  dead = dead_copy(each(0, 1), each(ReadFault.all))
  var disk = kernel_and_config()
  disk.fail_after(each(0..12))
  with Device = edit disk {
    with Device = copy dead {
      var volume = mount()
      _ = each(calls()).attempt(edit volume)
    }
  }

  fate = each(Fate.all)
  disk.restart(_ => fate)
  with Device = edit disk {
    with Device = copy dead { expect loader.load_all() == [old_kernel(), old_config()] }
  }
}

test "a dead map block makes the disk read-only, until it works again"
    with Device = kernel_and_config() {
  block = each(0, 1)
  writes = Device.write.calls.size
  var volume = with Device = dead_copy(block, each(ReadFault.all)) {
    var mounted = mount()
    for call in calls() { expect call.run(edit mounted) fails :bad_map_block(block) }
    expect mounted.read("/boot/config") == old_config()
    expect mount().read("/boot/kernel") == old_kernel()
    expect loader.load_all() == [old_kernel(), old_config()]
    mounted
  }

  expect Device.write.calls[writes..].all(call => {
    call.args.block == block and call.args.data.size == 512
  })

  volume.write("/boot/config", "loud")
  expect loader.load_all() == [old_kernel(), "loud"]
}

test "a mended copy that reads back as an older map is bad too" with Device = kernel_and_config() {
  var volume = mount()
  with Device = WornBlock { block: 1, wear: :frozen } {
    volume.write("/boot/config", "loud")
    expect volume.write("/notes", "x") fails :bad_map_block(1)
  }
}

test "a dead map block lets the fallback start, but stops going back until it works again"
    with Device = kept_disk(1024).unwatched() {
  var volume = mount()
  damage_file(volume, "/boot/kernel", 0)
  with Device = dead_copy(1, :unreadable) {
    expect start_up() == (:fallback, large_set())
    expect volume.go_back() fails :bad_map_block(1)
  }

  volume.go_back()
  expect loader.load_all() == large_set()
}
