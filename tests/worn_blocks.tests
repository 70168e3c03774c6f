// Disks on which one block garbles or drops what's written to it.

import ../bootmap { format, mount }
import ../device { Device }
import ../loader
import ../memory_disk { MemoryDisk }
import ./helpers { noise }
import ./model { observe }
import ./wear { Wear, WornBlock, kept_disk }

test "if the first copy of the map doesn't take, the call is refused and the second is left alone"
    with Device = kept_disk() {
  var volume = mount()
  before = observe(volume)
  writes = Device.write.calls.size
  with Device = WornBlock { block: 0, wear: each(Wear.all) } {
    for _ in 0..2 {
      expect volume.write("/boot/config", "loud") fails :bad_map_block(0)
      expect volume.drop_fallback() fails :bad_map_block(0)
      expect format(4) fails :bad_map_block(0)
      volume = mount()
      expect observe(volume) == before
    }

    expect volume.write("/boot/config", "loud") fails :bad_map_block(0)
  }

  expect Device.write.calls[writes..].all(call => call.args.block != 1)
  volume.write("/boot/config", "loud")
  expect observe(mount()) == before.after([:write("/boot/config", "loud")])
}

test "a keep with nothing to change succeeds with the first copy frozen" with Device = kept_disk() {
  var volume = mount()
  with Device = WornBlock { block: 0, wear: :frozen } { expect volume.keep_fallback() succeeds }
}

test "a blank disk whose first block is worn can't be formatted" with Device = MemoryDisk.new(64) {
  with Device = WornBlock { block: 0, wear: each(Wear.all) } {
    expect format(4) fails :bad_map_block(0)
    expect mount() fails :no_volume
  }
}

// The disk itself watches for writes to a block on either copy's lists.
test "defragmenting stops at a frozen copy of the map" with Device = kept_disk() {
  var volume = mount()
  volume.write("/boot/kernel", noise(3, 60_000))
  before = observe(volume)
  block = each(0, 1)
  with Device = WornBlock { block, wear: :frozen } {
    expect volume.defragment() fails :bad_map_block(block)
  }

  expect observe(volume) == before and observe(mount()) == before
}

test "if just the second copy doesn't take, that update stands and the next is refused"
    with Device = kept_disk() {
  var volume = mount()
  with Device = WornBlock { block: 1, wear: each(Wear.all) } {
    volume.write("/boot/config", "loud")
    expect loader.load_all() == [noise(1, 51_200), "loud"]
    expect volume.write("/notes", "x") fails :bad_map_block(1)
  }
}
