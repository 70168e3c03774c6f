// Disks on which one block garbles or drops what's written to it.

import ../bootmap { format, mount }
import ../device { Device }
import ../loader
import ../memory_disk { MemoryDisk }
import ./support/calls { Call }
import ./support/devices { MisreadBlock, Wear, WornBlock }
import ./support/disks { kept_disk, large_kernel, large_set }
import ./support/helpers { damage_file, fallback_files, noise }
import ./support/model { observe }

test "if the first copy of the map doesn't take, the call is refused and the second is left alone"
    with Device = kept_disk(1024) {
  var volume = mount()
  before = observe(volume)
  writes = Device.write.calls.size
  with Device = WornBlock { block: 0, wear: each(Wear.all) } {
    for _ in 0..2 {
      expect volume.write("/boot/config", "loud") fails :bad_map_block(0)
      expect volume.drop_fallback() fails :bad_map_block(0)
      expect format(4) fails :bad_map_block(0)
      volume = mount()
      expect observe(volume) == before
    }

    expect volume.write("/boot/config", "loud") fails :bad_map_block(0)
  }

  expect Device.write.calls[writes..].all(call => call.args.block != 1)
  volume.write("/boot/config", "loud")
  expect observe(mount()) == before.after([:write("/boot/config", "loud")])
}

test "a keep with nothing to change succeeds with the first copy frozen"
    with Device = kept_disk(1024) {
  var volume = mount()
  with Device = WornBlock { block: 0, wear: :frozen } { expect volume.keep_fallback() succeeds }
}

test "a blank disk whose first block is worn can't be formatted" with Device = MemoryDisk.new(64) {
  with Device = WornBlock { block: 0, wear: each(Wear.all) } {
    expect format(4) fails :bad_map_block(0)
    expect mount() fails :no_volume
  }
}

// The disk itself watches for writes to a block on either copy's lists.
test "defragmenting stops at a frozen copy of the map" with Device = kept_disk(1024) {
  var volume = mount()
  volume.write("/boot/kernel", noise(3, 60_000))
  before = observe(volume)
  block = each(0, 1)
  with Device = WornBlock { block, wear: :frozen } {
    expect volume.defragment() fails :bad_map_block(block)
  }

  expect observe(volume) == before and observe(mount()) == before
}

test "if just the second copy doesn't take, that update stands and the next is refused"
    with Device = kept_disk(1024) {
  var volume = mount()
  with Device = WornBlock { block: 1, wear: each(Wear.all) } {
    volume.write("/boot/config", "loud")
    expect loader.load_all() == [large_kernel(), "loud"]
    expect volume.write("/notes", "x") fails :bad_map_block(1)
  }
}

test "defragmenting stops at a worn block, and finishes once it works again"
    with Device = kept_disk(1024) {
  var volume = mount()
  before = with Device = WornBlock { block: 121, wear: each(Wear.all) } {
    volume.write("/boot/kernel", noise(3, 60_000))
    first = observe(volume)
    expect volume.defragment() fails :bad_block(121)
    expect observe(volume) == first and observe(mount()) == first
    first
  }

  volume.defragment()
  expect observe(mount()) == before
}

// The new kernel takes blocks 204 to 789. It's read back 256 at a time, and its last block is
// written by itself.
test "a large write is read back to the last byte of each block" with Device = kept_disk(1024) {
  var volume = mount()
  before = observe(volume)
  block = each(204, 459, 460, 788, 789)
  with Device = WornBlock { block, wear: :garbling, garbled_byte: 511 } {
    expect volume.write("/boot/kernel", noise(3, 300_000)) fails :bad_block(block)
    expect loader.load_all() == large_set() and fallback_files() == large_set()
    expect observe(mount()) == before
  }
}

test "a set isn't moved onto a block that can't be read" with Device = kept_disk(1024) {
  var volume = mount()
  before = observe(volume)
  with Device = MisreadBlock { block: 10, fault: :unreadable } {
    volume.go_back()
    expect volume.defragment() fails :device_failed
    expect observe(volume) == before and observe(mount()) == before
  }
}

test "a file that's already damaged can still be moved" with Device = kept_disk(1024) {
  var volume = mount(), damaged = noise(3, 3000), found = List.filled(3000, u8(0))
  volume.apply([:write("/gone", "x"), :write("/notes", damaged)])
  volume.remove("/gone")
  damage_file(volume, "/notes", 700)
  damaged[700] ^= 1
  pieces = volume.pieces("/notes")
  volume.defragment()
  expect volume.pieces("/notes") != pieces
  expect volume.read_unchecked("/notes", 0, edit found) == 3000 and found == damaged
}

test "whichever block garbles, each call takes effect or is refused with all intact" {
  set_time_limit(120s)
  routine: List<Call> = [
    :write("/boot/kernel", noise(3, 60_000)),
    :defragment,
    :keep,
    :write("/boot/config", noise(4, 300)),
    :go_back,
    :write("/notes", noise(5, 10)),
  ]

  start = kept_disk(1024)
  first = with Device = copy start { observe(mount()) }
  for block in 2..1024 {
    with Device = copy start {
      with Device = WornBlock { block, wear: :garbling } {
        var volume = mount(), expected = copy first
        for call in routine {
          {
            call.run(edit volume)
            expected = call.expected_after(expected) else panic("each call is allowed")
          } catch :bad_block(named) {
            expect named == block
          }

          expect observe(mount()) == expected
        }
      }
    }
  }
}
