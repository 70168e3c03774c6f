// Reads that the device reports as failed, as opposed to ones that return damaged bytes.

import ../bootmap { format, mount }
import ../device { Device }
import ../loader
import ../memory_disk { MemoryDisk }
import ./support/calls { Call }
import ./support/devices { MisreadBlock, OneBadRead }
import ./support/disks { riddled }
import ./support/helpers { noise }
import ./support/model { observe }
import ./support/watchdog { WatchedDisk }

// A block that can't be read until it's written again.
fn unreadable(block: Size) -> MisreadBlock {
  MisreadBlock { block, fault: :unreadable_with_rubbish, is_mended_by_a_write: true }
}

fn installed() -> MemoryDisk {
  var disk = MemoryDisk.new(40)
  with Device = edit disk {
    var volume = format(2)
    volume.apply([
      :write("/kernel", noise(1, 2000)),
      :write("/config", "quiet"),
      :set_startup(["/config", "/kernel"]),
    ])
  }

  disk
}

test "either copy is enough to start and to mount" with Device = installed() {
  with Device = unreadable(each(0, 1)) {
    expect loader.load_all() == ["quiet", noise(1, 2000)]
    expect mount().read("/kernel") == noise(1, 2000)
  }
}

test "an update mends the unreadable copy before it touches the other" with Device = installed() {
  block = each(0, 1)
  writes = Device.write.calls.size
  with Device = unreadable(block) {
    var volume = mount()
    volume.write("/config", "loud")
    expect loader.load_all() == ["loud", noise(1, 2000)]
  }

  expect Device.write.calls[writes].args.block == block
}

test "one unreadable copy and one damaged copy aren't taken for a blank disk" {
  block = each(0, 1)
  var disk = installed()
  disk.damage((1 - block) * 512 + 30)
  before = disk.bytes
  with Device = edit disk {
    with Device = unreadable(block) {
      expect loader.load_all() fails :no_map
      expect mount() fails :device_failed
      expect format(2) fails :device_failed
    }
  }

  expect disk.bytes == before
}

fn crowded(has_fallback: Bool) -> WatchedDisk {
  var device = WatchedDisk.new(if has_fallback { 80 } else { 48 })
  with Device = edit device {
    var volume = riddled(1, 2)
    volume.apply([:append("/4", "a part of a block"), :set_startup(["/4"])])
    if has_fallback {
      volume.append("/4", noise(98, 1500))
      volume.keep_fallback()

      // This leaves something to copy, and no hole that's large enough for it.
      volume.append("/4", "changed")
      volume.write("/filler", noise(97, 2560))
    }
  }

  device
}

test "whichever read fails in an update, no file changes before the last switch, and it can go on" {
  // Each of these moves other files aside first, so it's several commits.
  call = each(Call.append("/4", noise(99, 6000)), :defragment, :keep, :go_back)
  has_fallback = call is (:keep | :go_back) or each(false, true)
  (before, after) = with Device = crowded(has_fallback) {
    var volume = mount()
    first = observe(volume)
    call.run(edit volume)
    (first, observe(volume))
  }

  read_count = with Device = crowded(has_fallback) {
    var volume = mount(), counter = OneBadRead { reads_left: -1 }
    with Device = edit counter { call.run(edit volume) }
    -1 - counter.reads_left
  }

  expect read_count > 5
  for reads in 0..read_count {
    with Device = crowded(has_fallback) {
      var volume = mount(), flaky = OneBadRead { reads_left: reads }
      has_finished = with Device = edit flaky {
        {
          call.run(edit volume)
          true
        } catch :device_failed {
          false
        }
      }

      // The first two reads are of the maps, and either is enough.
      expect has_finished == (reads < 2)
      if not has_finished and flaky.failed_block is some(0 | 1) {
        // That was the read back of a switched copy, so the step has taken effect.
        expect call.run(edit volume) fails :stale
        volume = mount()
        if reads < read_count - 2 {
          expect observe(volume) == before
          call.run(edit volume)
        }
      } else if not has_finished {
        expect observe(volume) == before and observe(mount()) == before
        call.run(edit volume)
      }

      expect observe(mount()) == after and mount().free_blocks() == volume.free_blocks()
    }
  }
}

test "with nothing to change, a failed read ends the call or has what it couldn't read written" {
  var disk = installed()
  before = with Device = edit disk {
    var volume = mount()
    volume.keep_fallback()
    observe(volume)
  }

  call = each(Call.keep, :go_back)
  var reads = 2, rewrites = 0
  loop {
    with Device = copy disk {
      var volume = mount(), flaky = OneBadRead { reads_left: reads }
      old_map = map_copy()
      with Device = edit flaky {
        call.run(edit volume) catch :device_failed {}
      }

      if flaky.reads_left >= 0 { break }
      expect observe(mount()) == before and mount().free_blocks() == volume.free_blocks()
      if map_copy() != old_map { rewrites += 1 }
    }

    reads += 1
  }

  expect rewrites == if call is :keep { 3 } else { 2 }
}

fn map_copy() -> [u8; 512] {
  var sector = [u8(0); 512]
  expect Device.read(0, edit sector) is :done
  sector
}

// The cut comes between the two copies, so only the first names the new config.
fn half_switched() -> MemoryDisk {
  var disk = installed()
  disk.fail_after(6)
  with Device = edit disk {
    var volume = mount()
    expect volume.write("/config", "loud") fails :device_failed
  }

  disk.restart(_ => :lost)
  disk
}

test "one failed read of the first copy doesn't undo an update that has taken effect"
    with Device = half_switched() {
  var volume = mount()
  expect volume.read("/config") == "loud".bytes
  with Device = OneBadRead { reads_left: 0 } { expect volume.write("/notes", "x") fails :stale }
  expect loader.load_all() == ["loud", noise(1, 2000)]
}

test "if the newer copy has gone for good, mounting again carries on from the older"
    with Device = half_switched() {
  var volume = mount()
  with Device = unreadable(0) {
    expect volume.write("/notes", "x") fails :stale
    volume = mount()
    volume.write("/notes", "x")
  }

  expect observe(mount()).file("/config") == "quiet".bytes
}

test "an empty batch makes what was found after a failure safe from a cut" {
  var disk = installed()
  disk.fail_after(5)  // The first copy is written, but not flushed.
  with Device = edit disk {
    var volume = mount()
    expect volume.write("/config", "loud") fails :device_failed
  }

  disk.reconnect()
  makes_it_safe = each(true, false)
  with Device = edit disk {
    var volume = mount()
    expect volume.read("/config") == "loud".bytes
    if makes_it_safe { volume.apply([]) }
  }

  disk.restart(_ => :lost)
  with Device = edit disk {
    expect loader.load_all()[0] == if makes_it_safe { "loud".bytes } else { "quiet".bytes }
  }
}
