// Which problem a call reports when it has several, and what still works on a disk or a volume that
// can't be updated.

import ../bootmap { Change, Problem, Volume, mount }
import ../device { Device }
import ../loader
import ./support/calls { Call }
import ./support/devices { Recorder, WriteProtected }
import ./support/disks { kept_disk, large_kernel, large_set }
import ./support/helpers { damage_file, damage_runs, fallback_files, noise }

with Device = kept_disk(1024).unwatched()

fn expect_refused_unwritten(call: Call, edit volume: Volume, problem: Problem) {
  var recorder = Recorder {}
  with Device = edit recorder { expect call.attempt(edit volume) == problem }
  expect recorder.written.is_empty()
}

test "a batch reports a damaged file before a lack of room" {
  var volume = mount()
  volume.write("/new", noise(3, 3000))
  damage_file(volume, "/new", 0)
  big = noise(4, 1 << 20)
  batch = [Change.move("/new", "/boot/kernel"), :write("/big", big)]
  expect_refused_unwritten(:apply(batch), edit volume, :damaged_file("/new"))
  expect_refused_unwritten(:write("/big", big), edit volume, :no_space)
}

test "going back reports a damaged file before a path that's in the way" {
  var volume = mount()
  volume.move("/boot", "/old")
  volume.write("/boot", "a file")
  expect_refused_unwritten(:go_back, edit volume, :not_a_folder("/boot"))
  damage_runs(volume.fallback_runs(), 0)
  expect_refused_unwritten(:go_back, edit volume, :damaged_file("/boot/kernel"))
}

test "a write-protected device mounts, reads and loads, but even an idle keep needs a flush" {
  var protected = WriteProtected {}
  var volume = with Device = edit protected { mount() }
  with Device = edit protected {
    expect volume.read("/boot/kernel") == large_kernel()
    expect loader.load_all() == large_set() and fallback_files() == large_set()
  }

  expect protected.refusals == 0
  with Device = edit protected { expect volume.keep_fallback() fails :device_failed }
}

test "a stale volume reads blocks that have been used again, and writes nothing" {
  var stale = mount(), found = List.filled(1000, u8(0))
  stale.write("/a", noise(3, 1000))
  var other = mount()
  other.remove("/a")
  other.write("/b", noise(4, 1000))

  expect stale.read("/a") fails :damaged_file("/a")
  expect stale.read_unchecked("/a", 0, edit found) == 1000 and found == noise(4, 1000)
  expect_refused_unwritten(:drop, edit stale, :stale)
  expect_refused_unwritten(:defragment, edit stale, :stale)
}
