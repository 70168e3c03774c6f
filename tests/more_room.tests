// A file joins the end of a set that's in one run, and the call has to succeed on each size of disk
// that has room for it. In other layouts, more free space can still, rarely, get a call refused.

import random
import ../bootmap { Change, format, mount }
import ../device { Device }
import ../memory_disk { MemoryDisk }
import ./support/calls { Call }
import ./support/disks { with_config_to_restore, with_initrd_to_keep, with_one_run }
import ./support/helpers { blocks, noise }
import ./support/model { observe }

test "a batch succeeds if copying the kernel would leave no room for its other file"
    with Device = MemoryDisk.new(u32(each(165..=300))) {
  var volume = format(1)
  volume.apply([:write("/kernel", noise(1, 51_200)), :set_startup(["/kernel"])])
  volume.write("/log", noise(2, 300))
  (config, data) = (noise(3, 300), noise(4, 25_600))
  batch: List<Change> = [
    :write("/config", config),
    :write("/data", data),
    :set_startup(["/kernel", "/config"]),
  ]
  expected = observe(volume).after(batch)
  volume.apply(batch)
  expect observe(mount()) == expected
}

test "so does a keep, if that would leave none for the fallback's list and the catalog"
    with Device = MemoryDisk.new(u32(each(230..=400))) {
  var volume = with_initrd_to_keep(51_200, 1000, 300)
  expected = observe(volume).after_keep()
  volume.keep_fallback()
  expect observe(mount()) == expected
}

test "and so does going back" with Device = MemoryDisk.new(u32(each(230..=400))) {
  var volume = with_config_to_restore(51_200, 300, 300)
  expected = observe(volume).after_going_back()
  volume.go_back()
  expect observe(mount()) == expected
}

// The catalog's block for each step, and the fallback's list.
const margin = 5

// In each call a file joins the end of a set that's in one run, where something else lies.
test "with room for what it has to write, a call succeeds however much more there is" (seed: u32) {
  var rng = random.new(seed)
  (kernel, added, log) = (rng.between(1, 30), rng.between(1, 8), rng.between(1, 8))
  (new_file, data) = (blocks(5, added), blocks(6, rng.below(30)))
  batch: List<Change> = [
    :write("/new", new_file),
    :write("/data", data),
    :set_startup(["/kernel", "/config", "/new"]),
  ]

  cases: List<(Call, Bool)> = [
    (:apply(batch), false),
    (:apply(batch), true),
    (:keep, true),
    (:go_back, true),
  ]
  (call, has_fallback) = cases[rng.below(cases.size)]

  // A fallback lies where the batch's new file has to go, so it has to move.
  fallback_size = if has_fallback { kernel + 1 } else { 0 }
  needed = added + if call is :apply(_) { max(data.size / 512, fallback_size) } else { 0 }
  smallest = 2 * (kernel + added) + log + 12
  for block_count in smallest..=smallest + kernel + needed + margin {
    with Device = MemoryDisk.new(u32(block_count)) {
      var volume = match call {
        :keep => with_initrd_to_keep(kernel * 512, added * 512, log * 512)
        :go_back => with_config_to_restore(kernel * 512, added * 512, log * 512)
        else => with_one_run(kernel * 512, 300)
      }

      if call is :apply(_) {
        if has_fallback { volume.keep_fallback() }
        volume.write("/log", blocks(4, log))
      }

      if volume.free_blocks() >= needed + margin { expect call.run(edit volume) succeeds }
    }
  }
}
