// Keeping and going back leave alone what's already in place.

import ../bootmap { Run, Volume, format, mount }
import ../device { Device }
import ../memory_disk { MemoryDisk }
import ./support/calls { Call }
import ./support/devices { MisreadBlock, Recorder }
import ./support/disks {
  fill, kept_disk, large_kernel, old_config, riddled, with_config_to_restore, with_initrd_to_keep,
}
import ./support/helpers {
  blocks, damage_runs, fallback_files, noise, start_up, with_same_checksum,
}
import ./support/model { observe }

const a_few = 20

with Device = kept_disk(256).unwatched()

test "the disk has no room for a third kernel" { expect mount().free_blocks() < 100 }

// Makes the call, compares the disk with the model, and returns how many blocks were written.
fn cost_of(call: Call, edit volume: Volume) -> Size {
  expected = call.expected_after(observe(volume))
  var recorder = Recorder {}
  with Device = edit recorder { call.run(edit volume) }
  expect observe(mount()) == expected and mount().free_blocks() == volume.free_blocks()
  recorder.written.size
}

test "with nothing to change, nothing is written, even on a full disk" {
  var volume = mount()
  if each(false, true) { fill(edit volume) }
  before = (volume.startup_runs(), volume.fallback_runs(), volume.free_blocks())
  expect cost_of(:keep, edit volume) == 0 and cost_of(:go_back, edit volume) == 0
  expect (volume.startup_runs(), volume.fallback_runs(), volume.free_blocks()) == before
}

test "the config is kept again only once its bytes have changed" {
  var volume = mount()
  volume.set_startup([])
  volume.write("/boot/config", old_config())
  volume.set_startup(["/boot/kernel", "/boot/config"])
  expect cost_of(:keep, edit volume) == 0 and cost_of(:go_back, edit volume) == 0

  var edited = old_config()
  edited[299] ^= 1
  changed = each(edited, with_same_checksum(old_config(), 295), old_config() + [u8(0)])
  volume.write("/boot/config", changed)
  expect 0 < cost_of(:keep, edit volume) < a_few and fallback_files() == [large_kernel(), changed]
}

test "a new load order is kept without copying a file" {
  var volume = mount()
  start = volume.fallback_runs()[0].start
  volume.set_startup(["/boot/config", "/boot/kernel"])
  expect 0 < cost_of(:keep, edit volume) < a_few
    and fallback_files() == [old_config(), large_kernel()]
  expect volume.fallback_paths() == ["/boot/config", "/boot/kernel"]
  expect volume.fallback_runs() == [Run { start: start + 100, count: 1 }, Run { start, count: 100 }]
}

test "files join the fallback and leave it, and the kernel stays" {
  var volume = mount()
  start = volume.fallback_runs()[0].start
  volume.write("/boot/initrd", noise(3, 1000))
  volume.set_startup(["/boot/kernel", "/boot/config", "/boot/initrd"])
  expect 0 < cost_of(:keep, edit volume) < a_few
  expect fallback_files() == [large_kernel(), old_config(), noise(3, 1000)]

  volume.set_startup(["/boot/kernel"])
  expect 0 < cost_of(:keep, edit volume) < a_few and fallback_files() == [large_kernel()]
  expect volume.fallback_runs() == [Run { start, count: 100 }]
}

test "a file that's kept from another path is copied" {
  var volume = mount()
  volume.move("/boot/config", "/config")
  expect 0 < cost_of(:keep, edit volume) < a_few and volume.fallback_runs().size == 2
  volume.move("/boot/kernel", "/kernel")
  expect volume.keep_fallback() fails :no_space
}

test "going back after an edit to the config leaves the kernel alone" {
  var volume = mount()
  pieces = volume.pieces("/boot/kernel")
  volume.write("/boot/config", each(noise(3, 300), with_same_checksum(old_config(), 295), []))
  expect 0 < cost_of(:go_back, edit volume) < a_few and volume.pieces("/boot/kernel") == pieces
  expect start_up() == (:startup, [large_kernel(), old_config()])
}

test "going back marks a file that's still there, and writes one that was moved away" {
  var volume = mount()
  pieces = volume.pieces("/boot/kernel")
  volume.set_startup([])
  volume.move("/boot/config", "/config")
  expect 0 < cost_of(:go_back, edit volume) < a_few and volume.pieces("/boot/kernel") == pieces
  expect volume.startup_paths() == ["/boot/kernel", "/boot/config"]
  expect volume.read("/config") == old_config()
}

test "going back restores the marks without copying a file" {
  var volume = mount()
  runs = volume.startup_runs()
  volume.write("/boot/initrd", noise(3, 1000))
  volume.set_startup(
    each<List<Str>>(
      [],
      ["/boot/kernel"],
      ["/boot/config", "/boot/kernel"],
      ["/boot/kernel", "/boot/config", "/boot/initrd"],
    )
  )

  expect 0 < cost_of(:go_back, edit volume) < a_few and volume.startup_runs() == runs
}

test "a change is found wherever it lies in a large, scattered file"
    with Device = MemoryDisk.new(3000) {
  var volume = riddled(36, each(20, 290))
  large = noise(1, 400 * 512 - 100)
  volume.apply([:write("/large", large), :set_startup(["/large"])])
  volume.keep_fallback()
  expect volume.startup_runs().size > 1 and cost_of(:go_back, edit volume) == 0

  offset = each(0, 20 * 512, 256 * 512 - 5, 256 * 512, 290 * 512, large.size - 5)
  volume.write("/large", with_same_checksum(large, offset))
  expect cost_of(each(Call.go_back, :keep), edit volume) > 400
}

test "what lies past the end of a file, in its last block, isn't a change" {
  var volume = mount()
  damage_runs(volume.pieces("/boot/config"), 300)
  expect cost_of(:keep, edit volume) == 0 and cost_of(:go_back, edit volume) == 0
}

test "an unchanged file is joined if it's in too many pieces for the list"
    with Device = MemoryDisk.new(240) {
  var volume = riddled(each(1, 3), 2)
  volume.apply([:write("/kernel", blocks(-1, 20)), :set_startup(["/kernel"])])
  volume.keep_fallback()
  volume.apply([:set_startup([]), :move("/kernel", "/old"), :write("/kernel", blocks(-1, 20))])
  expect volume.pieces("/kernel").size > 3 and cost_of(:go_back, edit volume) > 0
}

test "with nothing else to change, a copy of the map is still mended" {
  var disk = kept_disk(256).unwatched()
  disk.damage(each(30, 512 + 30))
  with Device = edit disk {
    var volume = mount()
    costs = [cost_of(:keep, edit volume), cost_of(:go_back, edit volume)]
    expect costs == [1, 0]
  }

  expect disk.bytes[..512] == disk.bytes[512..1024]
}

test "a stale volume isn't told that there's nothing to change" {
  var stale = mount(), other = mount()
  other.write("/boot/config", noise(3, 300))
  expect stale.keep_fallback() fails :stale
  expect stale.go_back() fails :stale
}

test "a small file is moved so that the kernel needn't be, however much is free"
    with Device = MemoryDisk.new(u32(each(230..=400))) {
  var volume = with_initrd_to_keep(51_200, 1000, 300)
  expect cost_of(:keep, edit volume) < a_few
  volume = with_config_to_restore(51_200, 300, 300)
  expect cost_of(:go_back, edit volume) < a_few
}

test "a kept kernel of 2 MiB stays where it is" with Device = MemoryDisk.new(16_000) {
  var volume = with_initrd_to_keep(2 << 20, 1000, 300)
  start = volume.fallback_runs()[0].start
  expect cost_of(:keep, edit volume) < a_few and volume.fallback_runs()[0].start == start
}

test "a large file isn't moved so that a small kernel can stay" with Device = MemoryDisk.new(1024) {
  var volume = with_initrd_to_keep(3000, 51_200, 51_200)
  pieces = volume.pieces("/log")
  expect cost_of(:keep, edit volume) < 120 and volume.pieces("/log") == pieces
}

// The kept kernel and config take 3 blocks. Either they're copied, or /log is.
test "another file is moved if that copies fewer blocks, but not for a tie"
    with Device = MemoryDisk.new(1024) {
  (size, is_tie) = each((1024, false), (1536, true))
  var volume = with_initrd_to_keep(1024, size, size)
  (log, start) = (volume.pieces("/log"), volume.fallback_runs()[0].start)
  volume.keep_fallback()
  expect (volume.pieces("/log") == log) == is_tie
  expect (volume.fallback_runs()[0].start != start) == is_tie
}

test "a file that can't be read isn't in the way of a call that has room to copy the kernel"
    with Device = MemoryDisk.new(1024) {
  var volume = with_config_to_restore(51_200, 300, 300)
  expected = observe(volume).after_going_back()
  block = volume.pieces("/log")[0].start
  with Device = MisreadBlock { block, fault: :unreadable } { volume.go_back() }
  expect observe(mount()) == expected
}

test "the kernel stays even if a file that joins it is in over 100 pieces"
    with Device = MemoryDisk.new(3000) {
  var volume = format(1)
  volume.apply([
    :write("/kernel", blocks(-1, 400)),
    :write("/initrd", blocks(-2, 200)),
    :set_startup(["/kernel", "/initrd"]),
  ])

  volume.keep_fallback()
  volume.apply([:set_startup(["/kernel"]), :remove("/initrd")])
  volume.write("/log", blocks(-3, 200))

  // The initrd is written again while only holes of one block are free.
  for number in 0..400 { volume.write("/{number}", "x") }
  volume.write("/filler", blocks(-4, volume.free_blocks() - 30))
  for number in 0..400 by 2 { volume.remove("/{number}") }
  volume.write("/initrd", blocks(-2, 200))
  volume.remove("/filler")

  kernel_pieces = volume.pieces("/kernel")
  expect volume.pieces("/initrd").size > 100
  expect cost_of(:go_back, edit volume) < 400 + a_few and volume.pieces("/kernel") == kernel_pieces
}
