// The fallback on a disk whose startup set is a kernel of 6 blocks and a config of 1.

import ../bootmap { Volume, format, mount }
import ../device { Device }
import ../loader
import ../memory_disk { MemoryDisk }
import ./support/disks { kernel_and_config, old_config, old_set, riddled }
import ./support/helpers { blocks, fallback_files, noise, start_up }
import ./support/model { observe }
import ./support/shipped_loader { load_as_shipped }

test "the fallback stays as it was kept while the startup set is replaced"
    with Device = kernel_and_config() {
  var volume = mount()
  volume.keep_fallback()
  volume.apply([:write("/boot/kernel", noise(3, 3000)), :write("/boot/config", noise(4, 300))])
  volume.write("/boot/kernel", noise(5, 3000))

  volume = mount()
  newest: List<List<u8>> = [noise(5, 3000), noise(4, 300)]
  expect start_up() == (:startup, newest) and load_as_shipped() == newest
  expect fallback_files() == old_set()
    and volume.fallback_paths() == ["/boot/kernel", "/boot/config"]
  expect volume.list("/boot") == [:file("config", 300), :file("kernel", 3000)]
  expect volume.list("/") == [:folder("boot")]
  expect volume.fallback_runs().sum(run => run.count) == 7
}

test "keeping replaces an earlier fallback, and loses no space" with Device = kernel_and_config() {
  var volume = mount()
  volume.keep_fallback()
  volume.write("/empty", [])
  volume.set_startup(each<List<Str>>(["/boot/config", "/empty", "/boot/kernel"], ["/empty"]))
  expected = observe(volume).after_keep()
  volume.keep_fallback()
  expect observe(mount()) == expected and mount().free_blocks() == volume.free_blocks()
}

test "an empty set can't be kept, and formatting drops the fallback"
    with Device = kernel_and_config() {
  var volume = mount()
  expect fallback_files() fails :no_fallback
  expect volume.go_back() fails :no_fallback
  volume.drop_fallback()

  volume.keep_fallback()
  volume.set_startup([])
  expect volume.keep_fallback() fails :nothing_marked
  expect start_up() == (:startup, []) and fallback_files() == old_set()

  volume = format(4)
  expect fallback_files() fails :no_fallback
  expect mount().fallback_paths().is_empty() and mount().fallback_runs().is_empty()
}

test "the fallback is never dropped to make room" with Device = kernel_and_config() {
  var volume = mount()
  volume.write("/boot/kernel", blocks(3, 100))
  volume.keep_fallback()
  expect volume.write("/boot/kernel", blocks(4, 100)) fails :no_space
  volume.append("/boot/kernel", "!")
  expect volume.keep_fallback() fails :no_space
  expect volume.go_back() fails :no_space
  expect loader.load_all() == [blocks(3, 100) + "!".bytes, old_config()]
  expect fallback_files() == [blocks(3, 100), old_config()]

  volume.drop_fallback()
  volume.write("/boot/kernel", blocks(4, 100))
  volume.defragment()
  with Device = kernel_and_config() {
    var never_kept = mount()
    never_kept.write("/boot/kernel", blocks(4, 100))
    never_kept.defragment()
    expect volume.free_blocks() == never_kept.free_blocks()
  }
}

test "the fallback can be dropped on a full disk" with Device = kernel_and_config() {
  var volume = mount(), count = 0
  volume.keep_fallback()
  loop {
    volume.write("/{count}", "x") catch :no_space { break }
    count += 1
  }

  before = observe(volume)
  free = volume.free_blocks()
  volume.drop_fallback()
  expect observe(mount()) == before.after_drop() and volume.free_blocks() >= free + 7
}

test "other files are moved aside to keep a set, and to go back to it"
    with Device = MemoryDisk.new(240) {
  limit = each(1, 3)
  var volume = riddled(limit, 2)
  volume.apply([:write("/kernel", blocks(999, 30)), :set_startup(["/kernel", "/4"])])
  expected = observe(volume).after_keep()
  volume.keep_fallback()
  expect observe(mount()) == expected and volume.fallback_runs().size <= limit
  volume.apply([:write("/kernel", blocks(998, 30)), :write("/4", blocks(997, 2))])
  volume.go_back()
  expect observe(mount()) == expected and mount().free_blocks() == volume.free_blocks()
}

fn moved_away() -> Volume {
  var volume = mount()
  volume.keep_fallback()
  volume.move("/boot", "/old")
  volume.write("/old/initrd", noise(3, 1000))
  volume.set_startup(["/old/kernel", "/old/config", "/old/initrd"])
  volume
}

test "going back makes missing folders, and marks just the fallback's files"
    with Device = kernel_and_config() {
  var volume = moved_away()
  expected = observe(volume).after_going_back()
  volume.go_back()
  expect observe(mount()) == expected and start_up() == (:startup, old_set())
  expect volume.startup_paths() == ["/boot/kernel", "/boot/config"]
  expect volume.list("/old") == [:file("config", 300), :file("initrd", 1000), :file("kernel", 3000)]
}

test "going back is refused where a write would be" with Device = kernel_and_config() {
  var volume = moved_away()
  volume.write("/boot", "a file")
  expect volume.go_back() fails :not_a_folder("/boot")

  volume.apply([:remove("/boot"), :make_folder("/boot"), :make_folder("/boot/config")])
  before = observe(volume)
  expect volume.go_back() fails :not_a_file("/boot/config")
  expect volume.list("/boot") == [:folder("config")] and observe(mount()) == before
}

test "sixteen files go back in their order, to deep paths, beside sixteen others"
    with Device = MemoryDisk.new(256) {
  var volume = format(1)
  volume.apply([:make_folder("/é"), :make_folder("/é/b"), :make_folder("/é/b/c")])
  paths = List.filled_by(16, number => "/é/b/c/{20 - number}")
  for number, path in paths { volume.write(path, noise(number, number * 100)) }
  volume.set_startup(paths.map(path => path[..]))
  volume.keep_fallback()
  volume.move(each("/é", "/é/b", "/é/b/c"), "/moved")
  expected = observe(volume).after_going_back()
  volume.go_back()
  expect observe(mount()) == expected and mount().startup_paths() == paths
}
