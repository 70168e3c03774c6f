// Damage to a disk that has a fallback.

import ../bootmap { Run, mount }
import ../device { Device }
import ../loader
import ../memory_disk { MemoryDisk }
import ./support/devices { MisreadBlock, ReadFault }
import ./support/disks {
  fill, kept_disk, kernel_and_config, large_set, old_config, old_kernel, old_set,
}
import ./support/helpers { damage_file, damage_runs, fallback_files, noise, start_up }
import ./support/model { observe }
import ./support/shipped_loader { load_as_shipped }

// Where the config starts among the fallback's blocks.
const kept_config = 6 * 512

fn kept() -> MemoryDisk {
  var disk = kernel_and_config()
  with Device = edit disk {
    var volume = mount()
    volume.keep_fallback()
  }

  disk
}

fn has_block(runs: [Run], block: Size) -> Bool { runs.any(run => run.start <= block < run.end()) }

fn list_block() -> Size {
  var map = [u8(0); 512]
  expect Device.read(0, edit map) is :done
  map.load_le32(8)
}

test "whichever block is damaged or unreadable, the computer starts with one whole set"
    with Device = kept() {
  var volume = mount(), fell_back = 0
  is_replaced = each(false, true)
  newest: List<List<u8>> = if is_replaced { [noise(3, 3000), noise(4, 300)] } else { old_set() }
  if is_replaced {
    volume.apply([:write("/boot/kernel", newest[0]), :write("/boot/config", newest[1])])
  }

  fault = each(ReadFault.all)
  for block in 0..256 {
    (set, files) = with Device = MisreadBlock { block, fault } { start_up() }
    if has_block(volume.startup_runs(), block) {
      expect set is :fallback and files == old_set()
      fell_back += 1
    } else {
      expect set is :startup and files == newest
    }
  }

  expect fell_back == 7
}

test "a damaged startup set is delivered and discarded, and then the fallback is delivered"
    with Device = kept() {
  var volume = mount()
  volume.write("/boot/kernel", noise(3, 3000))
  damage_file(volume, "/boot/config", 0)
  var buffer = [u8(0); 512], attempts: List<List<u8>> = [[]]
  loaded = loader.load_working(edit buffer, delivery => match delivery {
    :bytes(_, bytes) => attempts[attempts.size - 1].extend(bytes)
    :discard => attempts.push([])
  })

  var damaged = old_config()
  damaged[0] ^= 1
  expect loaded.set is :fallback and loaded.file_count == 2
  expect attempts == [noise(3, 3000) + damaged, old_kernel() + old_config()]
  expect load_as_shipped() fails :damaged_file(1)
  expect loader.load_all() fails :damaged_file(1)

  damage_runs(volume.fallback_runs(), 0)
  expect start_up() fails :damaged_file(1)
}

test "a damaged startup set can't be kept, but can be gone back from" with Device = kept() {
  var volume = mount()
  volume.write("/boot/kernel", noise(3, 3000))
  damage_file(volume, "/boot/kernel", 2999)
  if each(false, true) { damage_file(volume, "/boot/config", 0) }
  expect volume.keep_fallback() fails :damaged_file("/boot/kernel")
  expect fallback_files() == old_set()

  volume.go_back()
  expect start_up() == (:startup, old_set()) and fallback_files() == old_set()
}

test "a startup set with an unreadable block can't be kept, but can be gone back from"
    with Device = kept() {
  var volume = mount()
  with Device = MisreadBlock {
    block: volume.startup_runs()[0].start,
    fault: :unreadable_with_flipped_bit,
  } {
    expect volume.keep_fallback() fails :device_failed
    volume.go_back()
    expect start_up() == (:startup, old_set()) and fallback_files() == old_set()
  }
}

test "going back mends a file that hasn't changed but is damaged or unreadable, and no other"
    with Device = kept() {
  var volume = mount()
  if each(false, true) { volume.set_startup([]) }
  (kernel, config) = (volume.pieces("/boot/kernel"), volume.pieces("/boot/config"))
  with Device = MisreadBlock { block: kernel[0].start + each(0, 5), fault: each(ReadFault.all) } {
    volume.go_back()
    expect start_up() == (:startup, old_set())
  }

  expect volume.pieces("/boot/kernel") != kernel and volume.pieces("/boot/config") == config
}

test "keeping mends a kept file that's damaged or unreadable, and copies no other"
    with Device = kept() {
  var volume = mount()
  [run] = volume.fallback_runs() else panic("the disk had a large hole")
  with Device = MisreadBlock { block: run.start + each(0, 5), fault: each(ReadFault.all) } {
    volume.keep_fallback()
    expect fallback_files() == old_set()
  }

  expect volume.fallback_runs()[1] == Run { start: run.start + 6, count: 1 }
}

test "keeping mends a list that's damaged or unreadable, even on a full disk" with Device = kept() {
  var volume = mount()
  if each(false, true) { fill(edit volume) }
  runs = volume.fallback_runs()
  with Device = MisreadBlock { block: list_block(), fault: each(ReadFault.all) } {
    volume.keep_fallback()
    expect fallback_files() == old_set() and volume.fallback_runs() == runs
  }
}

test "a damaged file is refused even if the other set has it whole" with Device = kept() {
  var volume = mount()
  if each(false, true) {
    damage_file(volume, "/boot/config", 0)
    expect volume.keep_fallback() fails :damaged_file("/boot/config")
  } else {
    damage_runs(volume.fallback_runs(), kept_config)
    expect volume.go_back() fails :damaged_file("/boot/config")
  }
}

test "a damaged fallback is named by its kept path, and nothing changes" with Device = kept() {
  var volume = mount()
  volume.write("/boot/kernel", noise(3, 3000))
  if each(false, true) { volume.move("/boot", "/old") }
  damage_runs(volume.fallback_runs(), kept_config)
  before = Device.bytes
  expect volume.go_back() fails :damaged_file("/boot/config")
  expect Device.bytes == before

  damage_runs(volume.fallback_runs(), 0)
  expect volume.go_back() fails :damaged_file("/boot/kernel")
  volume.keep_fallback()
  expect fallback_files() == [noise(3, 3000), old_config()]
}

test "with its list damaged, a fallback can still be gone back to, replaced or dropped"
    with Device = kept() {
  damage_runs([Run { start: list_block(), count: 1 }], 0)
  expect fallback_files() fails :damaged_fallback_list

  var volume = mount()
  volume.write("/boot/config", "loud")
  volume.go_back()
  expect start_up() == (:startup, old_set())
  if each(true, false) { volume.keep_fallback() } else { volume.drop_fallback() }
  expect observe(mount()) == observe(volume)
}

test "defragmenting mends the fallback's list" with Device = kept_disk(1024).unwatched() {
  damage_runs([Run { start: list_block(), count: 1 }], 0)
  expect fallback_files() fails :damaged_fallback_list
  var volume = mount()
  volume.defragment()
  expect loader.load_all() == large_set() and fallback_files() == large_set()
}

test "the fallback is loaded without the catalog" with Device = kept() {
  volume = mount()
  for block in 2..256 {
    is_needed = block == list_block() or has_block(volume.fallback_runs(), block)
    if not is_needed { damage_runs([Run { start: block, count: 1 }], 0) }
  }

  expect mount() fails :damaged_catalog
  expect start_up() == (:fallback, old_set())
}
