// Disks whose checksums are right but whose contents aren't, and disks that can't be read.

import crc
import ../bootmap { format, mount }
import ../device { Device }
import ../loader
import ../memory_disk { MemoryDisk }
import ./support/devices { UnreadableFiles }
import ./support/helpers { noise }
import ./support/model { Model, observe }

fn install() {
  var volume = format(2)
  volume.apply([
    :make_folder("/boot"),
    :write("/boot/kernel", noise(1, 2000)),
    :write("/notes", noise(2, 600)),
    :write("/config", "quiet"),
    :set_startup(["/config", "/boot/kernel"]),
  ])
}

// Defragmenting leaves the catalog in one block.
fn install_with_fallback() {
  install()
  var volume = mount()
  volume.keep_fallback()
  volume.defragment()
}

fn read_block(block: Size) -> List<u8> {
  var bytes = List.filled(512, u8(0))
  expect Device.read(block, edit bytes) is :done
  bytes
}

// Changes a byte of the map or the catalog, and then makes the checksums match.
fn forge(in_map: Bool, offset: Size, value: u8) {
  var map = read_block(0)
  catalog_block = Int(map.load_le32(16))
  var catalog = read_block(catalog_block)
  expect catalog.le32(0) == 0  // The catalog is just this block.
  if not in_map { catalog[offset] = value }
  map.store_le32(20, crc.crc32c(0, catalog))
  if in_map { map[offset] = value }
  map.store_le32(508, crc.crc32c(0, map[..508]))
  expect Device.write(catalog_block, catalog) is :done and Device.write(0, map + map) is :done
}

test "a forged disk is refused, or else can be updated safely" {
  for in_map in [true, false] {
    for offset in 0..240 {
      for value in [u8(0), 1, 2, 3, 7, 39, '/', 0x80, 0xff] {
        with Device = MemoryDisk.new(40) {
          install()
          forge(in_map, offset, value)
          expect_refused_or_usable()
        }
      }
    }
  }
}

test "a forged disk with a fallback is refused, or else can be updated safely" {
  var whole = MemoryDisk.new(40)
  with Device = edit whole { install_with_fallback() }
  for in_map in [true, false] {
    for offset in 0..240 {
      for value in [u8(0), 1, 2, 3, 7, 39, '/', '1', 0x80, 0xff] {
        with Device = copy whole {
          forge(in_map, offset, value)
          expect_refused_or_usable()
          var volume = mount() catch _ { continue }
          volume.write("/config", "loud") catch :not_a_file(_) {}
          volume.go_back() catch :no_fallback | :damaged_file(_) | :not_a_folder(_) {}
          volume.drop_fallback()
          expect mount().free_blocks() == volume.free_blocks()
        }
      }
    }
  }
}

fn expect_refused_or_usable() {
  loaded: List<List<u8>>? = loader.load_all() catch _ { none }
  var volume = mount() catch :no_volume | :damaged_catalog | :unsupported_device_size { return }
  volume.write("/added", noise(3, 3000))
  volume.defragment()
  expect mount().read("/added") == noise(3, 3000) and loader.load_all() == loaded
}

test "a read that fails partway through an update changes nothing"
    with Device = MemoryDisk.new(40) {
  install()
  var volume = mount()
  free = volume.free_blocks()
  with Device = UnreadableFiles {} {
    expect volume.append("/config", " splash") fails :device_failed
  }

  with Device = UnreadableFiles {} {
    expect volume.set_startup(["/config", "/notes", "/boot/kernel"]) fails :device_failed
  }

  expect volume.free_blocks() == free and loader.load_all() == ["quiet", noise(1, 2000)]
  volume.append("/config", " splash")
  expect loader.load_all() == ["quiet splash", noise(1, 2000)]
}

test "a flipped bit in any block is reported, or else changes nothing that's read" {
  var whole = MemoryDisk.new(40)
  with Device = edit whole { install() }
  expected = with Device = edit whole { observe(mount()) }
  for offset in 0..whole.bytes.size by 97 {
    var disk = copy whole
    disk.damage(offset)
    with Device = edit disk { expect_reported_or_unchanged(expected) }
  }
}

fn expect_reported_or_unchanged(expected: Model) {
  startup = expected.startup.map(path => expected.file(path))
  expect (loader.load_all() catch :damaged_file(_) { startup }) == startup
  volume = mount() catch :damaged_catalog { return }
  expect volume.startup_paths() == expected.startup
  for path, bytes in expected.files {
    expect (volume.read(path) catch :damaged_file(_) { bytes }) == bytes
  }
}

test "damage to a startup file is still reported after it's been added to or moved" {
  var disk = MemoryDisk.new(40)
  with Device = edit disk { install() }
  block = with Device = edit disk { mount().pieces("/config")[0].start }
  disk.damage(block * 512)
  with Device = edit disk {
    var volume = mount()
    volume.set_startup(["/notes", "/config"])
    if each(true, false) { volume.append("/config", " splash") } else { volume.defragment() }
    expect volume.pieces("/config")[0].start != block
    expect loader.load_all() fails :damaged_file(1)
    expect volume.read("/config") fails :damaged_file("/config")
  }
}
