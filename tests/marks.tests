import ../bootmap { Volume, format, mount }
import ../device { Device }
import ../loader
import ../memory_disk { MemoryDisk }
import ./support/helpers { noise }

fn installed() -> Volume {
  var volume = format(4)
  volume.apply([
    :make_folder("/boot"),
    :write("/boot/kernel", noise(1, 3000)),
    :write("/boot/config", "quiet"),
    :write("/notes", "not for startup"),
    :set_startup(["/boot/config", "/boot/kernel"]),
  ])

  volume
}

test "the loader gets the marked files in order" with Device = MemoryDisk.new(64) {
  _ = format(4)
  expect loader.load_all() == []
  var volume = installed()
  expect loader.load_all() == ["quiet", noise(1, 3000)]
  expect mount().startup_paths() == ["/boot/config", "/boot/kernel"]
  volume.set_startup([])
  expect loader.load_all() == [] and mount().startup_paths() == []
}

test "the loader follows a write, an append, or a move onto a marked path"
    with Device = MemoryDisk.new(64) {
  var volume = installed()
  volume.write("/boot/kernel", noise(2, 900))
  volume.append("/boot/config", " splash")
  expect loader.load_all() == ["quiet splash", noise(2, 900)]
  volume.move("/notes", "/boot/config")
  expect loader.load_all() == ["not for startup", noise(2, 900)]
}

test "a mark goes with a file or a folder that's moved" with Device = MemoryDisk.new(64) {
  var volume = installed()
  volume.move("/boot/config", "/boot.cfg")
  volume.move("/boot", "/system")
  expect mount().startup_paths() == ["/boot.cfg", "/system/kernel"]
  expect loader.load_all() == ["quiet", noise(1, 3000)]
}

test "a startup file can't be lost without being unmarked" with Device = MemoryDisk.new(64) {
  var volume = installed()
  expect volume.remove("/boot/kernel") fails :marked_for_startup("/boot/kernel")
  expect volume.move("/boot/config", "/boot/kernel") fails :marked_for_startup("/boot/kernel")
  volume.apply([:set_startup(["/boot/config"]), :remove("/boot/kernel")])
  expect loader.load_all() == ["quiet"]
}

test "only files can be marked, once each, and no more than the map holds"
    with Device = MemoryDisk.new(64) {
  var volume = installed()
  expect volume.set_startup(["/boot"]) fails :not_a_file("/boot")
  expect volume.set_startup(["/missing"]) fails :not_found("/missing")
  expect volume.set_startup(["/notes", "/notes"]) fails :marked_for_startup("/notes")
  expect volume.apply([:set_startup([]), :remove("/missing")]) fails :not_found("/missing")
  expect volume.startup_paths() == ["/boot/config", "/boot/kernel"]

  names = List.filled_by(17, number => "/{number}")
  paths = names.map(name => name[..])
  for path in paths { volume.write(path, []) }
  expect volume.set_startup(paths) fails :too_many_startup_files
  volume.set_startup(paths[..16])
  expect loader.load_all().size == 16
}

test "the computer still starts if the catalog is damaged" {
  var device = MemoryDisk.new(64)
  with Device = edit device { _ = installed() }
  device.damage(63 * 512)
  with Device = edit device {
    expect mount() fails :damaged_catalog
    expect loader.load_all() == ["quiet", noise(1, 3000)]
  }
}
