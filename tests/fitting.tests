import ../bootmap { format, mount }
import ../device { Device }
import ../loader
import ../memory_disk { MemoryDisk }
import ./support/disks { riddled }
import ./support/helpers { blocks, noise }
import ./support/model { observe }

test "a startup file that keeps growing stays within the list" with Device = MemoryDisk.new(200) {
  limit = each(1, 2, 5)
  var volume = format(limit), log = List<u8>()
  volume.apply([
    :write("/log", []),
    :write("/kernel", blocks(0, 9)),
    :set_startup(["/log", "/kernel"]),
  ])
  for round in 1..=20 {
    volume.append("/log", noise(round, 700))
    log.extend(noise(round, 700))
    expect volume.startup_runs().size <= limit and loader.load_all() == [log, blocks(0, 9)]
  }

  expect mount().free_blocks() == volume.free_blocks()
}

test "marking scattered files joins the small ones, and leaves the large one" {
  var device = MemoryDisk.new(700)
  var volume = with Device = edit device { format(2) }
  with Device = edit device {
    volume.apply([:write("/b", "b"), :write("/kernel", blocks(1, 300)), :write("/a", "a")])
  }

  before = device.blocks_written
  with Device = edit device {
    volume.set_startup(["/a", "/b", "/kernel"])
    expect loader.load_all() == ["a", "b", blocks(1, 300)]
  }

  // The kernel already follows /b, so this needs only the catalog's block and the two maps.
  expect device.blocks_written - before == 3
  with Device = edit device {
    volume.set_startup(["/kernel", "/b", "/a"])
    expect loader.load_all() == [blocks(1, 300), "b", "a"]
  }

  expect device.blocks_written - before == 3 + 3 + 2
  with Device = edit device {
    volume.set_startup(["/b", "/a", "/kernel"])
    volume.apply([:append("/a", blocks(2, 1)), :append("/kernel", blocks(3, 1))])
    expect loader.load_all() == ["b", "a".bytes + blocks(2, 1), blocks(1, 300) + blocks(3, 1)]
  }
}

test "a scattered file is gathered when it's moved onto a marked path"
    with Device = MemoryDisk.new(900) {
  var volume = format(1)
  volume.apply([
    :write("/kernel", "old"),
    :set_startup(["/kernel"]),
    :write("/new", blocks(1, 300)),
  ])
  volume.write("/in the way", "x")
  volume.append("/new", blocks(2, 10))
  volume.move("/new", "/kernel")
  expect volume.startup_runs().size == 1 and loader.load_all() == [blocks(1, 300) + blocks(2, 10)]
}

test "a new startup file may be spread over as many holes as the list allows"
    with Device = MemoryDisk.new(100) {
  var volume = riddled(4, 10)
  volume.apply([:write("/kernel", blocks(99, 35)), :set_startup(["/kernel"])])
  expect volume.startup_runs().size == 4 and loader.load_all() == [blocks(99, 35)]
}

test "an update that can't fit the list is refused, and writes nothing"
    with Device = MemoryDisk.new(100) {
  var volume = format(1)
  volume.apply([
    :write("/kernel", blocks(1, 60)),
    :write("/config", "old"),
    :set_startup(["/kernel", "/config"]),
  ])
  writes = Device.write.calls.size

  // The new config can't go where the old one is, and there's no room for a copy of the kernel.
  expect volume.write("/config", "new") fails :list_overflow
  expect volume.write("/config", blocks(2, 50)) fails :no_space
  expect Device.write.calls.size == writes
  expect loader.load_all() == [blocks(1, 60), "old"] and volume.read("/config") == "old".bytes
}

test "other files are moved aside when no hole is large enough" with Device = MemoryDisk.new(200) {
  var volume = riddled(each(1, 3), 2)
  var expected = observe(volume)
  expected.files["/kernel"] = blocks(999, 80)
  expected.startup = ["/kernel"]
  volume.apply([:write("/kernel", blocks(999, 80)), :set_startup(["/kernel"])])
  expect observe(mount()) == expected and mount().free_blocks() == volume.free_blocks()
}

test "a file that's spread over every hole can still be marked" with Device = MemoryDisk.new(200) {
  var volume = riddled(each(1, 3), 2)
  volume.write("/kernel", blocks(999, 40))
  volume.set_startup(["/kernel"])
  expect observe(mount()).file("/kernel") == blocks(999, 40)
}

test "the old set is moved if it stands in the way of the new one"
    with Device = MemoryDisk.new(200) {
  var volume = riddled(1, 2)
  volume.set_startup(["/48"])
  volume.apply(List.filled_by(10, number => "/{number * 2}").map(path => :remove(path)))
  volume.write("/48", blocks(999, 110))
  expect observe(mount()).file("/48") == blocks(999, 110) and volume.startup_runs().size == 1
}

test "a small file joins a kernel that there's no room to copy" with Device = MemoryDisk.new(100) {
  var volume = format(1)
  volume.apply([
    :write("/config", "quiet"),
    :write("/gone", blocks(1, 5)),
    :write("/kernel", blocks(2, 60)),
  ])

  volume.remove("/gone")
  kernel = volume.pieces("/kernel")
  volume.set_startup(each<List<Str>>(["/kernel", "/config"], ["/config", "/kernel"]))
  expect observe(mount()).file("/config") == "quiet".bytes and volume.pieces("/kernel") == kernel
}
