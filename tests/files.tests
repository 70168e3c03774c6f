import ../bootmap { format, mount }
import ../device { Device }
import ../memory_disk { MemoryDisk }
import ./support/helpers { noise }

test "files and folders are there after mounting again" with Device = MemoryDisk.new(40) {
  var volume = format(4)
  kernel = noise(1, each(0, 1, 512, 513, 5000))
  volume.make_folder("/boot")
  volume.write("/boot/new", kernel)
  volume.write("/boot/kernel", "old")
  volume.write("/scrap", "scrap")
  volume.move("/boot/new", "/boot/kernel")
  volume.remove("/scrap")

  again = mount()
  expect again.list("/") == [:folder("boot")]
    and again.list("/boot") == [:file("kernel", kernel.size)]
  expect again.read("/boot/kernel") == kernel and again.free_blocks() == volume.free_blocks()
}

test "a change in a batch sees the ones before it" with Device = MemoryDisk.new(40) {
  var volume = format(4)
  volume.write("/kept", "kept")
  volume.apply([
    :write("/a", "first"),
    :write("/b", "replaced"),
    :write("/c", "replaced too"),
    :write("/d", "removed"),
    :move("/a", "/b"),
    :move("/kept", "/c"),
    :remove("/d"),
  ])

  expect mount().list("/") == [:file("b", 5), :file("c", 4)]
  expect mount().read("/b") == "first".bytes and mount().read("/c") == "kept".bytes
}

test "a refused batch writes nothing" with Device = MemoryDisk.new(40) {
  var volume = format(4)
  volume.write("/a", "kept")
  free = volume.free_blocks()
  writes = Device.write.calls.size
  expect volume.apply([:write("/a", "lost"), :remove("/b")]) fails :not_found("/b")
  expect volume.apply([:remove("/a"), :write("/b", noise(1, 40 * 512))]) fails :no_space
  expect Device.write.calls.size == writes and volume.free_blocks() == free
  expect volume.read("/a") == "kept".bytes
}

test "every file can be removed from a full volume" with Device = MemoryDisk.new(40) {
  var volume = format(4), paths = List<Text>()
  padding = "x".repeat(each(1, 200))
  loop {
    path = "/{paths.size}{padding}"
    volume.write(path, "data") catch :no_space { break }
    paths.push(path)
  }

  expect paths.size >= 18
  for path in paths { volume.remove(path) }
  volume.write("/large", noise(1, 28 * 512))
}

test "a volume that's out of date can't be updated" with Device = MemoryDisk.new(40) {
  var first = format(4), second = mount()
  first.write("/a", "first")
  expect second.write("/b", "second") fails :stale
  expect mount().read("/a") == "first".bytes
}

test "a damaged file is reported" {
  var device = MemoryDisk.new(40)
  var volume = with Device = edit device { format(4) }
  with Device = edit device { volume.write("/a", "data") }
  device.damage(2 * 512)
  with Device = edit device { expect volume.read("/a") fails :damaged_file("/a") }
}

test "a device has to be formatted, and large enough" {
  with Device = MemoryDisk.new(40) { expect mount() fails :no_volume }
  with Device = MemoryDisk.new(1) { expect format(4) fails :unsupported_device_size }
}

test "a file can be written and read a part at a time" with Device = MemoryDisk.new(40) {
  var volume = format(4)
  bytes = noise(1, 4000)
  part_size = each(100, 512, 700, 1536)
  volume.write("/log", [])
  for chunk in bytes.chunks(part_size) { volume.append("/log", chunk) }
  expect mount().read("/log") == bytes and mount().free_blocks() == volume.free_blocks()

  var buffer = List.filled(part_size, u8(0))
  for offset in [0, 1, 511, 512, 3000, 3999, 4000, 9000] {
    size = volume.read_unchecked("/log", offset, edit buffer)
    expect buffer[..size] == bytes[min(offset, 4000)..min(offset + part_size, 4000)]
  }
}

test "appends in one batch add up" with Device = MemoryDisk.new(40) {
  var volume = format(4)
  volume.write("/a", "1")
  volume.apply([:append("/a", "2"), :append("/a", "3"), :write("/b", "4"), :append("/b", "5")])
  expect volume.read("/a") == "123".bytes and volume.read("/b") == "45".bytes
  expect volume.append("/c", []) fails :not_found("/c")
}
