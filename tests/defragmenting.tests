import ../bootmap { Change, format, mount }
import ../device { Device }
import ../memory_disk { MemoryDisk }
import ./support/disks { riddled }
import ./support/helpers { blocks }
import ./support/model { observe }

test "defragmenting leaves each file, and the free space, in one piece"
    with Device = MemoryDisk.new(300) {
  var volume = riddled(3, 5)
  volume.write("/large", blocks(999, each(30, 130)))
  volume.set_startup(["/40", "/2", "/20"])
  before = observe(volume)
  expect volume.pieces("/large").size > 3 and volume.startup_runs().size == 3

  volume.defragment()
  expect observe(mount()) == before and volume.startup_runs().size == 1
  for path, _ in before.files { expect volume.pieces(path).size == 1 }
  volume.write("/rest", blocks(1000, volume.free_blocks() - 12))
  expect volume.pieces("/rest").size == 1
}

test "defragmenting again moves no file" with Device = MemoryDisk.new(300) {
  var volume = riddled(3, 5)
  volume.set_startup(["/40", "/2"])
  volume.defragment()
  writes = Device.write.calls.size
  volume.defragment()
  expect Device.write.calls.size == writes + 3  // The catalog and the two maps.
}

test "a startup set with no room to move is left, and the rest is still packed"
    with Device = MemoryDisk.new(100) {
  var volume = format(2)
  volume.apply([
    :write("/a", blocks(1, 5)),
    :write("/kernel", blocks(2, 60)),
    :write("/b", blocks(3, 3)),
  ])
  volume.apply([:set_startup(["/kernel"]), :remove("/a"), :write("/c", "c")])
  volume.append("/b", blocks(4, 1))
  before = observe(volume)
  expect volume.pieces("/b").size == 2
  expect volume.defragment() fails :no_space
  expect observe(mount()) == before and volume.pieces("/b").size == 1
}

test "a few spare blocks are enough, however large the catalog" with Device = MemoryDisk.new(800) {
  var volume = format(2)
  folders = List.filled_by(100, number => "/{number}{"x".repeat(1000)}")
  volume.apply(folders.map(path => :make_folder(path)))
  catalog_size = 798 - volume.free_blocks()
  volume.write("/first", "x")
  contents = blocks(1, volume.free_blocks() - catalog_size - 10)
  volume.write("/large", contents)
  volume.remove("/first")
  volume.defragment()
  expect volume.pieces("/large").size == 1 and volume.read("/large") == contents
}

test "however little room there is to move the startup set, no file changes and no block is lost"
    with Device = MemoryDisk.new(100) {
  var volume = format(1)
  volume.apply([:write("/a", blocks(1, 5)), :write("/kernel", blocks(2, 20))])
  volume.apply([:set_startup(["/kernel"]), :write("/b", blocks(3, each(45..=66)))])
  volume.remove("/a")
  before = observe(volume)
  volume.defragment() catch :no_space { expect volume.free_blocks() < 20 + 3 }
  expect observe(volume) == before and observe(mount()) == before
  expect mount().free_blocks() == volume.free_blocks()
}

test "a startup set that's partly in the front is moved, if there's room for a copy"
    with Device = MemoryDisk.new(100) {
  var volume = format(8)
  volume.apply([:write("/gone", blocks(1, 30)), :write("/kernel", blocks(2, 40))])
  volume.set_startup(["/kernel"])
  volume.remove("/gone")
  expect volume.pieces("/kernel")[0].start == 32 and volume.free_blocks() > 50
  volume.defragment()
  expect volume.pieces("/kernel")[0].start == 2
    and observe(mount()).file("/kernel") == blocks(2, 40)
}

// A stretch of a disk, in the order that they lie.
data Stretch { size: Int where 1 <= it <= 40, holds: Holding }
type Holding = startup_file | other_file | nothing
type Stretches = List<Stretch> where it.size <= 8

test "with runs to spare, room for a second copy is enough, wherever the set lies" (
  stretches: Stretches,
  is_reversed: Bool,
) {
  set_size = stretches.sum(stretch => if stretch.holds is :startup_file { stretch.size } else { 0 })
  in_holes = stretches.sum(stretch => if stretch.holds is :nothing { stretch.size } else { 0 })

  // A catalog of one block may have a chain of ten, and needs one more to be written again.
  for_maps_and_catalog = 2 + 10 + 1
  size = stretches.sum(stretch => stretch.size) + max(set_size - in_holes, 0) + for_maps_and_catalog
  with Device = MemoryDisk.new(u32(size)) {
    var volume = format(36), marks = List<Str>(), removals = List<Change>()
    paths = List.filled_by(stretches.size, number => "/{number}")
    for number, stretch in stretches {
      volume.write(paths[number], blocks(number, stretch.size))
      if stretch.holds is :startup_file { marks.push(paths[number]) }
      if stretch.holds is :nothing { removals.push(:remove(paths[number])) }
    }

    if is_reversed { marks.reverse() }
    volume.set_startup(marks)
    volume.apply(removals)
    before = observe(volume)
    volume.defragment()
    expect observe(mount()) == before and volume.startup_runs().all(run => run.start == 2)
  }
}
