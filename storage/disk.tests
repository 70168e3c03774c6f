import ../layout/boot_map { Link, StartupFile }
import ../memory_disk { Fate, MemoryDisk }

fn map_of(generation: u32) -> BootMap {
  BootMap {
    generation,
    block_count: 8,
    catalog: Link {},
    run_limit: 1,
    files: [StartupFile { size: 1024, checksum: 0 }],
    runs: [Run { start: 4, count: 2 }],
  }
}

fn sector_of(generation: u32) -> Sector { boot_map.encode(map_of(generation)) }

// Tries an update on a disk that fails after this many calls, and returns whether it finished.
fn try_switch(edit disk: MemoryDisk, generation: u32, calls: Size) -> Bool {
  disk.fail_after(calls)
  with Device = edit disk {
    _ = settle() catch :device_failed { return false }
    flush() catch :device_failed { return false }
    _ = switch_to(sector_of(generation)) catch :device_failed { return false }
  }

  true
}

test "two failed switches in a row leave a map that was written, however each one ends" {
  var disk = MemoryDisk.new(8)
  with Device = edit disk { expect switch_to(sector_of(1)) is :both }
  first_finished = try_switch(edit disk, 2, each(0..=6))
  match each<Fate?>(none, :kept, :lost, :torn) {
    some(fate) => disk.restart(_ => fate)
    none => disk.reconnect()
  }

  between = with Device = edit disk { current_map() }
  expect between == sector_of(2) or (between == sector_of(1) and not first_finished)

  second_finished = try_switch(edit disk, 3, each(0..=8))
  fate = each(Fate.all)
  disk.restart(_ => fate)
  last = with Device = edit disk { current_map() }
  if second_finished {
    expect last == sector_of(3)
  } else {
    // The first switch may have been seen while it was only in the cache, and then lost.
    expect last == sector_of(3)
      or last == sector_of(2)
      or (last == sector_of(1) and not first_finished)
  }
}

test "settling mends whichever copy is damaged" {
  var disk = MemoryDisk.new(8)
  with Device = edit disk { expect switch_to(sector_of(1)) is :both }
  whole = disk.bytes
  disk.damage(each(5, block_size + 5))
  with Device = edit disk { expect settle() == sector_of(1) }
  expect disk.bytes == whole
}

test "a blank disk isn't confused with one that can't be read" with Device = MemoryDisk.new(8) {
  expect current_map() fails :no_volume
  Device.read.answer_next(:failed)
  expect current_map() fails :device_failed
}

test "blocks on both sides of a listed run can be written" with Device = MemoryDisk.new(8) {
  two_blocks = List.filled(1024, u8(1))
  expect write(map_of(1), [], each(2, 6), two_blocks) succeeds
}

test "blocks on both sides of the fallback and its list can be written"
    with Device = MemoryDisk.new(12) {
  map = BootMap { ..map_of(1), block_count: 12, fallback_list: 10 }
  expect write(map, [Run { start: 7, count: 2 }], each(6, 9, 11), [u8(1); 512]) succeeds
}
