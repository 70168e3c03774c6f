import random
import ./layout/boot_map { BootMap, Link, StartupFile }
import ./layout/runs { Blocks, Run }
import ./memory_disk { MemoryDisk }

fn kernel() -> List<u8> {
  var rng = random.new(1)
  rng.bytes(1300)
}

fn write_map(block: Size, files: [List<u8>], runs: [Run], fallback_list: Blocks? = none) {
  map = BootMap {
    generation: 1,
    block_count: 20,
    catalog: Link {},
    fallback_list,
    run_limit: 4,
    files: files.map(file => StartupFile { size: file.size, checksum: crc.crc32c(0, file) }),
    runs,
  }

  expect Device.write(block, boot_map.encode(map)) is :done
}

fn write_padded(block: Size, bytes: [u8]) {
  var sector = [u8(0); block_size]
  sector[..bytes.size].copy_from(bytes)
  expect Device.write(block, sector) is :done
}

// The first map's second run ends the kernel and goes on into "quiet". The other map is older.
fn disk_with_two_sets() -> MemoryDisk {
  var disk = MemoryDisk.new(20)
  with Device = edit disk {
    write_padded(15, kernel()[..512])
    write_padded(4, kernel()[512..1024])
    write_padded(5, kernel()[1024..])
    write_padded(6, "quiet")
    write_padded(9, "older")
    write_map(
      0,
      [kernel(), [], "quiet", []],
      [Run { start: 15, count: 1 }, Run { start: 4, count: 3 }],
    )
    write_map(1, ["older"], [Run { start: 9, count: 1 }])
  }

  disk
}

test "the loader follows the runs from file to file" with Device = disk_with_two_sets() {
  expect load_all() == [kernel(), [], "quiet", []]
}

test "the second copy is used if the first is damaged, and without either there's no set" {
  var disk = disk_with_two_sets()
  disk.damage(100)
  with Device = edit disk { expect load_all() == ["older"] }
  disk.damage(block_size + 100)
  with Device = edit disk { expect load_all() fails :no_map }
}

test "a damaged file is reported" {
  var disk = disk_with_two_sets()
  disk.damage(6 * block_size)
  with Device = edit disk { expect load_all() fails :damaged_file(2) }
}

test "an unreadable block is reported" with Device = MemoryDisk.new(10) {
  write_map(0, ["far"], [Run { start: 15, count: 1 }])
  expect load_all() fails :unreadable(15)
}

test "two sets aren't mixed if the first copy is unreadable at first"
    with Device = disk_with_two_sets() {
  Device.read.answer_next(:failed)
  expect load_all() fails :map_changed
}

type Stopped {}

test "each block is read into the caller's buffer, and the map is too"
    with Device = disk_with_two_sets() {
  (stop_at, block) = each((0, 15), (1, 4), (2, 5), (3, 6))
  var buffer = [u8(0); block_size], delivered = 0
  _ = load(edit buffer, (_, _) => {
    if delivered == stop_at { fail Stopped {} }
    delivered += 1
  }) catch Stopped(_) {
    0
  }

  expect buffer[..] == Device.bytes[block * block_size..][..block_size]

  // The last file is empty, so the last thing that a whole load reads is the map.
  _ = load(edit buffer, (_, _) => {})
  expect buffer[..] == Device.bytes[..block_size]
}

// The startup set is in blocks 2 and 3. The fallback is in 15 and 4 to 6, and its list is in 19.
fn disk_with_fallback() -> MemoryDisk {
  var disk = disk_with_two_sets()
  with Device = edit disk {
    write_map(
      19,
      [kernel(), [], "quiet"],
      [Run { start: 15, count: 1 }, Run { start: 4, count: 3 }],
    )
    write_padded(2, "new kernel")
    write_padded(3, "loud")
    for block in 0..2 {
      write_map(block, ["new kernel", "loud"], [Run { start: 2, count: 2 }], 19)
    }
  }

  disk
}

fn fallback_files() -> List<List<u8>> {
  var buffer = [u8(0); block_size], files = List.filled(3, List<u8>())
  count = load_fallback(edit buffer, (position, bytes) => files[position].extend(bytes))
  expect count == 3
  files
}

test "each set is loaded from its own list" with Device = disk_with_fallback() {
  expect load_all() == ["new kernel", "loud"] and fallback_files() == [kernel(), [], "quiet"]
}

test "without a fallback, loading it fails" with Device = disk_with_two_sets() {
  expect fallback_files() fails :no_fallback
}

test "either copy of the map leads to the fallback" {
  var disk = disk_with_fallback()
  disk.damage(each(8, block_size + 8))
  with Device = edit disk { expect fallback_files() == [kernel(), [], "quiet"] }
}

test "damage to the fallback's files or its list is reported" {
  var disk = disk_with_fallback()
  disk.damage(6 * block_size)
  with Device = edit disk { expect fallback_files() fails :damaged_file(2) }
  disk.damage(19 * block_size + 220)
  with Device = edit disk { expect fallback_files() fails :damaged_fallback_list }
}

test "a link that doesn't lead to the fallback's list is reported"
    with Device = disk_with_fallback() {
  write_map(0, [], [], each(0, 1, 2))
  expect fallback_files() fails :damaged_fallback_list
  write_map(0, [], [], 20)
  expect fallback_files() fails :unreadable(20)
}

test "two fallbacks aren't mixed if the list changes on the way"
    with Device = disk_with_fallback() {
  var buffer = [u8(0); block_size]
  expect load_fallback(edit buffer, (_, _) => {
    write_map(19, ["older"], [Run { start: 9, count: 1 }])
  }) fails :map_changed
}

// Returns the result of loading whichever works, and what the caller was told on the way.
fn start() -> (Loaded, List<Text>) {
  var buffer = [u8(0); block_size], told = List<Text>()
  loaded = load_working(edit buffer, delivery => told.push(match delivery {
    :bytes(position, bytes) => "{bytes.size} of {position}"
    :discard => "discard"
  }))

  (loaded, told)
}

test "a sound startup set is loaded, and the fallback isn't looked at"
    with Device = disk_with_fallback() {
  expect start() == (Loaded { set: :startup, file_count: 2 }, ["10 of 0", "4 of 1"])
  expect Device.read.calls.all(call => call.args.block < 4)
}

test "an empty startup set counts as working" with Device = disk_with_fallback() {
  write_map(0, [], [], 19)
  expect start() == (Loaded { set: :startup, file_count: 0 }, [])
}

test "a damaged startup set is discarded, and the fallback is delivered from its start"
    with Device = disk_with_fallback() {
  write_padded(3, "lout")
  (loaded, told) = start()
  expect loaded == Loaded { set: :fallback, file_count: 3 }
  expect told == ["10 of 0", "4 of 1", "discard", "512 of 0", "512 of 0", "276 of 0", "5 of 2"]
}

test "if the fallback is missing or fails too, the error is the startup set's"
    with Device = disk_with_fallback() {
  write_padded(3, "lout")
  match each(0..4) {
    0 => write_map(0, ["new kernel", "loud"], [Run { start: 2, count: 2 }])
    1 => write_map(0, ["new kernel", "loud"], [Run { start: 2, count: 2 }], 20)
    2 => write_padded(19, "no list")
    else => write_padded(15, "no kernel")
  }

  expect start() fails :damaged_file(1)
}

test "a map that changes or goes ends the load, without the fallback"
    with Device = disk_with_fallback() {
  var buffer = [u8(0); block_size]
  error = each(LoadError.no_map, :map_changed)
  expect load_working(edit buffer, delivery => {
    expect delivery is not :discard
    for block in 0..2 {
      if error is :no_map { write_padded(block, "") } else { write_map(block, [], [], 19) }
    }
  }) fails error
}

test "a caller's own failure ends the load, even if it's a LoadError"
    with Device = disk_with_fallback() {
  var buffer = [u8(0); block_size], calls = 0
  failing_call = each(1..=7)
  write_padded(3, "lout")
  expect load_working(edit buffer, _ => {
    calls += 1
    if calls == failing_call { fail LoadError.unreadable(99) }
  }) fails :unreadable(99)

  expect calls == failing_call
}
