// What the map's claims mean. The numbers of the table in boot_map.stet are written out here, so
// that a slip in one of the code's constants or readers can't change these too.

part of boot_map

// Whether the runs are inside the volume, clear of the maps, and just cover the files.
pub spec fn BootMap.is_sound(self) -> Bool {
  (every run in @runs { is_inside(run.start, run.count, @block_count) })
    and @runs.sum(run => run.count) == @files.sum(file => (file.size + 511) / 512)
}

spec fn is_inside(start: Int, count: Int, block_count: Int) -> Bool {
  count > 0 and start >= 2 and start + count <= block_count
}

// Whether the bytes are a map that the loader should accept.
pub spec fn is_map(bytes: [u8]) -> Bool {
  opaque
  is_sealed(bytes)
    and 1 <= bytes[24] <= 36
    and bytes[25] <= 16
    and bytes[26] <= bytes[24]
    and (every index in 0..bytes[25] { size_in(bytes, index) <= 0xffff_ffff * 512 })
    and (every index in 0..bytes[26] {
      is_inside(start_in(bytes, index), count_in(bytes, index), bytes.load_le32(12))
    })
    and blocks_needed(bytes, bytes[25]) == blocks_listed(bytes, bytes[26])
}

// Whether the bytes hold just this map.
pub spec fn spells(bytes: [u8], map: BootMap) -> Bool {
  is_sealed(bytes)
    and holds_header(bytes, map)
    and holds_files(bytes, map.files, map.files.size)
    and holds_runs(bytes, map.runs, map.runs.size)
}

spec fn is_sealed(bytes: [u8]) -> Bool {
  bytes.size == 512
    and bytes.load_le32(0) == 0x3150_4d42
    and bytes.load_le32(508) == crc.crc32c(0, bytes[..508])
}

spec fn holds_header(bytes: [u8], map: BootMap) -> Bool {
  bytes.size == 512
    and bytes.load_le32(4) == map.generation
    and (if map.fallback_list is some(block) {
      bytes[27] == 1 and bytes.load_le32(8) == block
    } else {
      bytes[27] != 1
    })
    and bytes.load_le32(12) == map.block_count
    and bytes.load_le32(16) == map.catalog.block
    and bytes.load_le32(20) == map.catalog.checksum
    and bytes[24] == map.run_limit
    and bytes[25] == map.files.size
    and bytes[26] == map.runs.size
}

spec fn holds_files(bytes: [u8], files: [StartupFile], count: Int) -> Bool {
  bytes.size == 512 and count <= files.size <= 16 and every index in 0..count {
    size_in(bytes, index) == files[index].size
      and bytes.load_le32(36 + 12 * index) == files[index].checksum
  }
}

spec fn holds_runs(bytes: [u8], runs: [Run], count: Int) -> Bool {
  bytes.size == 512 and count <= runs.size <= 36 and every index in 0..count {
    start_in(bytes, index) == runs[index].start and count_in(bytes, index) == runs[index].count
  }
}

spec fn size_in(bytes: [u8], file: Int) -> Int {
  require bytes.size == 512, 0 <= file < 16

  bytes.load_le64(28 + 12 * file)
}

spec fn start_in(bytes: [u8], run: Int) -> Int {
  require bytes.size == 512, 0 <= run < 36

  bytes.load_le32(220 + 8 * run)
}

spec fn count_in(bytes: [u8], run: Int) -> Int {
  require bytes.size == 512, 0 <= run < 36

  bytes.load_le32(224 + 8 * run)
}

spec fn blocks_needed(bytes: [u8], files: Int) -> Int {
  require bytes.size == 512, files <= 16

  if files <= 0 { return 0 }
  blocks_needed(bytes, files - 1) + (size_in(bytes, files - 1) + 511) / 512
}

spec fn blocks_listed(bytes: [u8], runs: Int) -> Int {
  require bytes.size == 512, runs <= 36

  if runs <= 0 { return 0 }
  blocks_listed(bytes, runs - 1) + count_in(bytes, runs - 1)
}

pub proof fn sound_maps_are_usable(bytes: [u8], map: BootMap) {
  require spells(bytes, map)
  claim is_map(bytes) == map.is_sound()

  // The totals that are read from the bytes are the map's own.
  prove every count in 0..=map.files.size {
    blocks_needed(bytes, count) == map.files[..count].sum(file => (file.size + 511) / 512)
  }

  // Likewise for the runs.
  prove every count in 0..=map.runs.size {
    blocks_listed(bytes, count) == map.runs[..count].sum(run => run.count)
  }
}

pub proof fn bytes_spell_one_map(bytes: [u8], one: BootMap, other: BootMap) {
  require spells(bytes, one), spells(bytes, other)
  claim one == other
}

// A sound map reads back as it was written, and no other is accepted.
pub proof fn maps_read_back(map: BootMap) {
  claim decode(encode(map)) == if map.is_sound() { some(map) } else { none }

  // What `decode` finds is spelled by the same bytes, so it's the same map.
  if decode(encode(map)) is some(found) { bytes_spell_one_map(encode(map), map, found) }
}
