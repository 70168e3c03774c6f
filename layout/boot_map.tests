fn sample() -> BootMap {
  BootMap {
    generation: 7,
    block_count: 100,
    catalog: Link { block: 99, checksum: 0xaabb_ccdd },
    run_limit: 3,
    files: [StartupFile { size: 513, checksum: 1 }, StartupFile { size: 512, checksum: 2 }],
    runs: [Run { start: 40, count: 1 }, Run { start: 2, count: 2 }],
  }
}

test "the bytes are where the table says" {
  sector = encode(sample())
  expect sector[..4] == "BMP1".bytes and sector.le64(4) == 7 and sector.le32(12) == 100
  expect sector.le32(16) == 99 and sector.le32(20) == 0xaabb_ccdd
  expect sector[24..28] == [3, 2, 2, 0]
  expect sector.le64(28) == 513 and sector.le32(36) == 1 and sector.le64(40) == 512
  expect sector.le32(220) == 40 and sector.le32(224) == 1 and sector.le32(228) == 2
  expect sector.le32(508) == crc.crc32c(0, sector[..508])
  expect decode(sector) == sample()
}

test "the link to the fallback's list is where the table says, and only counts if byte 27 is 1" {
  map = BootMap { ..sample(), fallback_list: 98 }
  var sector = encode(map)
  expect sector.le32(4) == 7 and sector.le32(8) == 98 and sector[27] == 1
  expect decode(sector) == map

  sector[27] = 0
  sector.store_le32(checksum_at, crc.crc32c(0, sector[..checksum_at]))
  expect decode(sector) == sample()
}

test "the fullest map of the largest volume reads back" {
  runs = List.filled_by(max_runs, i => Run { start: max_blocks - (i + 1) * 4, count: 4 })
  files = List.filled_by(max_files, i => StartupFile { size: 9 * 512 - i, checksum: u32(i) })
  map = BootMap { ..sample(), block_count: max_blocks, run_limit: max_runs, files, runs }
  expect decode(encode(map)) == map
}

test "a map with any one bit flipped isn't usable" {
  for bit in 0..block_size * 8 {
    var sector = encode(sample())
    sector[bit / 8] ^= u8(1) << (bit % 8)
    expect not is_usable(sector)
  }
}

test "a map that makes no sense isn't usable, even with the right checksum" {
  (at, value) = each<(Int, u8)>(
    (0, 'X'),
    (block_count_at, 40),  // The first run is past the end.
    (run_limit_at, 0),
    (run_limit_at, 1),
    (run_limit_at, 37),
    (file_count_at, 1),  // A block is left over.
    (file_count_at, 17),
    (files_at + 7, 255),  // The size is impossible.
    (run_count_at, 1),    // A block is missing.
    (run_count_at, 3),    // A run is empty.
    (runs_at, 1),         // A run names the map itself.
  )

  var sector = encode(sample())
  sector[at] = value
  sector.store_le32(checksum_at, crc.crc32c(0, sector[..checksum_at]))
  expect not is_usable(sector) and decode(sector) is none
}
