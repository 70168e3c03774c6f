// The one-sector map. Numbers are little-endian, and unused bytes are zero.
//
//   offset  size
//        0     4  "BMP1"
//        4     4  generation, which counts the updates
//        8     4  the block that holds the fallback's list
//       12     4  blocks in the volume
//       16     8  the catalog's newest block and its checksum
//       24     1  the most runs that the loader can follow
//       25     1  how many files there are
//       26     1  how many runs there are
//       27     1  1 if there's a fallback
//       28   192  16 files: size in bytes (8), CRC-32C (4)
//      220   288  36 runs: first block (4), count (4)
//      508     4  CRC-32C of all the bytes before it
//
// The runs give one stream of blocks, which the files use in order. Each file starts on a new
// block, and a run may go on from one file into the next.
//
// The loader has no use for the catalog, but with its link here, one sector write switches the
// folders and the list together, and they can never disagree.
//
// The fallback's list is a sector with this same layout, and no generation or links. The loaders
// that shipped before it ignore bytes 4 to 11 and byte 27. The generation took all eight of those
// bytes then, so it's byte 27 that says whether the last four are a link.

must not panic

part boot_map_spec

import crc
import ../device { block_size }
import ./runs { Blocks, Run, blocks_for, max_blocks }

// Blocks 0 and 1 each hold a copy of the map.
pub const copies = 2
pub const max_files = 16
pub const max_runs = 36

const magic: u32 = 0x3150_4d42
const generation_at = 4
const fallback_list_at = 8
const block_count_at = 12
const catalog_at = 16
const run_limit_at = 24
const file_count_at = 25
const run_count_at = 26
const has_fallback_at = 27
const files_at = 28
const runs_at = 220
const checksum_at = 508

pub type Sector = [u8; block_size]
pub type RunLimit = Int where 1 <= it <= max_runs
pub type FileSize = Int where 0 <= it <= max_blocks * block_size

pub type BootSet = startup | fallback

pub data StartupFile { size: FileSize, checksum: u32 }

// Names a block of the catalog. Block 0 is never one, so the default names nothing.
pub data Link { block: Blocks = 0, checksum: u32 = 0 }

pub data BootMap {
  generation: u32,
  block_count: Blocks,
  catalog: Link,
  fallback_list: Blocks? = none,
  run_limit: RunLimit,
  files: List<StartupFile>,
  runs: List<Run>,
} where files.size <= max_files and runs.size <= run_limit

pub fn encode(map: BootMap) -> Sector {
  claim spells(result, map)

  // The loader accepts every sound map, and finds the files and the runs that were put in.
  claim is_usable(result) == map.is_sound()
  claim file_count(result) == map.files.size and run_count(result) == map.runs.size
  claim fallback_list(result) == map.fallback_list
  claim every index in 0..map.files.size { file_at(result, index) == map.files[index] }
  claim every index in 0..map.runs.size { run_at(result, index) == map.runs[index] }

  var sector = [u8(0); block_size]
  sector.store_le32(0, magic)
  sector.store_le32(generation_at, map.generation)
  if map.fallback_list is some(block) {
    sector.store_le32(fallback_list_at, u32(block))
    sector[has_fallback_at] = 1
  }

  sector.store_le32(block_count_at, u32(map.block_count))
  sector.store_le32(catalog_at, u32(map.catalog.block))
  sector.store_le32(catalog_at + 4, map.catalog.checksum)
  sector[run_limit_at] = u8(map.run_limit)
  sector[file_count_at] = u8(map.files.size)
  sector[run_count_at] = u8(map.runs.size)
  for index, file in map.files {
    invariant sector.load_le32(0) == magic and holds_header(sector, map)
    invariant holds_files(sector, map.files, index)

    sector.store_le64(files_at + 12 * index, u64(file.size))
    sector.store_le32(files_at + 12 * index + 8, file.checksum)
  }

  for index, run in map.runs {
    invariant sector.load_le32(0) == magic and holds_header(sector, map)
    invariant holds_files(sector, map.files, map.files.size) and holds_runs(sector, map.runs, index)

    sector.store_le32(runs_at + 8 * index, u32(run.start))
    sector.store_le32(runs_at + 8 * index + 4, u32(run.count))
  }

  spec body = sector[..checksum_at]
  sector.store_le32(checksum_at, crc.crc32c(0, sector[..checksum_at]))
  prove sector[..checksum_at] == body
  prove holds_files(sector, map.files, map.files.size)
  prove holds_runs(sector, map.runs, map.runs.size)
  proof sound_maps_are_usable(sector, map)
  sector
}

pub fn decode(sector: Sector) -> BootMap? {
  // The file system accepts just the sectors that the loader does.
  claim (result is not none) == is_usable(sector)
  claim if result is some(map) { spells(sector, map) }

  if not is_usable(sector) { return none }
  var files = List<StartupFile>(), runs = List<Run>()
  for index in 0..file_count(sector) {
    invariant files.size == index and holds_files(sector, files, index)

    files.push(try file_at(sector, index))
  }

  for index in 0..run_count(sector) {
    invariant runs.size == index and holds_runs(sector, runs, index)

    runs.push(try run_at(sector, index))
  }

  BootMap {
    generation: sector.load_le32(generation_at),
    block_count: sector.load_le32(block_count_at),
    catalog: Link {
      block: sector.load_le32(catalog_at),
      checksum: sector.load_le32(catalog_at + 4),
    },
    fallback_list: fallback_list(sector),
    run_limit: sector[run_limit_at],
    files,
    runs,
  }
}

// Whether the sector is a whole map, whose runs are inside the volume and just cover its files.
pub fn is_usable(sector: Sector) -> Bool {
  claim never allocates
  claim terminates
  claim result == is_map(sector)
  claim if result { run_count(sector) <= sector[run_limit_at] <= max_runs }

  if sector.load_le32(0) != magic { return false }
  if checksum(sector) != crc.crc32c(0, sector[..checksum_at]) { return false }
  limit = Int(sector[run_limit_at])
  if not (1 <= limit <= max_runs) or run_count(sector) > limit { return false }

  var needed = 0, listed = 0
  for index in 0..file_count(sector) {
    invariant index <= 16 and needed == blocks_needed(sector, index)
    invariant every earlier in 0..index { size_in(sector, earlier) <= 0xffff_ffff * 512 }

    file = file_at(sector, index) else return false
    needed += blocks_for(file.size)
  }

  for index in 0..run_count(sector) {
    invariant listed == blocks_listed(sector, index)
    invariant every earlier in 0..index {
      is_inside(start_in(sector, earlier), count_in(sector, earlier), sector.load_le32(12))
    }

    run = run_at(sector, index) else return false
    if run.count == 0 or run.start < copies { return false }
    if run.end() > sector.load_le32(block_count_at) { return false }
    listed += run.count
  }

  needed == listed
}

// The rest read a sector where it lies, as the loader has no room for a decoded map.

pub fn checksum(sector: Sector) -> u32 { sector.load_le32(checksum_at) }

pub fn fallback_list(sector: Sector) -> Blocks? {
  if sector[has_fallback_at] == 1 { Blocks(sector.load_le32(fallback_list_at)) } else { none }
}

pub fn file_count(sector: Sector) -> Size { sector[file_count_at] }

fn run_count(sector: Sector) -> Size { sector[run_count_at] }

pub fn file_at(sector: Sector, index: Size) -> StartupFile? {
  if index >= min(file_count(sector), max_files) { return none }
  size = sector.load_le64(files_at + 12 * index)
  if size > max_blocks * block_size { return none }
  StartupFile { size: Int(size), checksum: sector.load_le32(files_at + 12 * index + 8) }
}

pub fn run_at(sector: Sector, index: Size) -> Run? {
  if index >= min(run_count(sector), max_runs) { return none }
  at = runs_at + 8 * index
  Run { start: sector.load_le32(at), count: sector.load_le32(at + 4) }
}
