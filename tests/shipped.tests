// What's already in the field: a loader that can't be changed, and a disk that was written before
// there were fallbacks. Neither may follow a change to the package.

import codec
import crc
import ../bootmap { mount }
import ../device { Device }
import ../loader { LoadError }
import ../memory_disk { MemoryDisk }
import ./helpers { fallback_files }

// Loads the startup files as the first loaders do. It shares no code with the package.
pub fn load_as_shipped() -> List<List<u8>> fails LoadError {
  map = [0, 1].filter_map(block => read_block(block)).first_where(sector => is_map(sector))
    else fail LoadError.no_map
  var listed = List<Int>(), files = List<List<u8>>()
  for (start, count) in runs_in(map) {
    for block in start..start + count { listed.push(block) }
  }

  listed.reverse()
  for position in 0..Int(map[25]) {
    size = Int(map.load_le64(28 + 12 * position))
    var bytes = List<u8>()
    while bytes.size < size {
      block = listed.pop() else panic("the runs cover the files")
      bytes.extend(read_block(block) else fail LoadError.unreadable(block))
    }

    bytes.truncate(size)
    if crc.crc32c(0, bytes) != map.load_le32(36 + 12 * position) {
      fail LoadError.damaged_file(position)
    }

    files.push(bytes)
  }

  files
}

fn read_block(block: Size) -> List<u8>? {
  var bytes = List.filled(512, u8(0))
  if Device.read(block, edit bytes) is :done { bytes } else { none }
}

fn is_map(sector: [u8]) -> Bool {
  if sector[..4] != "BMP1".bytes or sector.le32(508) != crc.crc32c(0, sector[..508]) {
    return false
  }

  if not (1 <= sector[24] <= 36) or sector[25] > 16 or sector[26] > sector[24] { return false }
  needed = List.filled_by(sector[25], index => Int(sector.load_le64(28 + 12 * index)).ceil_div(512))
  runs = runs_in(sector)
  runs.all(((start, count)) => count > 0 and start >= 2 and start + count <= sector.load_le32(12))
    and runs.sum(((_, count)) => count) == needed.sum()
}

fn runs_in(map: [u8]) -> List<(Int, Int)> {
  List.filled_by(map[26], index => {
    (Int(map.load_le32(220 + 8 * index)), Int(map.load_le32(224 + 8 * index)))
  })
}

fn block_from_hex(hex: Str) -> List<u8> {
  var bytes = codec.from_hex(hex) else panic("that isn't hex")
  bytes.grow_to(512, 0)
  bytes
}

// 32 blocks, on which /boot/kernel holds "kernel" and /boot/config holds "config". Both are marked.
pub fn shipped_disk(generation: u64) -> MemoryDisk {
  var map = block_from_hex(
    "424d50310200000000000000200000001f00000076f6073702020100"
      + "06000000000000001c06bd680600000000000000781ebaab"
  )

  map.store_le64(4, generation)
  map[220..228].copy_from([2, 0, 0, 0, 2, 0, 0, 0])
  map.store_le32(508, crc.crc32c(0, map[..508]))
  catalog = block_from_hex(
    "00000000000000004600010004626f6f74010201066b65726e656c061c06bd68010201020106636f6e666967"
      + "06781ebaab01030103020c2f626f6f742f6b65726e656c0c2f626f6f742f636f6e666967"
  )

  var disk = MemoryDisk.new(32)
  with Device = edit disk {
    files = block_from_hex(codec.hex("kernel")) + block_from_hex(codec.hex("config"))
    expect Device.write(0, map + map + files) is :done and Device.write(31, catalog) is :done
    expect Device.flush() is :done
  }

  disk
}

test "a disk from before there were fallbacks starts, mounts and can be given a fallback" {
  with Device = shipped_disk(each(2, 0xffff_ffff, 5 << 32)) {
    expect load_as_shipped() == ["kernel", "config"] and loader.load_all() == ["kernel", "config"]
    var volume = mount()
    expect volume.fallback_paths().is_empty()
    expect fallback_files() fails :no_fallback
    volume.keep_fallback()
    volume.write("/boot/config", "loud")
    expect fallback_files() == ["kernel", "config"]
    expect load_as_shipped() == ["kernel", "loud"] and mount().read("/boot/config") == "loud".bytes
  }
}
