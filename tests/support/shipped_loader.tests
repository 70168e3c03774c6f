// The loader that's already in the field. It can't be changed, so this mustn't follow a change to
// the package.

import crc
import ../../device { Device }
import ../../loader { LoadError }

// Loads the startup files as the first loaders do. It shares no code with the package.
pub fn load_as_shipped() -> List<List<u8>> fails LoadError {
  map = [0, 1].filter_map(block => read_block(block)).first_where(sector => is_map(sector))
    else fail LoadError.no_map
  var listed = List<Int>(), files = List<List<u8>>()
  for (start, count) in runs_in(map) {
    for block in start..start + count { listed.push(block) }
  }

  listed.reverse()
  for position in 0..Int(map[25]) {
    size = Int(map.load_le64(28 + 12 * position))
    var bytes = List<u8>()
    while bytes.size < size {
      block = listed.pop() else panic("the runs cover the files")
      bytes.extend(read_block(block) else fail LoadError.unreadable(block))
    }

    bytes.truncate(size)
    if crc.crc32c(0, bytes) != map.load_le32(36 + 12 * position) {
      fail LoadError.damaged_file(position)
    }

    files.push(bytes)
  }

  files
}

fn read_block(block: Size) -> List<u8>? {
  var bytes = List.filled(512, u8(0))
  if Device.read(block, edit bytes) is :done { bytes } else { none }
}

fn is_map(sector: [u8]) -> Bool {
  if sector[..4] != "BMP1".bytes or sector.le32(508) != crc.crc32c(0, sector[..508]) {
    return false
  }

  if not (1 <= sector[24] <= 36) or sector[25] > 16 or sector[26] > sector[24] { return false }
  needed = List.filled_by(sector[25], index => Int(sector.load_le64(28 + 12 * index)).ceil_div(512))
  runs = runs_in(sector)
  runs.all(((start, count)) => count > 0 and start >= 2 and start + count <= sector.load_le32(12))
    and runs.sum(((_, count)) => count) == needed.sum()
}

fn runs_in(map: [u8]) -> List<(Int, Int)> {
  List.filled_by(map[26], index => {
    (Int(map.load_le32(220 + 8 * index)), Int(map.load_le32(224 + 8 * index)))
  })
}
