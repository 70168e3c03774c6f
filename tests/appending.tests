// Each append saves the list of its file's pieces, so that list has to stay short.

import random
import ../bootmap { format, mount }
import ../device { Device }
import ../memory_disk { MemoryDisk }
import ./support/helpers { noise }

test "a file that's built by appends costs a few blocks for each" {
  var disk = MemoryDisk.new(8000)
  bytes = noise(1, 2000 * 1000)
  with Device = edit disk {
    var volume = format(4)
    volume.write("/download", [])
    for chunk in bytes.chunks(1000) { volume.append("/download", chunk) }
    expect mount().read("/download") == bytes
  }

  // That's up to three of the file's, the two maps, the catalog's, and now and then a snapshot.
  expect disk.blocks_written <= 2000 * 7
}

type FileCount = Int where 1 <= it <= 4
type ChunkSize = Int where 1 <= it <= 3000

test "files that grow on a roomy disk stay in few pieces, even if they take turns" (
  file_count: FileCount,
  chunk_size: ChunkSize,
  is_aligned: Bool,
  seed: u32,
) {
  var rng = random.new(seed), contents = List.filled(file_count, List<u8>())
  with Device = MemoryDisk.new(16_000) {
    var volume = format(4)
    for number in 0..file_count { volume.write("/{number}", []) }
    for _ in 0..400 {
      number = rng.below(file_count)
      chunk = rng.bytes(if is_aligned { chunk_size.round_up(512) } else { chunk_size })
      volume.append("/{number}", chunk)
      contents[number].extend(chunk)
    }

    again = mount()
    expect again.free_blocks() == volume.free_blocks()
    for number, bytes in contents {
      expect again.read("/{number}") == bytes and again.pieces("/{number}").size <= 25
    }
  }
}
