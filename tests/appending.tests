// Each append saves the list of its file's pieces, so that list has to stay short.

import ../bootmap { format, mount }
import ../device { Device }
import ../memory_disk { MemoryDisk }
import ./helpers { noise }

test "a file that's built by appends costs a few blocks for each" {
  var disk = MemoryDisk.new(8000)
  bytes = noise(1, 2000 * 1000)
  with Device = edit disk {
    var volume = format(4)
    volume.write("/download", [])
    for chunk in bytes.chunks(1000) { volume.append("/download", chunk) }
    expect mount().read("/download") == bytes
  }

  // That's up to three of the file's, the two maps, the catalog's, and now and then a snapshot.
  expect disk.blocks_written <= 2000 * 7
}
