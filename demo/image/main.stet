// Provides the Device with a real file. Each run adds a line to a startup file in disk.img, which
// is formatted if it's missing or empty, and prints what the loader then gets.

import io
import ../../bootmap
import ../../device { Device, block_size }
import ../../loader

const image_blocks = 2048

type ImageFile { file: io.File, blocks: Size }

ImageFile is Device {
  fn block_count(self) -> Size { @blocks }

  fn read(self, block: Size, edit into: [u8]) -> Device.read {
    offset = block.checked_mul(block_size) else return :failed
    size = @file.read_at(offset, edit into) catch _ { return :failed }
    if size == into.size { :done } else { :failed }
  }

  fn write(self, block: Size, data: [u8]) -> Device.write {
    @file.write_at(block * block_size, data) catch _ { return :failed }
    :done
  }

  fn flush(self) -> Device.flush {
    @file.sync() catch _ { return :failed }
    :done
  }
}

fn main() {
  file = io.open_to_write("disk.img")
  is_new = file.size() == 0
  if is_new { file.resize(image_blocks * block_size) }
  blocks = file.size() / block_size

  // Without both of the map's blocks, mounting would take the image for a device that's failing.
  if blocks < 2 { fail bootmap.Problem.no_volume }
  with Device = ImageFile { file, blocks } {
    var volume = if is_new { bootmap.format(4) } else { bootmap.mount() }
    if volume.startup_paths().is_empty() {
      volume.apply([:write("/motd", "installed"), :set_startup(["/motd"])])
    } else {
      volume.append("/motd", "\nupdated")
    }

    for contents in loader.load_all() { Console.print(contents.utf8_lossy()) }
  }
}
