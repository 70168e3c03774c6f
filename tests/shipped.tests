// A disk that was written before there were fallbacks. It's already in the field, so it mustn't
// follow a change to the package.

import codec
import crc
import ../bootmap { mount }
import ../device { Device }
import ../loader
import ../memory_disk { MemoryDisk }
import ./support/helpers { fallback_files }
import ./support/shipped_loader { load_as_shipped }

fn block_from_hex(hex: Str) -> List<u8> {
  var bytes = codec.from_hex(hex) else panic("that isn't hex")
  bytes.grow_to(512, 0)
  bytes
}

// 32 blocks, on which /boot/kernel holds "kernel" and /boot/config holds "config". Both are marked.
fn shipped_disk(generation: u64) -> MemoryDisk {
  var map = block_from_hex(
    "424d50310200000000000000200000001f00000076f6073702020100"
      + "06000000000000001c06bd680600000000000000781ebaab"
  )

  map.store_le64(4, generation)
  map[220..228].copy_from([2, 0, 0, 0, 2, 0, 0, 0])
  map.store_le32(508, crc.crc32c(0, map[..508]))
  catalog = block_from_hex(
    "00000000000000004600010004626f6f74010201066b65726e656c061c06bd68010201020106636f6e666967"
      + "06781ebaab01030103020c2f626f6f742f6b65726e656c0c2f626f6f742f636f6e666967"
  )

  var disk = MemoryDisk.new(32)
  with Device = edit disk {
    files = block_from_hex(codec.hex("kernel")) + block_from_hex(codec.hex("config"))
    expect Device.write(0, map + map + files) is :done and Device.write(31, catalog) is :done
    expect Device.flush() is :done
  }

  disk
}

test "a disk from before there were fallbacks starts, mounts and can be given a fallback" {
  with Device = shipped_disk(each(2, 0xffff_ffff, 5 << 32)) {
    expect load_as_shipped() == ["kernel", "config"] and loader.load_all() == ["kernel", "config"]
    var volume = mount()
    expect volume.fallback_paths().is_empty()
    expect fallback_files() fails :no_fallback
    volume.keep_fallback()
    volume.write("/boot/config", "loud")
    expect fallback_files() == ["kernel", "config"]
    expect load_as_shipped() == ["kernel", "loud"] and mount().read("/boot/config") == "loud".bytes
  }
}
