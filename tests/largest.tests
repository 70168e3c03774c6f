// The largest volume and the fullest map that the format allows.

import ../bootmap { format, mount }
import ../device { Device }
import ../loader
import ./support/helpers { fallback_files, noise }
import ./support/unchanged_files { block_count }

// Stores only the blocks that have been written.
type SparseDisk { size: Size, written: Map<Int, List<u8>> = Map() }

SparseDisk is Device {
  fn block_count(self) -> Size { @size }

  fn read(self, block: Size, edit into: [u8]) -> Device.read {
    for index in 0..into.size / 512 {
      edit part = into[index * 512..(index + 1) * 512]
      if @written.get(block + index) is some(bytes) { part.copy_from(bytes) } else { part.fill(0) }
    }

    :done
  }

  fn write(edit self, block: Size, data: [u8]) -> Device.write {
    if block + data.size / 512 > @size { return :failed }
    for index in 0..data.size / 512 { @written[block + index] = data[index * 512..][..512] }
    :done
  }

  fn flush(self) -> Device.flush { :done }
}

test "16 files fill all 36 runs on a volume of 2 TiB"
    with Device = SparseDisk { size: (1 << 32) - 1 } {
  var volume = format(36), contents = List.filled(16, List<u8>())
  paths = List.filled_by(16, number => "/{number}")
  for path in paths { volume.write(path, []) }
  volume.set_startup(paths.map(path => path[..]))
  var longest = 0
  for round in 0..100 {
    number = round * 7 % 16
    volume.append(paths[number], noise(round, 2000))
    contents[number].extend(noise(round, 2000))
    longest = max(longest, volume.startup_runs().size)
  }

  expect longest == 36 and loader.load_all() == contents
  volume.keep_fallback()
  expect volume.startup_runs().size > 1 and fallback_files() == contents
  volume.defragment()
  expect mount().startup_runs().size == 1 and loader.load_all() == contents

  volume.set_startup([])
  for path in paths { volume.remove(path) }
  volume.go_back()
  expect mount().startup_paths() == paths and loader.load_all() == contents
}

test "a larger device is refused" with Device = SparseDisk { size: 1 << 32 } {
  expect format(36) fails :unsupported_device_size
}
