// Makes files' contents, damages them, and loads the sets.

import crc
import random { Rng }
import ../../bootmap { Run, Volume }
import ../../device { Device }
import ../../loader
import ../../storage/run_lists

// Bytes that no other seed gives, so that a block from the wrong file can't pass for the right one.
pub fn noise(seed: Int, size: Size) -> List<u8> {
  var rng = random.new(seed)
  rng.bytes(size)
}

pub fn blocks(seed: Int, count: Size) -> List<u8> { noise(seed, count * 512) }

pub fn pick(edit rng: Rng, paths: [Text]) -> Str {
  from paths

  paths[rng.below(paths.size)]
}

// Changes five bytes from this offset on, in a way that the checksum can't see.
pub fn with_same_checksum(bytes: [u8], offset: Size) -> List<u8> {
  var changed = copy bytes
  for index, bits in [u8(0x80), 0x78, 0x3b, 0xf6, 0x82] { changed[offset + index] ^= bits }
  expect crc.crc32c(0, changed) == crc.crc32c(0, bytes)
  changed
}

// Flips a bit of a file's byte, wherever on the disk that lies.
pub fn damage_file(volume: Volume, path: Str, offset: Size) {
  damage_runs(volume.pieces(path), offset)
}

pub fn damage_runs(runs: [Run], offset: Size) {
  block = run_lists.slice(runs, offset / 512, 1)[0].start
  var bytes = [u8(0); 512]
  expect Device.read(block, edit bytes) is :done
  bytes[offset % 512] ^= 1
  expect Device.write(block, bytes) is :done and Device.flush() is :done
}

pub fn fallback_files() -> List<List<u8>> {
  var buffer = [u8(0); 512], files = List.filled(16, List<u8>())
  count = loader.load_fallback(edit buffer, (position, bytes) => files[position].extend(bytes))
  files.truncate(count)
  files
}

// Loads whichever set works, and returns which that was and its files.
pub fn start_up() -> (loader.BootSet, List<List<u8>>) {
  var buffer = [u8(0); 512], files = List.filled(16, List<u8>())
  loaded = loader.load_working(edit buffer, delivery => match delivery {
    :bytes(position, bytes) => files[position].extend(bytes)
    :discard => for edit file in files { file.clear() }
  })

  expect files[loaded.file_count..].all(file => file.is_empty())
  files.truncate(loaded.file_count)
  (loaded.set, files)
}
