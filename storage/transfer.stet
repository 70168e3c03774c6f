// Moves bytes between memory and lists of runs. Whole blocks go straight to or from the caller's
// memory, in one device call for each run.

import crc
import ../device { block_size }
import ../layout/runs { Run, blocks_for }
import ../problem { Problem }
import ./disk
import ./run_lists

// A copy, a comparison or a checksum goes through a buffer of up to 128 KiB.
const buffer_blocks = 256

// Fills `into` from the bytes of these runs, starting at `offset`.
pub fn read(source: [Run], offset: Size, edit into: [u8]) {
  var buffer = [u8(0); block_size], done = 0, skip = offset % block_size
  if into.is_empty() { return }
  for run in run_lists.slice(source, offset / block_size, blocks_for(skip + into.size)) {
    var block = run.start
    while block < run.end() {
      whole = min(run.end() - block, (into.size - done) / block_size)
      if skip == 0 and whole > 0 {
        disk.read(block, edit into[done..done + whole * block_size])
        done += whole * block_size
        block += whole
      } else {
        size = min(block_size - skip, into.size - done)
        disk.read(block, edit buffer)
        into[done..done + size].copy_from(buffer[skip..skip + size])
        done += size
        block += 1
        skip = 0
      }
    }
  }
}

// Returns the checksum of the bytes in runs that just hold them.
pub fn checksum(source: [Run], size: Size) -> u32 {
  require run_lists.total(source) == blocks_for(size)

  var buffer = List<u8>(), sum = u32(0), left: Int = size
  for run in source {
    for done in 0..run.count by buffer_blocks {
      length = min(run.count - done, buffer_blocks) * block_size
      buffer.grow_to(length, 0)
      disk.read(run.start + done, edit buffer[..length])
      sum = crc.crc32c(sum, buffer[..min(length, left)])
      left -= length
    }
  }

  sum
}

pub fn is_readable(source: [Run]) -> Bool {
  _ = checksum(source, run_lists.total(source) * block_size) catch _ { return false }
  true
}

// Whether `other` holds the same bytes as `source`, which it doesn't if it can't be read. Both have
// to just hold `size` bytes, and only `other` should be in many runs.
pub fn is_copy(other: [Run], source: [Run], size: Size) -> Bool {
  require run_lists.total(other) == blocks_for(size)

  var found = List<u8>(), expected = List<u8>(), offset = 0
  for run in other {
    for done in 0..run.count by buffer_blocks {
      length = min(run.count - done, buffer_blocks) * block_size
      found.grow_to(length, 0)
      disk.read(run.start + done, edit found[..length]) catch _ { return false }

      used = min(length, size - offset)
      expected.grow_to(used, 0)
      read(source, offset, edit expected[..used])
      if found[..used] != expected[..used] { return false }
      offset += used
    }
  }

  true
}

// Fails unless the disk holds these whole blocks, starting at `block`.
pub fn read_back(block: Size, data: [u8]) {
  var buffer = List.filled(min(data.size, buffer_blocks * block_size), u8(0))
  for offset in 0..data.size by buffer_blocks * block_size {
    expected = data[offset..].first_items(buffer.size)
    start = block + offset / block_size
    disk.read(start, edit buffer[..expected.size])
    for index in 0..expected.size / block_size {
      at = index * block_size
      if buffer[at..at + block_size] != expected[at..at + block_size] {
        fail Problem.bad_block(start + index)
      }
    }
  }
}

// Shares out bytes among runs that just hold them, and pads the last block with zeros. `put` is
// given a block's number, and the whole blocks that belong there.
pub fn put_bytes(target: [Run], bytes: [u8], put: fn(Size, [u8]) fails Problem) {
  require run_lists.total(target) == blocks_for(bytes.size)

  var rest = bytes
  for run in target {
    whole = min(run.count, rest.size / block_size)
    if whole > 0 { put(run.start, rest[..whole * block_size]) }
    rest = rest[whole * block_size..]
    if whole < run.count {
      var last = [u8(0); block_size]
      last[..rest.size].copy_from(rest)
      put(run.start + whole, last)
    }
  }
}

// Does the same with blocks that it reads from the disk, for those of the moves that have a source.
pub fn put_copies(moves: [run_lists.Move], put: fn(Size, [u8]) fails Problem) {
  var buffer = List<u8>()
  for move in moves {
    source = move.source else continue
    for done in 0..move.target.count by buffer_blocks {
      size = min(move.target.count - done, buffer_blocks) * block_size
      buffer.grow_to(size, 0)
      disk.read(source + done, edit buffer[..size])
      put(move.target.start + done, buffer[..size])
    }
  }
}
