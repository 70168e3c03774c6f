// Moves bytes between memory and lists of runs. Whole blocks go straight to or from the caller's
// memory, in one device call for each run.

import crc
import ../device { block_size }
import ../layout/runs { Run, blocks_for }
import ../problem { Problem }
import ./disk
import ./run_lists

// Fills `into` from the bytes of these runs, starting at `offset`.
pub fn read(source: [Run], offset: Size, edit into: [u8]) {
  var buffer = [u8(0); block_size], done = 0, skip = offset % block_size
  if into.is_empty() { return }
  for run in run_lists.slice(source, offset / block_size, blocks_for(skip + into.size)) {
    var block = run.start
    while block < run.end() {
      whole = min(run.end() - block, (into.size - done) / block_size)
      if skip == 0 and whole > 0 {
        disk.read(block, edit into[done..done + whole * block_size])
        done += whole * block_size
        block += whole
      } else {
        size = min(block_size - skip, into.size - done)
        disk.read(block, edit buffer)
        into[done..done + size].copy_from(buffer[skip..skip + size])
        done += size
        block += 1
        skip = 0
      }
    }
  }
}

// A copy, a comparison or a checksum goes through a buffer of up to 128 KiB.
const buffer_blocks = 256

// Consecutive blocks that fit in that buffer. They start at block `start`, hold `size` bytes, and
// follow `offset` bytes of earlier chunks.
type Chunk { start: Size, size: Size, offset: Size }

// Reads the chunk into the front of the buffer, which grows if it has to.
fn Chunk.read(self, edit buffer: List<u8>) {
  buffer.grow_to(@size, 0)
  disk.read(@start, edit buffer[..@size])
}

// Cuts runs into chunks, in order.
fn chunks_of(runs: [Run]) -> Chunks { Chunks { runs } }

// The runs that are left, and how much of the first has been given out.
type Chunks { runs: [Run], blocks_done: Size = 0, offset: Size = 0 }

Chunks is Iterator {
  fn next(edit self) -> Chunk? {
    while @blocks_done == (try @runs.first()).count { (@runs, @blocks_done) = (@runs[1..], 0) }
    run = @runs[0]
    count = min(run.count - @blocks_done, buffer_blocks)
    chunk = Chunk { start: run.start + @blocks_done, size: count * block_size, offset: @offset }
    @blocks_done += count
    @offset += chunk.size
    chunk
  }
}

// Returns the checksum of the bytes in runs that just hold them.
pub fn checksum(source: [Run], size: Size) -> u32 {
  require run_lists.total(source) == blocks_for(size)

  var buffer = List<u8>(), sum = u32(0)
  for chunk in chunks_of(source) {
    chunk.read(edit buffer)
    sum = crc.crc32c(sum, buffer[..min(chunk.size, size - chunk.offset)])
  }

  sum
}

pub fn is_readable(source: [Run]) -> Bool {
  var buffer = List<u8>()
  for chunk in chunks_of(source) {
    chunk.read(edit buffer) catch _ { return false }
  }

  true
}

// Whether `other` holds the same bytes as `source`, which it doesn't if it can't be read. Both have
// to just hold `size` bytes, and only `other` should be in many runs.
pub fn is_copy(other: [Run], source: [Run], size: Size) -> Bool {
  require run_lists.total(other) == blocks_for(size)

  var found = List<u8>(), expected = List<u8>()
  for chunk in chunks_of(other) {
    chunk.read(edit found) catch _ { return false }
    used = min(chunk.size, size - chunk.offset)
    expected.grow_to(used, 0)
    read(source, chunk.offset, edit expected[..used])
    if found[..used] != expected[..used] { return false }
  }

  true
}

// Fails unless the disk holds these whole blocks, starting at `block`. A step may read back
// thousands of small writes, so they all share one buffer, `found`.
pub fn read_back(block: Size, data: [u8], edit found: List<u8>) {
  written = [Run { start: block, count: data.size / block_size }]
  for chunk in chunks_of(written) {
    chunk.read(edit found)
    expected = data[chunk.offset..][..chunk.size]
    if found[..chunk.size] == expected { continue }
    for at in 0..chunk.size by block_size {
      if found[at..][..block_size] != expected[at..][..block_size] {
        fail Problem.bad_block(chunk.start + at / block_size)
      }
    }
  }
}

// Shares out bytes among runs that just hold them, and pads the last block with zeros. `visit` is
// given a block's number, and the whole blocks that belong there.
pub fn visit_bytes(target: [Run], bytes: [u8], visit: fn(Size, [u8]) fails Problem) {
  require run_lists.total(target) == blocks_for(bytes.size)

  var rest = bytes
  for run in target {
    whole = min(run.count, rest.size / block_size)
    if whole > 0 { visit(run.start, rest[..whole * block_size]) }
    rest = rest[whole * block_size..]
    if whole < run.count {
      var last = [u8(0); block_size]
      last[..rest.size].copy_from(rest)
      visit(run.start + whole, last)
    }
  }
}

// Does the same with blocks that it reads from the disk, for those of the moves that have a source.
pub fn visit_copies(moves: [run_lists.Move], visit: fn(Size, [u8]) fails Problem) {
  var buffer = List<u8>()
  for move in moves {
    source = [Run { start: move.source else continue, count: move.target.count }]
    for chunk in chunks_of(source) {
      chunk.read(edit buffer)
      visit(move.target.start + chunk.offset / block_size, buffer[..chunk.size])
    }
  }
}
