// A disk in memory, with a write cache and a power switch, for tests and demonstrations.

pub module

import ./device { Device, block_size }

// What a power cut does to a block that was written but not flushed.
pub type Fate = kept | lost | torn

type UnflushedWrite { block: Size, overwritten: List<u8> }

pub type MemoryDisk {
  pub readonly bytes: List<u8>,
  pub readonly blocks_written: Size = 0,
  unflushed: List<UnflushedWrite> = [],
  calls_left: Size? = none,
  is_down: Bool = false,
}

pub fn MemoryDisk.new(block_count: u32) -> MemoryDisk {
  MemoryDisk { bytes: List.filled(Int(block_count) * block_size, u8(0)) }
}

// Lets this many more writes and flushes succeed. The next one is interrupted, and from then on
// every call fails, until `restart` or `reconnect`.
pub fn MemoryDisk.fail_after(edit self, calls: Size) { @calls_left = calls }

// Ends a failure in which the power stayed on, so unflushed writes are still in the cache.
pub fn MemoryDisk.reconnect(edit self) {
  @calls_left = none
  @is_down = false
}

// Cuts the power and restores it. `fate_of` is given the number of each unflushed block.
pub fn MemoryDisk.restart(edit self, fate_of: fn(Size) -> Fate) {
  // A block's first write is the one that holds what was last flushed.
  var decided = Set<Size>()
  for write in replace(edit @unflushed, []) {
    for offset in 0..write.overwritten.size by block_size {
      at = write.block * block_size + offset
      if not decided.add(at) { continue }
      match fate_of(at / block_size) {
        :kept => {}
        :lost => @bytes[at..at + block_size].copy_from(write.overwritten[offset..][..block_size])
        :torn => for edit byte in @bytes[at + block_size / 2..at + block_size] { byte = ~byte }
      }
    }
  }

  @reconnect()
}

// Flips one bit of the byte at this offset, as a worn disk might.
pub fn MemoryDisk.damage(edit self, offset: Size) {
  require offset < @bytes.size

  @bytes[offset] ^= 1
}

fn MemoryDisk.holds(self, block: Size, size: Size) -> Bool {
  size % block_size == 0 and block <= @bytes.size / block_size - size / block_size
}

// Counts a write or a flush, and returns whether it gets to finish.
fn MemoryDisk.count_call(edit self) -> Bool {
  if @calls_left is some(left) {
    if left == 0 { @is_down = true } else { @calls_left = left - 1 }
  }

  not @is_down
}

pub MemoryDisk is Device {
  fn block_count(self) -> Size { @bytes.size / block_size }

  fn read(self, block: Size, edit into: [u8]) -> Device.read {
    if @is_down or not @holds(block, into.size) { return :failed }
    into.copy_from(@bytes[block * block_size..][..into.size])
    :done
  }

  // An interrupted write reaches the cache too, so any part of it may end up on the disk.
  fn write(edit self, block: Size, data: [u8]) -> Device.write {
    if @is_down or not @holds(block, data.size) { return :failed }
    at = block * block_size
    @unflushed.push(UnflushedWrite { block, overwritten: copy @bytes[at..at + data.size] })
    @bytes[at..at + data.size].copy_from(data)
    @blocks_written += data.size / block_size
    if @count_call() { :done } else { :failed }
  }

  fn flush(edit self) -> Device.flush {
    if not @count_call() { return :failed }
    @unflushed.clear()
    :done
  }
}
